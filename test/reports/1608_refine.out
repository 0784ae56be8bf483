Target    x^(-1/1608), guessed as magic - bits(x) / 1608, then one Newton step in 64 bits
Float     1 sign, 4 exponent and 11 mantissa bits, bias 8
Inputs    all 28,672 positive normals
Range     0x37b2 to 0x47b2, around the estimate 0x3fb2
Tried     4,097 constants: 7 fully scored, 4,090 dropped
Winner    0x4007, worst error 0.0708% at x = 0.3203125
Poorest   0x37b2, worst error 51.0878% at x = 0.0078125

       ***         |    +       +              ...         |
     *   *         |      +        + +       .   .         |
              ## ## @@@ +                             == == +++ -
          ### ##### @@@@@@ ++                     === ===== ++++++ --
  **    + @@@@ @@@@ ***** ####            ..    - ++++ ++++ ----- ====
   *  ++ @@@@ @@@@@ ****** #### :          .  -- ++++ +++++ ------ ==== .
     ++ ### @@@@ ++++++ ==== *** *           :: === ++++ ------ :::: --- -
 +  ++ ### @@@@@ ++++++ ===== *** *         :: === +++++ ------ ::::: --- -
    = ++ #### %%%%% ****** :::: --          : -- ==== ===== ------ .... ::
    = ++ #### %%%%% ****** :::: --          : -- ==== ===== ------ .... ::
.   * == ==== ===== ****** ==== --    .     - :: :::: ::::: ------ :::: ::
    * == ==== ===== ****** ==== --    .     - :: :::: ::::: ------ :::: ::
    == --- ----- :::::: ::::: --- %         :: ::: ::::: ...... ..... ::: =
     == --- ---- :::::: :::: --- %   .       :: ::: :::: ...... .... ::: =
      -- :::: ##### ------ :::: :             .. .... ===== :::::: .... .
        - :::: #### ----- ::::                  . .... ==== ::::: ....
          === ::::: ------ **                     ::: ..... :::::: --
              == :: --- *                             :: .. ::: -
              + +
       ++     ++

             winner 0x4007                          poorest 0x37b2
