Target    x^(-1/200), guessed as magic - bits(x) / 200, then one Newton step in 64 bits
Float     bfloat16: 1 sign, 8 exponent and 7 mantissa bits, bias 127
Inputs    all 32,512 positive normals
Range     0x3f4c to 0x404c, around the estimate 0x3fcc
Tried     257 constants: 7 fully scored, 250 dropped
Winner    0x3fc7, worst error 4.8731% at x = 0.0000457763671875
Poorest   0x3f4c, worst error 51.1320% at x = 0.01025390625
Note      without --refine, 0x3fcb does better, at 3.3233%

       ***         |    +       +              ...         |
     *   *         |      +        + +       .   .         |
              ## ** @@@ +                             == == +++ -
          ### ***** @@@@@@ ++                     === ===== ++++++ --
  **    + @@@@ @@@@ ***** ####            ..    - ++++ ++++ ----- ====
   *  ++ @@@@ @@@@@ ****** #### :          .  -- ++++ +++++ ------ ==== .
     == ### @@@@ ++++++ ==== *** *           :: === ++++ ------ :::: --- -
 +  == ### @@@@@ ++++++ ===== *** *         :: === +++++ ------ ::::: --- -
    = ++ #### %%%%% ++++++ :::: --          : -- ==== ===== ------ .... ::
    = ++ #### %%%%% ++++++ :::: --          : -- ==== ===== ------ .... ::
    * == ==== ===== ****** ==== --          - :: :::: ::::: ------ :::: ::
    * == ==== ===== ****** ==== --          - :: :::: ::::: ------ :::: ::
    == --- ----- :::::: ::::: --- #         :: ::: ::::: ...... ..... ::: =
     == --- ---- :::::: :::: --- #           :: ::: :::: ...... .... ::: =
      :: :::: ***** :::::: :::: :             .. .... ===== :::::: .... .
        : :::: **** ::::: ::::                  . .... ==== ::::: ....
          === ::::: ------ **                     ::: ..... :::::: --
              == :: --- *                             :: .. ::: -
              + +
       ++     ++

             winner 0x3fc7                          poorest 0x3f4c
