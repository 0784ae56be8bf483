Target    x^(-1/3), guessed as magic - bits(x) / 3
Float     1 sign, 4 exponent and 11 mantissa bits, bias 8
Inputs    all 28,672 positive normals
Range     0x4ce0 to 0x5ce0, around the estimate 0x54e0
Tried     4,097 constants: 7 fully scored, 4,090 dropped
Winner    0x54cd, worst error 3.4458% at x = 57.609375
Poorest   0x4ce0, worst error 51.4754% at x = 7.3125

       ***         |    +       +              +++         |
     *   *         |      +        + +       .   +         |
              ## ## @@@ +                             == == +++ -
          ### ##### @@@@@@ ++                     === ===== ++++++ --
  **    + @@@@ @@@@ ##### ****            ++    - **** **** ===== ----
   *  ++ @@@@ @@@@@ ###### **** :          +  -- **** ***** ====== ---- .
     ++ %%% @@@@ ++++++ ==== *** +           -- === **** ------ :::: --- -
 *  ++ %%% @@@@@ ++++++ ===== *** +      .  -- === ***** ------ ::::: --- -
    = ** %%%% @@@@@ ++++++ :::: ::          : -- ==== +++++ ------ .... ..
    = ** %%%% @@@@@ ++++++ :::: ::          : -- ==== +++++ ------ .... ..
.   * == ==== ===== ****** ==== ::          - :: :::: ::::: ------ :::: ..
    * == ==== ===== ****** ==== ::          - :: :::: ::::: ------ :::: ..
    == --- ----- :::::: ::::: --- *         :: ::: ::::: ...... ..... ::: -
     == --- ---- :::::: :::: --- *           :: ::: :::: ...... .... ::: -
      :: :::: ***** :::::: :::: .             .. .... ----- ...... .... .
        : :::: **** ::::: ::::                  . .... ---- ..... ....
          --- ::::: ------ ++                     ::: ..... :::::: --
              -- :: --- +                             :: .. ::: -
              + +
       ++     ++

             winner 0x54cd                          poorest 0x4ce0
