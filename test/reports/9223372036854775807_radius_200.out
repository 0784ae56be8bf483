Target    x^(-1/9223372036854775807), guessed as magic - bits(x) / 9223372036854775807
Float     1 sign, 4 exponent and 11 mantissa bits, bias 8
Inputs    all 28,672 positive normals
Range     0x3ee0 to 0x4070, around the estimate 0x3fa8
Tried     401 constants: 3 fully scored, 398 dropped
Winner    0x4000, worst error 0.0000% at x = 0.0078125
Poorest   0x3ee0, worst error 7.0313% at x = 0.0078125

       ***         |    +       +              ***         |    +       +
     *   *         |      +        + +       *   *         |      +        + +
              ## ## @@@ +                             ## ** %%% +
          ### ##### @@@@@@ ++                     ### ***** %%%%%% ++
  **    + @@@@ @@@@ ***** ####            **    + @@@@ @@@@ ***** ****
   *  ++ @@@@ @@@@@ ****** #### :          *  ++ @@@@ @@@@@ ****** **** :
     ++ ### @@@@ ++++++ ==== *** *           == *** @@@@ ++++++ ==== *** *
 +  ++ ### @@@@@ ++++++ ===== *** *      +  == *** @@@@@ ++++++ ===== *** *
    = ++ #### %%%%% ****** :::: --          = ++ **** %%%%% ++++++ :::: --
    = ++ #### %%%%% ****** :::: --          = ++ **** %%%%% ++++++ :::: --
.   * == ==== ===== ****** ==== --    .     * == ==== ===== ****** ==== --
    * == ==== ===== ****** ==== --    .     * == ==== ===== ****** ==== --
    == --- ----- :::::: ::::: --- %         == --- ----- :::::: ::::: --- #
     == --- ---- :::::: :::: --- %   .       == --- ---- :::::: :::: --- #
      -- :::: ##### ------ :::: :             :: :::: ***** :::::: :::: :
        - :::: #### ----- ::::                  : :::: **** ::::: ::::
          === ::::: ------ **                     === ::::: ------ **
              == :: --- *                             == :: --- *
              + +                                     + +
       ++     ++                               ++     ++

             winner 0x4000                          poorest 0x3ee0
