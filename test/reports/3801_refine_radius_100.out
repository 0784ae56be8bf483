Target    x^(-1/3801), guessed as magic - bits(x) / 3801, then one Newton step in 64 bits
Float     1 sign, 4 exponent and 11 mantissa bits, bias 8
Inputs    all 28,672 positive normals
Range     0x3f48 to 0x4010, around the estimate 0x3fac
Tried     201 constants: 7 fully scored, 194 dropped
Winner    0x4003, worst error 0.0626% at x = 0.014495849609375
Poorest   0x3f48, worst error 4.5985% at x = 0.014499664306640625
Note      without --refine, 0x4003 does better, at 0.0429%

       ***         |    +       +              ***         |    +       +
     *   *         |      +        + +       *   *         |      +        + +
              ## ## @@@ +                             ## ** @@@ +
          ### ##### @@@@@@ ++                     ### ***** @@@@@@ ++
  **    + @@@@ @@@@ ***** ####            **    + @@@@ @@@@ ***** ****
   *  ++ @@@@ @@@@@ ****** #### :          *  ++ @@@@ @@@@@ ****** **** :
     ++ ### @@@@ ++++++ ==== *** *           == ### @@@@ ++++++ ==== *** *
 +  ++ ### @@@@@ ++++++ ===== *** *      +  == ### @@@@@ ++++++ ===== *** *
    = ++ #### %%%%% ****** :::: --          = ++ #### %%%%% ++++++ :::: --
    = ++ #### %%%%% ****** :::: --          = ++ #### %%%%% ++++++ :::: --
.   * == ==== ===== ****** ==== --    .     * == ==== ===== ****** ==== --
    * == ==== ===== ****** ==== --    .     * == ==== ===== ****** ==== --
    == --- ----- :::::: ::::: --- %         == --- ----- :::::: ::::: --- #
     == --- ---- :::::: :::: --- %   .       == --- ---- :::::: :::: --- #
      -- :::: ##### ------ :::: :             :: :::: ***** :::::: :::: :
        - :::: #### ----- ::::                  : :::: **** ::::: ::::
          === ::::: ------ **                     === ::::: ------ **
              == :: --- *                             == :: --- *
              + +                                     + +
       ++     ++                               ++     ++

             winner 0x4003                          poorest 0x3f48
