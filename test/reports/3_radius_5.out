Target    x^(-1/3), guessed as magic - bits(x) / 3
Float     1 sign, 4 exponent and 11 mantissa bits, bias 8
Inputs    all 28,672 positive normals
Range     0x54db to 0x54e5, around the estimate 0x54e0
Tried     11 constants: 1 fully scored, 10 dropped
Winner    0x54db, worst error 3.9060% at x = 0.04547119140625
Poorest   0x54db, worst error 3.9060% at x = 0.04547119140625
Note      the winner is at the range's edge, so a larger --radius may do better

       ***         |    +       +              ***         |    +       +
     *   *         |      +        + +       *   *         |      +        + +
              ## ## @@@ +                             ## ## @@@ +
          ### ##### @@@@@@ ++                     ### ##### @@@@@@ ++
  **    * @@@@ @@@@ ##### ****            **    * @@@@ @@@@ ##### ****
   *  ** @@@@ @@@@@ ###### **** :          *  ** @@@@ @@@@@ ###### **** :
     ++ %%% @@@@ ++++++ ==== *** +           ++ %%% @@@@ ++++++ ==== *** +
 *  ++ %%% @@@@@ ++++++ ===== *** +      *  ++ %%% @@@@@ ++++++ ===== *** +
    = ** %%%% @@@@@ ****** :::: ::          = ** %%%% @@@@@ ****** :::: ::
    = ** %%%% @@@@@ ****** :::: ::          = ** %%%% @@@@@ ****** :::: ::
.   * == ==== ===== ****** ==== ::      .   * == ==== ===== ****** ==== ::
    * == ==== ===== ****** ==== ::          * == ==== ===== ****** ==== ::
    == --- ----- :::::: ::::: --- *         == --- ----- :::::: ::::: --- *
     == --- ---- :::::: :::: --- *           == --- ---- :::::: :::: --- *
      :: :::: ***** :::::: :::: .             :: :::: ***** :::::: :::: .
        : :::: **** ::::: ::::                  : :::: **** ::::: ::::
          --- ::::: ------ ++                     --- ::::: ------ ++
              -- :: --- +                             -- :: --- +
              + +                                     + +
       ++     ++                               ++     ++

             winner 0x54db                          poorest 0x54db
