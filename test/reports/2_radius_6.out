Target    x^(-1/2), guessed as magic - bits(x) / 2
Float     1 sign, 4 exponent and 11 mantissa bits, bias 8
Inputs    all 28,672 positive normals
Range     0x5f76 to 0x5f82, around the estimate 0x5f7c
Tried     13 constants: 1 fully scored, 12 dropped
Winner    0x5f76, worst error 3.4306% at x = 0.010066986083984375
Poorest   0x5f76, worst error 3.4306% at x = 0.010066986083984375
Note      the winner is at the range's edge, so a larger --radius may do better

       ***         |    +       +              ***         |    +       +
     *   *         |      +        + +       *   *         |      +        + +
              %% %% @@@ +                             %% %% @@@ +
          %%% %%%%% @@@@@@ ++                     %%% %%%%% @@@@@@ ++
  **    * @@@@ @@@@ ##### ****            **    * @@@@ @@@@ ##### ****
   *  ** @@@@ @@@@@ ###### **** :          *  ** @@@@ @@@@@ ###### **** :
     ++ @@@ @@@@ ****** ==== +++ +           ++ @@@ @@@@ ****** ==== +++ +
 *  ++ @@@ @@@@@ ****** ===== +++ +      *  ++ @@@ @@@@@ ****** ===== +++ +
    = ** @@@@ @@@@@ ****** :::: ::          = ** @@@@ @@@@@ ****** :::: ::
    = ** @@@@ @@@@@ ****** :::: ::          = ** @@@@ @@@@@ ****** :::: ::
.   * == ++++ ===== ****** ==== ::      .   * == ++++ ===== ****** ==== ::
    * == ++++ ===== ****** ==== ::          * == ++++ ===== ****** ==== ::
    == --- ----- :::::: ::::: ::: +         == --- ----- :::::: ::::: ::: +
     == --- ---- :::::: :::: ::: +           == --- ---- :::::: :::: ::: +
      :: :::: ***** :::::: :::: .             :: :::: ***** :::::: :::: .
        : :::: **** ::::: ::::                  : :::: **** ::::: ::::
          --- ::::: ------ ==                     --- ::::: ------ ==
              -- :: --- =                             -- :: --- =
              + +                                     + +
       ++     ++                               ++     ++

             winner 0x5f76                          poorest 0x5f76
