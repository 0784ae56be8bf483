Target    x^(-1/2), guessed as magic - bits(x) / 2
Float     1 sign, 4 exponent and 11 mantissa bits, bias 8
Inputs    all 28,672 positive normals
Range     0x5f7c to 0x5f7c, around the estimate 0x5f7c
Tried     1 constant: 1 fully scored, 0 dropped
Winner    0x5f7c, worst error 3.6659% at x = 0.010082244873046875
Poorest   0x5f7c, worst error 3.6659% at x = 0.010082244873046875
Note      the winner is at the range's edge, so a larger --radius may do better

       ***         |    +       +              ***         |    +       +
     *   *         |      +        + +       *   *         |      +        + +
              %% %% @@@ +                             %% %% @@@ +
          %%% %%%%% @@@@@@ ++                     %%% %%%%% @@@@@@ ++
  **    * @@@@ @@@@ ##### ****            **    * @@@@ @@@@ ##### ****
   *  ** @@@@ @@@@@ ###### **** :          *  ** @@@@ @@@@@ ###### **** :
     ++ @@@ @@@@ ****** ==== +++ +           ++ @@@ @@@@ ****** ==== +++ +
 *  ++ @@@ @@@@@ ****** ===== +++ +      *  ++ @@@ @@@@@ ****** ===== +++ +
    = ** @@@@ @@@@@ ****** :::: ::          = ** @@@@ @@@@@ ****** :::: ::
    = ** @@@@ @@@@@ ****** :::: ::          = ** @@@@ @@@@@ ****** :::: ::
.   * == ++++ ===== ****** ==== ::      .   * == ++++ ===== ****** ==== ::
    * == ++++ ===== ****** ==== ::          * == ++++ ===== ****** ==== ::
    == --- ----- :::::: ::::: ::: +         == --- ----- :::::: ::::: ::: +
     == --- ---- :::::: :::: ::: +           == --- ---- :::::: :::: ::: +
      :: :::: ***** :::::: :::: .             :: :::: ***** :::::: :::: .
        : :::: **** ::::: ::::                  : :::: **** ::::: ::::
          --- ::::: ------ ==                     --- ::::: ------ ==
              -- :: --- =                             -- :: --- =
              + +                                     + +
       ++     ++                               ++     ++

             winner 0x5f7c                          poorest 0x5f7c
