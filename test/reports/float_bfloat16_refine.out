Target    x^(-1/2), guessed as magic - bits(x) / 2, then one Newton step in 64 bits
Float     bfloat16: 1 sign, 8 exponent and 7 mantissa bits, bias 127
Inputs    all 32,512 positive normals
Range     0x5eb8 to 0x5fb8, around the estimate 0x5f38
Tried     257 constants: 2 fully scored, 255 dropped
Winner    0x5f38, worst error 0.5260% at x = 3.2142423655296924e-38
Poorest   0x5eb8, worst error 33.2031% at x = 1.1754943508222875e-38

       ***         |    +       +              ***         |    .       .
     *   *         |      +        + +       *   *         |      .        . .
              %% %% @@@ +                             ++ ++ *** -
          %%% %%%%% @@@@@@ ++                     +++ +++++ ****** --
  **    * @@@@ @@@@ ##### ****            **    = @@@@ @@@@ +++++ ====
   *  ** @@@@ @@@@@ ###### **** .          *  == @@@@ @@@@@ ++++++ ==== .
     ++ %%% @@@@ ****** ==== +++ +           -- *** @@@@ ====== ---- === -
 *  ++ %%% @@@@@ ****** ===== +++ +      +  -- *** @@@@@ ====== ----- === -
    = ** %%%% @@@@@ ****** :::: ::          - == **** ##### ====== :::: ::
    = ** %%%% @@@@@ ****** :::: ::          - == **** ##### ====== :::: ::
.   * == ++++ ===== ****** ==== ::          = -- ---- ----- ====== ---- ::
    * == ++++ ===== ****** ==== ::          = -- ---- ----- ====== ---- ::
    == --- ----- :::::: ::::: ::: +         -- ::: ::::: :::::: ..... ::: =
     == --- ---- :::::: :::: ::: +           -- ::: :::: :::::: .... ::: =
      :: :::: ***** :::::: :::: .             :: .... ===== :::::: .... .
        : :::: **** ::::: ::::                  : .... ==== ::::: ....
          --- ..... ------ ==                     ::: ..... :::::: --
              -- .. --- =                             :: .. ::: -
              . .                                     . .
       ..     ..                               ..     ..

             winner 0x5f38                          poorest 0x5eb8
