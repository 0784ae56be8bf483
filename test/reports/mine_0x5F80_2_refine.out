Target    x^(-1/2), guessed as magic - bits(x) / 2, then one Newton step in 64 bits
Float     1 sign, 4 exponent and 11 mantissa bits, bias 8
Inputs    all 28,672 positive normals
Range     0x577c to 0x677c, around the estimate 0x5f7c
Tried     4,097 constants: 7 fully scored, 4,090 dropped
Winner    0x5f75, worst error 0.1969% at x = 0.0146484375
Yours     0x5f80, worst error 0.2408% at x = 0.009983062744140625
Poorest   0x577c, worst error 33.1246% at x = 0.014617919921875

       ***         |    +       +              ***         |    .       .
     *   *         |      +        + +       *   *         |      .        . .
              %% %% @@@ +                             ++ ++ *** -
          %%% %%%%% @@@@@@ ++                     +++ +++++ ****** --
  **    * @@@@ @@@@ ##### ****            **    = @@@@ @@@@ +++++ ====
   *  ** @@@@ @@@@@ ###### **** .          *  == @@@@ @@@@@ ++++++ ==== .
     ++ %%% @@@@ ****** ==== +++ +           -- *** @@@@ ====== ---- === -
 *  ++ %%% @@@@@ ****** ===== +++ +      +  -- *** @@@@@ ====== ----- === -
    = ** %%%% @@@@@ ****** :::: ::          - == **** ##### ====== :::: ::
    = ** %%%% @@@@@ ****** :::: ::          - == **** ##### ====== :::: ::
.   * == ++++ ===== ****** ==== ::          = -- ---- ----- ====== ---- ::
    * == ++++ ===== ****** ==== ::          = -- ---- ----- ====== ---- ::
    == --- ----- :::::: ::::: ::: +         -- ::: ::::: :::::: ..... ::: =
     == --- ---- :::::: :::: ::: +           -- ::: :::: :::::: .... ::: =
      :: :::: ***** :::::: :::: .             :: .... ===== :::::: .... .
        : :::: **** ::::: ::::                  : .... ==== ::::: ....
          --- ..... ------ ==                     ::: ..... :::::: --
              -- .. --- =                             :: .. ::: -
              . .                                     . .
       ..     ..                               ..     ..

             winner 0x5f75                          poorest 0x577c
