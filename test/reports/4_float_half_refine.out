Target    x^(-1/4), guessed as magic - bits(x) / 4, then one Newton step in 64 bits
Float     half: 1 sign, 5 exponent and 10 mantissa bits, bias 15
Inputs    all 30,720 positive normals
Range     0x46c9 to 0x4ec9, around the estimate 0x4ac9
Tried     2,049 constants: 5 fully scored, 2,044 dropped
Winner    0x4ac2, worst error 0.2834% at x = 0.00021505355834960938
Poorest   0x46c9, worst error 39.9445% at x = 0.00021886825561523438

       ***         |    +       +              +++         |    .       .
     *   *         |      +        + +       +   +         |      .        . .
              ## ## @@@ +                             ++ ++ *** -
          ### ##### @@@@@@ ++                     +++ +++++ ****** --
  **    + @@@@ @@@@ ##### ****            ++    = #### #### ===== ====
   *  ++ @@@@ @@@@@ ###### **** :          +  == #### ##### ====== ==== .
     ++ %%% @@@@ ++++++ ==== *** +           -- +++ #### ------ ---- === -
 +  ++ %%% @@@@@ ++++++ ===== *** +      .  -- +++ ##### ------ ----- === -
    = ** #### @@@@@ ****** :::: ::          - == ++++ ***** ====== :::: ::
    = ** #### @@@@@ ****** :::: ::          - == ++++ ***** ====== :::: ::
.   * == ==== ===== ****** ==== --          = -- ---- ----- ====== ---- ::
    * == ==== ===== ****** ==== --          = -- ---- ----- ====== ---- ::
    == --- ----- :::::: ::::: --- *         -- ::: ::::: :::::: ..... ::: =
     == --- ---- :::::: :::: --- *           -- ::: :::: :::::: .... ::: =
      :: :::: ***** :::::: :::: :             :: .... ===== :::::: .... .
        : :::: **** ::::: ::::                  : .... ==== ::::: ....
          --- ::::: ------ ++                     ::: ..... :::::: --
              -- :: --- +                             :: .. ::: -
              + +
       ++     ++

             winner 0x4ac2                          poorest 0x46c9
