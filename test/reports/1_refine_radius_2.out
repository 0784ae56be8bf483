Target    x^(-1/1), guessed as magic - bits(x) / 1, then one Newton step in 64 bits
Float     1 sign, 4 exponent and 11 mantissa bits, bias 8
Inputs    all 28,672 positive normals
Range     0x7f4e to 0x7f52, around the estimate 0x7f50
Tried     5 constants: 3 fully scored, 2 dropped
Winner    0x7f51, worst error 0.7321% at x = 127.9375
Poorest   0x7f4e, worst error 0.7567% at x = 127.96875

       ***         |    +       +              ***         |    +       +
     *   *         |      +        . .       *   *         |      +        . .
              %% @@ @@@ =                             %% @@ @@@ =
          %%% @@@@@ @@@@@@ ==                     %%% @@@@@ @@@@@@ ==
  **    * @@@@ @@@@ %%%%% ****            **    * @@@@ @@@@ %%%%% ****
   *  ** @@@@ @@@@@ %%%%%% **** .          *  ** @@@@ @@@@@ %%%%%% **** .
     ++ @@@ @@@@ ###### ==== === -           ++ @@@ @@@@ ###### ==== === -
 *  ++ @@@ @@@@@ ###### ===== === -      *  ++ @@@ @@@@@ ###### ===== === -
    = ## @@@@ @@@@@ ****** :::: ::          = ## @@@@ @@@@@ ****** :::: ::
    = ## @@@@ @@@@@ ****** :::: ::          = ## @@@@ @@@@@ ****** :::: ::
.   * == ++++ ===== ****** ---- ::      .   * == ++++ ===== ****** ---- ::
    * == ++++ ===== ****** ---- ::          * == ++++ ===== ****** ---- ::
    -- --- ----- :::::: ..... ::: =         -- --- ----- :::::: ..... ::: =
     -- --- ---- :::::: .... ::: =           -- --- ---- :::::: .... ::: =
      :: :::: +++++ :::::: .... .             :: :::: +++++ :::::: .... .
        : :::: ++++ ::::: ....                  : :::: ++++ ::::: ....
          ::: ..... :::::: --                     ::: ..... :::::: --
              :: .. ::: -                             :: .. ::: -
              . .                                     . .
       ..     ..                               ..     ..

             winner 0x7f51                          poorest 0x7f4e
