Target    x^(-1/1), guessed as magic - bits(x) / 1, then one Newton step in 64 bits
Float     1 sign, 4 exponent and 11 mantissa bits, bias 8
Inputs    all 28,672 positive normals
Range     0x7f46 to 0x7f5a, around the estimate 0x7f50
Tried     21 constants: 4 fully scored, 17 dropped
Winner    0x7f59, worst error 0.6590% at x = 127.96875
Poorest   0x7f46, worst error 0.8297% at x = 127.9375

       ***         |    +       +              ***         |    +       +
     *   *         |      +        . .       *   *         |      +        . .
              %% @@ @@@ =                             %% @@ @@@ =
          %%% @@@@@ @@@@@@ ==                     %%% @@@@@ @@@@@@ ==
  **    * @@@@ @@@@ %%%%% ****            **    * @@@@ @@@@ %%%%% ****
   *  ** @@@@ @@@@@ %%%%%% **** .          *  ** @@@@ @@@@@ %%%%%% **** .
     ++ @@@ @@@@ ###### ==== === -           ++ @@@ @@@@ ###### ==== === -
 *  ++ @@@ @@@@@ ###### ===== === -      *  ++ @@@ @@@@@ ###### ===== === -
    = ## @@@@ @@@@@ ****** :::: ::          = ## @@@@ @@@@@ ****** :::: ::
    = ## @@@@ @@@@@ ****** :::: ::          = ## @@@@ @@@@@ ****** :::: ::
.   * == ++++ ===== ****** ---- ::      .   * == ++++ ===== ****** ---- ::
    * == ++++ ===== ****** ---- ::          * == ++++ ===== ****** ---- ::
    -- --- ----- :::::: ..... ::: =         -- --- ----- :::::: ..... ::: =
     -- --- ---- :::::: .... ::: =           -- --- ---- :::::: .... ::: =
      :: :::: +++++ :::::: .... .             :: :::: +++++ :::::: .... .
        : :::: ++++ ::::: ....                  : :::: ++++ ::::: ....
          ::: ..... :::::: --                     ::: ..... :::::: --
              :: .. ::: -                             :: .. ::: -
              . .                                     . .
       ..     ..                               ..     ..

             winner 0x7f59                          poorest 0x7f46
