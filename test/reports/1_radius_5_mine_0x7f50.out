Target    x^(-1/1), guessed as magic - bits(x) / 1
Float     1 sign, 4 exponent and 11 mantissa bits, bias 8
Inputs    all 28,672 positive normals
Range     0x7f4b to 0x7f55, around the estimate 0x7f50
Tried     11 constants: 4 fully scored, 7 dropped
Winner    0x7f55, worst error 8.3232% at x = 127.96875
Yours     0x7f50, worst error 8.5672% at x = 127.96875
Poorest   0x7f4b, worst error 8.8113% at x = 127.96875
Note      the winner is at the range's edge, so a larger --radius may do better

       ***         |    *       *              ***         |    *       *
     *   *         |      *        . .       *   *         |      *        . .
              %% @@ @@@ =                             %% @@ @@@ =
          %%% @@@@@ @@@@@@ ==                     %%% @@@@@ @@@@@@ ==
  **    * @@@@ @@@@ %%%%% ****            **    * @@@@ @@@@ %%%%% ****
   *  ** @@@@ @@@@@ %%%%%% **** .          *  ** @@@@ @@@@@ %%%%%% **** .
     ++ @@@ @@@@ ###### ==== +++ -           ++ @@@ @@@@ ###### ==== +++ -
 *  ++ @@@ @@@@@ ###### ===== +++ -      *  ++ @@@ @@@@@ ###### ===== +++ -
    = ## @@@@ @@@@@ ****** :::: ::          = ## @@@@ @@@@@ ****** :::: ::
    = ## @@@@ @@@@@ ****** :::: ::          = ## @@@@ @@@@@ ****** :::: ::
.   * == ++++ ===== ****** ---- ::      .   * == ++++ ===== ****** ---- ::
    * == ++++ ===== ****** ---- ::          * == ++++ ===== ****** ---- ::
    -- --- ----- :::::: ..... ::: =         -- --- ----- :::::: ..... ::: =
     -- --- ---- :::::: .... ::: =           -- --- ---- :::::: .... ::: =
      :: :::: +++++ :::::: .... .             :: :::: +++++ :::::: .... .
        : :::: ++++ ::::: ....                  : :::: ++++ ::::: ....
          ::: ..... :::::: --                     ::: ..... :::::: --
              :: .. ::: -                             :: .. ::: -
              . .                                     . .
       ..     ..                               ..     ..

             winner 0x7f55                          poorest 0x7f4b
