Target    x^(-1/1), guessed as magic - bits(x) / 1
Float     1 sign, 4 exponent and 11 mantissa bits, bias 8
Inputs    all 28,672 positive normals
Range     0x7eec to 0x7fb4, around the estimate 0x7f50
Tried     202 constants: 4 fully scored, 198 dropped
Winner    0x7f6d, worst error 7.1811% at x = 0.01143646240234375
Yours     0x7fc0, worst error 10.1685% at x = 0.0115966796875
Poorest   0x7eec, worst error 13.4489% at x = 127.96875

       ***         |    *       *              ***         |    +       +
     *   *         |      *        . .       *   *         |      +        . .
              %% @@ @@@ =                             %% @@ @@@ =
          %%% @@@@@ @@@@@@ ==                     %%% @@@@@ @@@@@@ ==
  **    # @@@@ @@@@ %%%%% ****            **    * @@@@ @@@@ %%%%% ****
   *  ## @@@@ @@@@@ %%%%%% **** .          *  ** @@@@ @@@@@ %%%%%% **** .
     ++ @@@ @@@@ ###### ==== +++ -           ++ @@@ @@@@ ###### ==== +++ -
 *  ++ @@@ @@@@@ ###### ===== +++ -      *  ++ @@@ @@@@@ ###### ===== +++ -
    = ## @@@@ @@@@@ ****** :::: ::          = ## @@@@ @@@@@ ****** :::: ::
    = ## @@@@ @@@@@ ****** :::: ::          = ## @@@@ @@@@@ ****** :::: ::
.   * == ++++ ===== ****** ---- ::      .   * == ++++ ===== ****** ---- ::
    * == ++++ ===== ****** ---- ::          * == ++++ ===== ****** ---- ::
    -- --- ----- :::::: ..... ::: =         -- --- ----- :::::: ..... ::: -
     -- --- ---- :::::: .... ::: =           -- --- ---- :::::: .... ::: -
      :: :::: +++++ :::::: .... .             :: :::: +++++ :::::: .... .
        : :::: ++++ ::::: ....                  : :::: ++++ ::::: ....
          ::: ..... :::::: --                     ::: ..... :::::: --
              :: .. ::: -                             :: .. ::: -
              . .                                     . .
       ..     ..                               ..     ..

             winner 0x7f6d                          poorest 0x7eec
