Target    x^(-1/1), guessed as magic - bits(x) / 1, then one Newton step in 64 bits
Float     half: 1 sign, 5 exponent and 10 mantissa bits, bias 15
Inputs    all 30,720 positive normals
Range     0x77a3 to 0x77ad, around the estimate 0x77a8
Tried     12 constants: 12 fully scored, 0 dropped
Winner    0x77a3, worst error infinite at x = 31296
Yours     0x7000, worst error infinite at x = 8200
Poorest   0x7000, worst error infinite at x = 8200
Note      the winner is at the range's edge, so a larger --radius may do better
Note      the winner is 100% or more off for some input, so don't use it

       ***         |    +       +              ***         |
     *   *         |      +        . .       +   *         |
              %% @@ @@@ =                             == == === :
          %%% @@@@@ @@@@@@ ==                     === ===== ====== ::
  **    * @@@@ @@@@ %%%%% ****            **    - #### %%%% ===== ----
   *  ** @@@@ @@@@@ %%%%%% **** .          *  -- #### %%%%% ====== ---- .
     ++ @@@ @@@@ ###### ==== === -           -- +++ %%%% ------ :::: ::: :
 *  ++ @@@ @@@@@ ###### ===== === -      .  -- +++ %%%%% ------ ::::: ::: :
    = ## @@@@ @@@@@ ****** :::: ::          : -- ++++ ***** ------ .... ..
    = ## @@@@ @@@@@ ****** :::: ::          : -- ++++ ***** ------ .... ..
.   * == ++++ ===== ****** ---- ::          - :: ---- ::::: ------ :::: ..
    * == ++++ ===== ****** ---- ::          - :: ---- ::::: ------ :::: ..
    -- --- ----- :::::: ..... ::: =         :: ::: ::::: ...... ..... ... :
     -- --- ---- :::::: .... ::: =           :: ::: :::: ...... .... ... :
      :: :::: +++++ :::::: .... .             .. .... ----- ...... .... .
        : :::: ++++ ::::: ....                  . .... ---- ..... ....
          ::: ..... :::::: --                     ... ..... ...... ::
              :: .. ::: -                             .. .. ... :
              . .
       ..     ..

    winner 0x77a3 (infinite error)          poorest 0x7000 (infinite error)
