Target    x^(-1/2), guessed as magic - bits(x) / 2
Float     half: 1 sign, 5 exponent and 10 mantissa bits, bias 15
Inputs    all 30,720 positive normals
Range     0x55be to 0x5dbe, around the estimate 0x59be
Tried     2,049 constants: 6 fully scored, 2,043 dropped
Winner    0x59bb, worst error 3.4502% at x = 0.00015723705291748047
Yours     0x5a00, worst error 8.9061% at x = 0.0001627206802368164
Poorest   0x55be, worst error 51.6382% at x = 0.00022840499877929688

       ***         |    +       +              +++         |
     *   *         |      +        + +       +   +         |
              %% %% @@@ +                             == == +++ -
          %%% %%%%% @@@@@@ ++                     === ===== ++++++ --
  **    * @@@@ @@@@ ##### ****            ++    - **** #### ===== ----
   *  ** @@@@ @@@@@ ###### **** :          +  -- **** ##### ====== ---- .
     ++ @@@ @@@@ ****** ==== +++ +           -- +++ #### ------ :::: --- -
 *  ++ @@@ @@@@@ ****** ===== +++ +      .  -- +++ ##### ------ ::::: --- -
    = ** @@@@ @@@@@ ****** :::: ::          : -- ++++ +++++ ------ .... ..
    = ** @@@@ @@@@@ ****** :::: ::          : -- ++++ +++++ ------ .... ..
.   * == ++++ ===== ****** ==== ::          - :: ---- ::::: ------ :::: ..
    * == ++++ ===== ****** ==== ::          - :: ---- ::::: ------ :::: ..
    == --- ----- :::::: ::::: ::: +         :: ::: ::::: ...... ..... ... -
     == --- ---- :::::: :::: ::: +           :: ::: :::: ...... .... ... -
      :: :::: ***** :::::: :::: .             .. .... ----- ...... .... .
        : :::: **** ::::: ::::                  . .... ---- ..... ....
          --- ::::: ------ ==                     ::: ..... :::::: ::
              -- :: --- =                             :: .. ::: :
              + +
       ++     ++

             winner 0x59bb                          poorest 0x55be
