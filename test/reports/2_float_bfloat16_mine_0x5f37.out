Target    x^(-1/2), guessed as magic - bits(x) / 2
Float     bfloat16: 1 sign, 8 exponent and 7 mantissa bits, bias 127
Inputs    all 32,512 positive normals
Range     0x5eb8 to 0x5fb8, around the estimate 0x5f38
Tried     257 constants: 4 fully scored, 253 dropped
Winner    0x5f37, worst error 3.5797% at x = 4.3713696171203817e-38
Yours     0x5f37, worst error 3.5797% at x = 4.3713696171203817e-38
Poorest   0x5eb8, worst error 51.5877% at x = 4.408103815583578e-38

       ***         |    +       +              +++         |
     *   *         |      +        + +       +   +         |
              %% %% @@@ +                             == == +++ -
          %%% %%%%% @@@@@@ ++                     === ===== ++++++ --
  **    * @@@@ @@@@ ##### ****            ++    - **** #### ===== ----
   *  ** @@@@ @@@@@ ###### **** :          +  -- **** ##### ====== ---- .
     ++ @@@ @@@@ ****** ==== +++ +           -- +++ #### ------ :::: --- -
 *  ++ @@@ @@@@@ ****** ===== +++ +      .  -- +++ ##### ------ ::::: --- -
    = ** @@@@ @@@@@ ****** :::: ::          : -- ++++ +++++ ------ .... ..
    = ** @@@@ @@@@@ ****** :::: ::          : -- ++++ +++++ ------ .... ..
.   * == ++++ ===== ****** ==== ::          - :: ---- ::::: ------ :::: ..
    * == ++++ ===== ****** ==== ::          - :: ---- ::::: ------ :::: ..
    == --- ----- :::::: ::::: ::: +         :: ::: ::::: ...... ..... ... -
     == --- ---- :::::: :::: ::: +           :: ::: :::: ...... .... ... -
      :: :::: ***** :::::: :::: .             .. .... ----- ...... .... .
        : :::: **** ::::: ::::                  . .... ---- ..... ....
          --- ::::: ------ ==                     ::: ..... :::::: ::
              -- :: --- =                             :: .. ::: :
              + +
       ++     ++

             winner 0x5f37                          poorest 0x5eb8
