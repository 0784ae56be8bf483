Target    x^(-1/2), guessed as magic - bits(x) / 2
Float     1 sign, 4 exponent and 11 mantissa bits, bias 8
Inputs    all 28,672 positive normals
Range     0x577c to 0x677c, around the estimate 0x5f7c
Tried     4,097 constants: 5 fully scored, 4,092 dropped
Winner    0x5f76, worst error 3.4306% at x = 0.010066986083984375
Yours     0x677c, worst error 107.3318% at x = 0.010082244873046875
Poorest   0x677c, worst error 107.3318% at x = 0.010082244873046875

       ***         |    +       +              ***         |    *       *
     *   *         |      +        + +       *   *         |      *        * *
              %% %% @@@ +                             @@ @@ @@@ @    + +    +
          %%% %%%%% @@@@@@ ++                     @@@ @@@@@ @@@@@@ @@  +++
  **    * @@@@ @@@@ ##### ****            **    @ @@@@ @@@@ @@@@@ @@@@     +  +
   *  ** @@@@ @@@@@ ###### **** :          *  @@ @@@@ @@@@@ @@@@@@ @@@@ -  +  +
     ++ @@@ @@@@ ****** ==== +++ +           @@ @@@ @@@@ @@@@@@ #### @@@ @
 *  ++ @@@ @@@@@ ****** ===== +++ +      *  @@ @@@ @@@@@ @@@@@@ ##### @@@ @
    = ** @@@@ @@@@@ ****** :::: ::          # @@ @@@@ @@@@@ @@@@@@ ==== ==
    = ** @@@@ @@@@@ ****** :::: ::          # @@ @@@@ @@@@@ @@@@@@ ==== ==
.   * == ++++ ===== ****** ==== ::      *   @ ## @@@@ %%%%% @@@@@@ #### ==    +
    * == ++++ ===== ****** ==== ::          @ ## @@@@ %%%%% @@@@@@ #### ==    +
    == --- ----- :::::: ::::: ::: +         ## +++ ***** ====== ----- === @
     == --- ---- :::::: :::: ::: +           ## +++ **** ====== ---- === @   +
      :: :::: ***** :::::: :::: .             == ---- @@@@@ ====== ---- :
        : :::: **** ::::: ::::          .       = ---- @@@@ ===== ----
          --- ::::: ------ ==            .. +     +++ ----- ++++++ %%
              -- :: --- =                  +   + + +  ++ -- +++ %
              + +                                     * *
       ++     ++                               **     **

             winner 0x5f76                          poorest 0x677c
