Target    x^(-1/3), guessed as magic - bits(x) / 3
Float     half: 1 sign, 5 exponent and 10 mantissa bits, bias 15
Inputs    all 30,720 positive normals
Range     0x4fbc to 0x4fce, around the estimate 0x4fc5
Tried     20 constants: 2 fully scored, 18 dropped
Winner    0x4fbc, worst error 3.4531% at x = 0.00008863210678100586
Yours     0x4f00, worst error 14.5012% at x = 20480
Poorest   0x4f00, worst error 14.5012% at x = 20480
Note      the winner is at the range's edge, so a larger --radius may do better

       ***         |    +       +              ***         |    +       +
     *   *         |      +        + +       *   *         |      +        . .
              ## ## @@@ +                             ## ** %%% =
          ### ##### @@@@@@ ++                     ### ***** %%%%%% ==
  **    + @@@@ @@@@ ##### ****            **    + @@@@ @@@@ ***** ****
   *  ++ @@@@ @@@@@ ###### **** :          *  ++ @@@@ @@@@@ ****** **** .
     ++ %%% @@@@ ++++++ ==== *** +           == ### @@@@ ++++++ ---- +++ +
 *  ++ %%% @@@@@ ++++++ ===== *** +      +  == ### @@@@@ ++++++ ----- +++ +
    = ** %%%% @@@@@ ++++++ :::: ::          - ++ #### %%%%% ++++++ :::: ::
    = ** %%%% @@@@@ ++++++ :::: ::          - ++ #### %%%%% ++++++ :::: ::
.   * == ==== ===== ****** ==== ::          * -- ==== ===== ****** ---- ::
    * == ==== ===== ****** ==== ::          * -- ==== ===== ****** ---- ::
    == --- ----- :::::: ::::: --- *         -- --- ----- :::::: ::::: ::: +
     == --- ---- :::::: :::: --- *           -- --- ---- :::::: :::: ::: +
      :: :::: ***** :::::: :::: .             :: :::: ***** :::::: :::: .
        : :::: **** ::::: ::::                  : :::: **** ::::: ::::
          --- ::::: ------ ++                     --- ..... ------ ==
              -- :: --- +                             -- .. --- =
              + +                                     . .
       ++     ++                               ..     ..

             winner 0x4fbc                          poorest 0x4f00
