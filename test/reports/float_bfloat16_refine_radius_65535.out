Target    x^(-1/2), guessed as magic - bits(x) / 2, then one Newton step in 64 bits
Float     bfloat16: 1 sign, 8 exponent and 7 mantissa bits, bias 127
Inputs    all 32,512 positive normals
Range     0x0000 to 0xffff, around the estimate 0x5f38
Tried     65,536 constants: 12 fully scored, 65,524 dropped
Winner    0x5f38, worst error 0.5260% at x = 3.2142423655296924e-38
Poorest   0x0000, worst error infinite at x = 1.1754943508222875e-38

       ***         |    +       +              ???         |    ?       ?
     *   *         |      +        + +       ?   ?         |      ?        ? ?
              %% %% @@@ +                             ?? ?? ??? ?    ? ?    ?
          %%% %%%%% @@@@@@ ++                     ??? ????? ?????? ??  ???
  **    * @@@@ @@@@ ##### ****            ??    ? ???? ???? ????? ????     ?  ?
   *  ** @@@@ @@@@@ ###### **** .          ?  ?? ???? ????? ?????? ???? ?  ?  ?
     ++ %%% @@@@ ****** ==== +++ +           ?? ??? ???? ?????? ???? ??? ?
 *  ++ %%% @@@@@ ****** ===== +++ +      ?  ?? ??? ????? ?????? ????? ??? ?
    = ** %%%% @@@@@ ****** :::: ::          ? ?? ???? ????? ?????? ???? ??
    = ** %%%% @@@@@ ****** :::: ::          ? ?? ???? ????? ?????? ???? ??   ?
.   * == ++++ ===== ****** ==== ::      ?   ? ?? ???? ????? ?????? ???? ??    ?
    * == ++++ ===== ****** ==== ::          ? ?? ???? ????? ?????? ???? ??    ?
    == --- ----- :::::: ::::: ::: +         ?? ??? ????? ?????? ????? ??? ?
     == --- ---- :::::: :::: ::: +           ?? ??? ???? ?????? ???? ??? ?   ?
      :: :::: ***** :::::: :::: .             ?? ???? ????? ?????? ???? ?    ?
        : :::: **** ::::: ::::          ?       ? ???? ???? ????? ????   ?
          --- ..... ------ ==            ?? ?     ??? ????? ?????? ??
              -- .. --- =                  ?   ? ? ?  ?? ?? ??? ?  ? ?     ?
              . .                             ?       ? ?
       ..     ..                               ??     ??           ?       ?  ?

             winner 0x5f38                  poorest 0x0000 (infinite error)
