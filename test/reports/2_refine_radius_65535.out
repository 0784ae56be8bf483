Target    x^(-1/2), guessed as magic - bits(x) / 2, then one Newton step in 64 bits
Float     1 sign, 4 exponent and 11 mantissa bits, bias 8
Inputs    all 28,672 positive normals
Range     0x0000 to 0xffff, around the estimate 0x5f7c
Tried     65,536 constants: 11 fully scored, 65,525 dropped
Winner    0x5f75, worst error 0.1969% at x = 0.0146484375
Poorest   0x0000, worst error infinite at x = 0.0078125

       ***         |    +       +              ???         |    ?       ?
     *   *         |      +        + +       ?   ?         |      ?        ? ?
              %% %% @@@ +                             ?? ?? ??? ?    ? ?    ?
          %%% %%%%% @@@@@@ ++                     ??? ????? ?????? ??  ???
  **    * @@@@ @@@@ ##### ****            ??    ? ???? ???? ????? ????     ?  ?
   *  ** @@@@ @@@@@ ###### **** .          ?  ?? ???? ????? ?????? ???? ?  ?  ?
     ++ %%% @@@@ ****** ==== +++ +           ?? ??? ???? ?????? ???? ??? ?
 *  ++ %%% @@@@@ ****** ===== +++ +      ?  ?? ??? ????? ?????? ????? ??? ?
    = ** %%%% @@@@@ ****** :::: ::          ? ?? ???? ????? ?????? ???? ??
    = ** %%%% @@@@@ ****** :::: ::          ? ?? ???? ????? ?????? ???? ??   ?
.   * == ++++ ===== ****** ==== ::      ?   ? ?? ???? ????? ?????? ???? ??    ?
    * == ++++ ===== ****** ==== ::          ? ?? ???? ????? ?????? ???? ??    ?
    == --- ----- :::::: ::::: ::: +         ?? ??? ????? ?????? ????? ??? ?
     == --- ---- :::::: :::: ::: +           ?? ??? ???? ?????? ???? ??? ?   ?
      :: :::: ***** :::::: :::: .             ?? ???? ????? ?????? ???? ?    ?
        : :::: **** ::::: ::::          ?       ? ???? ???? ????? ????   ?
          --- ..... ------ ==            ?? ?     ??? ????? ?????? ??
              -- .. --- =                  ?   ? ? ?  ?? ?? ??? ?  ? ?     ?
              . .                             ?       ? ?
       ..     ..                               ??     ??           ?       ?  ?

             winner 0x5f75                  poorest 0x0000 (infinite error)
