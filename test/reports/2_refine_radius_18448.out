Target    x^(-1/2), guessed as magic - bits(x) / 2, then one Newton step in 64 bits
Float     1 sign, 4 exponent and 11 mantissa bits, bias 8
Inputs    all 28,672 positive normals
Range     0x176c to 0xa78c, around the estimate 0x5f7c
Tried     36,897 constants: 7 fully scored, 36,890 dropped
Winner    0x5f75, worst error 0.1969% at x = 0.0146484375
Poorest   0x176c, worst error infinite at x = 0.2320556640625

       ***         |    +       +              ???         |    ?       ?
     *   *         |      +        + +       ?   ?         |      ?        ? ?
              %% %% @@@ +                             ?? ?? ??? ?    ? ?    ?
          %%% %%%%% @@@@@@ ++                     ??? ????? ?????? ??  ???
  **    * @@@@ @@@@ ##### ****            ??    ? ???? ???? ????? ????     ?  ?
   *  ** @@@@ @@@@@ ###### **** .          ?  ?? ???? ????? ?????? ???? ?  ?  ?
     ++ %%% @@@@ ****** ==== +++ +           ?? ??? ???? ?????? ???? ??? ?
 *  ++ %%% @@@@@ ****** ===== +++ +      ?  ?? ??? ????? ?????? ????? ??? ?
    = ** %%%% @@@@@ ****** :::: ::          ? ?? ???? ????? ?????? ???? ??
    = ** %%%% @@@@@ ****** :::: ::          ? ?? ???? ????? ?????? ???? ??   ?
.   * == ++++ ===== ****** ==== ::      ?   ? ?? ???? ????? ?????? ???? ??    ?
    * == ++++ ===== ****** ==== ::          ? ?? ???? ????? ?????? ???? ??    ?
    == --- ----- :::::: ::::: ::: +         ?? ??? ????? ?????? ????? ??? ?
     == --- ---- :::::: :::: ::: +           ?? ??? ???? ?????? ???? ??? ?   ?
      :: :::: ***** :::::: :::: .             ?? ???? ????? ?????? ???? ?    ?
        : :::: **** ::::: ::::          ?       ? ???? ???? ????? ????   ?
          --- ..... ------ ==            ?? ?     ??? ????? ?????? ??
              -- .. --- =                  ?   ? ? ?  ?? ?? ??? ?  ? ?     ?
              . .                             ?       ? ?
       ..     ..                               ??     ??           ?       ?  ?

             winner 0x5f75                  poorest 0x176c (infinite error)
