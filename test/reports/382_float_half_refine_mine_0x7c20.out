Target    x^(-1/382), guessed as magic - bits(x) / 382, then one Newton step in 64 bits
Float     half: 1 sign, 5 exponent and 10 mantissa bits, bias 15
Inputs    all 30,720 positive normals
Range     0x37fc to 0x3ffc, around the estimate 0x3bfc
Tried     2,050 constants: 6 fully scored, 2,044 dropped
Winner    0x3c1f, worst error 0.4807% at x = 63456
Yours     0x7c20, worst error infinite at x = 0.00006103515625
Poorest   0x7c20, worst error infinite at x = 0.00006103515625
Note      without --refine, 0x3c21 does better, at 0.4777%

       ***         |    +       +              ???         |    ?       ?
     *   *         |      +        + +       ?   ?         |      ?        ? ?
              ## ## @@@ +                             ?? ?? ??? ?    ? ?    ?
          ### ##### @@@@@@ ++                     ??? ????? ?????? ??  ???
  **    + @@@@ @@@@ ***** ####            ??    ? ???? ???? ????? ????     ?  ?
   *  ++ @@@@ @@@@@ ****** #### :          ?  ?? ???? ????? ?????? ???? ?  ?  ?
     ++ ### @@@@ ++++++ ==== *** *           ?? ??? ???? ?????? ???? ??? ?
 +  ++ ### @@@@@ ++++++ ===== *** *      ?  ?? ??? ????? ?????? ????? ??? ?
    = ++ #### %%%%% ****** :::: --          ? ?? ???? ????? ?????? ???? ??
    = ++ #### %%%%% ****** :::: --          ? ?? ???? ????? ?????? ???? ??   ?
.   * == ==== ===== ****** ==== --    . ?   ? ?? ???? ????? ?????? ???? ??    ?
    * == ==== ===== ****** ==== --    .     ? ?? ???? ????? ?????? ???? ??    ?
    == --- ----- :::::: ::::: --- %         ?? ??? ????? ?????? ????? ??? ?
     == --- ---- :::::: :::: --- %   .       ?? ??? ???? ?????? ???? ??? ?   ?
      -- :::: ##### ------ :::: :             ?? ???? ????? ?????? ???? ?    ?
        - :::: #### ----- ::::          ?       ? ???? ???? ????? ????   ?
          === ::::: ------ **            ?? ?     ??? ????? ?????? ??
              == :: --- *                  ?   ? ? ?  ?? ?? ??? ?  ? ?     ?
              + +                             ?       ? ?
       ++     ++                               ??     ??           ?       ?  ?

             winner 0x3c1f                  poorest 0x7c20 (infinite error)
