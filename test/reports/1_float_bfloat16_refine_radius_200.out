Target    x^(-1/1), guessed as magic - bits(x) / 1, then one Newton step in 64 bits
Float     bfloat16: 1 sign, 8 exponent and 7 mantissa bits, bias 127
Inputs    all 32,512 positive normals
Range     0x7e2d to 0x7fbd, around the estimate 0x7ef5
Tried     401 constants: 8 fully scored, 393 dropped
Winner    0x7f7f, worst error 153.9062% at x = 1.2760588759535192e+38
Poorest   0x7e2d, worst error infinite at x = 5.782141781664384e+37
Note      without --refine, 0x7f7f does better, at 123.8281%
Note      the winner is 100% or more off for some input, so don't use it

       ???         |    ?       ?              ***         |    .       .
     ?   ?         |      ?        ? ?       *   *         |      .
              ?? ?? ??? ?    ? ?    ?                 ++ ++ +++ -
          ??? ????? ?????? ??  ???                +++ +++++ ++++++ --
  ??    ? ???? ???? ????? ????     ?  ?   **    = @@@@ @@@@ +++++ ----
   ?  ?? ???? ????? ?????? ???? ?  ?  ?    *  == @@@@ @@@@@ ++++++ ---- .
     ?? ??? ???? ?????? ???? ??? ?           -- *** @@@@ ====== :::: --- :
 ?  ?? ??? ????? ?????? ????? ??? ?      +  -- *** @@@@@ ====== ::::: --- :
    ? ?? ???? ????? ?????? ???? ??          : == **** ##### ====== .... ..
    ? ?? ???? ????? ?????? ???? ??   ?      : == **** ##### ====== .... ..
?   ? ?? ???? ????? ?????? ???? ??    ?     - -- ---- ----- ====== :::: ..
    ? ?? ???? ????? ?????? ???? ??    ?     - -- ---- ----- ====== :::: ..
    ?? ??? ????? ?????? ????? ??? ?         :: ::: ::::: ...... ..... ... :
     ?? ??? ???? ?????? ???? ??? ?   ?       :: ::: :::: ...... .... ... :
      ?? ???? ????? ?????? ???? ?    ?        .. .... ----- ...... .... .
?       ? ???? ???? ????? ????   ?              . .... ---- ..... ....
 ?? ?     ??? ????? ...... ??                     ... ..... ...... ::
   ?   ? ? ?  ?? ?? ... ?  ? ?     ?                  .. .. ... :
      ?       ? ?
       ??     ??           ?       ?  ?

             winner 0x7f7f                  poorest 0x7e2d (infinite error)
