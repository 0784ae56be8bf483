Target    x^(-1/1), guessed as magic - bits(x) / 1
Float     half: 1 sign, 5 exponent and 10 mantissa bits, bias 15
Inputs    all 30,720 positive normals
Range     0x0000 to 0xffff, around the estimate 0x77a8
Tried     65,536 constants: 49 fully scored, 65,487 dropped
Winner    0x7bff, worst error 124.8535% at x = 0.000091552734375
Poorest   0x0000, worst error infinite at x = 0.00006103515625
Note      the winner is 100% or more off for some input, so don't use it

       ***         |    *       *              ???         |    ?       ?
     *   *         |      *        * *       ?   ?         |      ?        ? ?
              @@ @@ @@@ %    + +    +                 ?? ?? ??? ?    ? ?    ?
          @@@ @@@@@ @@@@@@ %%  +++                ??? ????? ?????? ??  ???
  **    @ @@@@ @@@@ @@@@@ @@@@     +  +   ??    ? ???? ???? ????? ????     ?  ?
   *  @@ @@@@ @@@@@ @@@@@@ @@@@ :  +  +    ?  ?? ???? ????? ?????? ???? ?  ?  ?
     @@ @@@ @@@@ @@@@@@ #### @@@ #           ?? ??? ???? ?????? ???? ??? ?
 *  @@ @@@ @@@@@ @@@@@@ ##### @@@ #      ?  ?? ??? ????? ?????? ????? ??? ?
    # @@ @@@@ @@@@@ @@@@@@ ==== --          ? ?? ???? ????? ?????? ???? ??
    # @@ @@@@ @@@@@ @@@@@@ ==== --          ? ?? ???? ????? ?????? ???? ??   ?
*   @ %% @@@@ @@@@@ @@@@@@ **** --    + ?   ? ?? ???? ????? ?????? ???? ??    ?
    @ %% @@@@ @@@@@ @@@@@@ **** --    +     ? ?? ???? ????? ?????? ???? ??    ?
    ## +++ ***** ====== ::::: --- #         ?? ??? ????? ?????? ????? ??? ?
     ## +++ **** ====== :::: --- #   +       ?? ??? ???? ?????? ???? ??? ?   ?
      -- ---- @@@@@ ------ :::: :             ?? ???? ????? ?????? ???? ?    ?
.       - ---- @@@@ ----- ::::          ?       ? ???? ???? ????? ????   ?
 .. +     === ::::: ------ **            ?? ?     ??? ????? ?????? ??
   +   + + +  == :: --- *                  ?   ? ? ?  ?? ?? ??? ?  ? ?     ?
              * *                             ?       ? ?
       **     **                               ??     ??           ?       ?  ?

             winner 0x7bff                  poorest 0x0000 (infinite error)
