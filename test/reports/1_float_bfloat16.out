Target    x^(-1/1), guessed as magic - bits(x) / 1
Float     bfloat16: 1 sign, 8 exponent and 7 mantissa bits, bias 127
Inputs    all 32,512 positive normals
Range     0x7e75 to 0x7f75, around the estimate 0x7ef5
Tried     257 constants: 257 fully scored, 0 dropped
Winner    0x7e75, worst error infinite at x = 8.174752174077233e+37
Poorest   0x7e75, worst error infinite at x = 8.174752174077233e+37
Note      the winner is at the range's edge, so a larger --radius may do better
Note      the winner is 100% or more off for some input, so don't use it

       ***         |    .       .              ***         |    .       .
     *   *         |      .                  *   *         |      .
              == ++ +++ :                             == ++ +++ :
          === +++++ ++++++ ::                     === +++++ ++++++ ::
  **    - %%%% @@@@ ===== ----            **    - %%%% @@@@ ===== ----
   *  -- %%%% @@@@@ ====== ---- .          *  -- %%%% @@@@@ ====== ---- .
     -- *** @@@@ ====== :::: --- :           -- *** @@@@ ====== :::: --- :
 .  -- *** @@@@@ ====== ::::: --- :      .  -- *** @@@@@ ====== ::::: --- :
    : == **** ***** ------ .... ..          : == **** ***** ------ .... ..
    : == **** ***** ------ .... ..          : == **** ***** ------ .... ..
    - :: ---- ::::: ------ :::: ..          - :: ---- ::::: ------ :::: ..
    - :: ---- ::::: ------ :::: ..          - :: ---- ::::: ------ :::: ..
    :: ::: ::::: ...... ..... ... :         :: ::: ::::: ...... ..... ... :
     :: ::: :::: ...... .... ... :           :: ::: :::: ...... .... ... :
      .. .... ----- ...... .... .             .. .... ----- ...... .... .
        . .... ---- ..... ....                  . .... ---- ..... ....
          ... ..... ...... ::                     ... ..... ...... ::
              .. .. ... :                             .. .. ... :



    winner 0x7e75 (infinite error)          poorest 0x7e75 (infinite error)
