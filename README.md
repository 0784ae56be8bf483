# Magic Constant Prospector

Read as an integer, a float's bits are roughly its logarithm, so `magic - bits(x) / n` is a fair guess at x^(-1/n). This command finds the `magic` with the least worst-case relative error, for any whole n from 1 up. Then it lights two disco balls, one with the winner and one with the poorest constant that it fully scored.

    stet build
    tmp/main                   # reciprocal square root
    tmp/main 3 --refine        # reciprocal cube root, with one Newton step after the guess
    tmp/main 5 --radius 65535  # try every 16-bit constant, not just those within 2048 of the estimate

The first of those prints:

```text
Target    x^(-1/2), guessed as magic - bits(x) / 2
Float     1 sign, 4 exponent and 11 mantissa bits, bias 8
Inputs    all 28,672 positive normals
Range     0x577c to 0x677c, around the estimate 0x5f7c
Tried     4,097 constants: 4 fully scored, 4,093 dropped
Winner    0x5f76, worst error 3.4306% at x = 0.010066986083984375
Poorest   0x577c, worst error 51.6382% at x = 0.014617919921875

       ***         |    +       +              +++         |
     *   *         |      +        + +       +   +         |
              %% %% @@@ +                             == == +++ -
          %%% %%%%% @@@@@@ ++                     === ===== ++++++ --
  **    * @@@@ @@@@ ##### ****            ++    - **** #### ===== ----
   *  ** @@@@ @@@@@ ###### **** :          +  -- **** ##### ====== ---- .
     ++ @@@ @@@@ ****** ==== +++ +           -- +++ #### ------ :::: --- -
 *  ++ @@@ @@@@@ ****** ===== +++ +      .  -- +++ ##### ------ ::::: --- -
    = ** @@@@ @@@@@ ****** :::: ::          : -- ++++ +++++ ------ .... ..
    = ** @@@@ @@@@@ ****** :::: ::          : -- ++++ +++++ ------ .... ..
.   * == ++++ ===== ****** ==== ::          - :: ---- ::::: ------ :::: ..
    * == ++++ ===== ****** ==== ::          - :: ---- ::::: ------ :::: ..
    == --- ----- :::::: ::::: ::: +         :: ::: ::::: ...... ..... ... -
     == --- ---- :::::: :::: ::: +           :: ::: :::: ...... .... ... -
      :: :::: ***** :::::: :::: .             .. .... ----- ...... .... .
        : :::: **** ::::: ::::                  . .... ---- ..... ....
          --- ::::: ------ ==                     ::: ..... :::::: ::
              -- :: --- =                             :: .. ::: :
              + +
       ++     ++

             winner 0x5f76                          poorest 0x577c
```

## How it works
- **The float** (src/float16.stet) has a sign, 4 exponent bits with a bias of 8, and 11 mantissa bits. Its 28,672 positive normals run from 1/128 to just under 128. Subnormals, infinity and NaN are as in IEEE 754.
- **The trick** (src/trick.stet) subtracts in 16 bits. With `--refine`, a Newton step follows, and is rounded once to the invented float. The accurate root is a 64-bit `pow`.
- **The search** (src/search.stet and src/scorer.stet) goes through the range from coarse to fine, and drops a constant as soon as one input's error exceeds the best so far. It first tries the input that dropped the last one. The slowest search that we've timed, of all 65,536 constants, took about a tenth of a second.
- **The balls** (src/ball.stet) are lit by a lamp whose light falls off as the reciprocal nth root of the squared distance, worked out by the trick. A constant that's too small dims the tiles, and the spots that they throw on the wall.

## What's proved
For every root and every range, with or without `--refine`:
- The errors that the search returns for the winner and the poorest are true maximums. The input that it names has that error, and no positive normal has more.
- The winner is in the range, no constant in the range has a smaller worst error, and no lower one has the same.
- The poorest is on the search's list of fully scored constants, and none on that list is poorer.
- If the winner's error is finite, it gives no NaN or infinity for any positive normal.
- A range has just the 16-bit constants that are within the radius of its center.

These take the float, the trick, the accurate root and the formula for an error as the code defines them, and suppose that the trick returns.

## What's only tested
- The float: every bit pattern, and the rounding between every pair of positive neighbors.
- The accurate root, which agrees with bisection to 14 digits on every positive normal, for six roots.
- The trick, the estimate, the Newton step and the formula for an error.
- That most constants are dropped, and the count of those that are fully scored.
- The options, the printed report and the balls. test/oracle.py checks six reports against a search of its own, which uses 30-digit roots and drops nothing.
- The speed, by test/run.sh.
