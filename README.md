# Magic Constant Prospector

Read as an integer, a float's bits are roughly its logarithm, so `magic - bits(x) / n` is a fair guess at x^(-1/n). This command finds the `magic` with the least worst-case relative error, for any whole n from 1 up. Then it lights two disco balls, one with the winner and one with the poorest constant that it fully scored.

    stet build
    tmp/main                   # reciprocal square root
    tmp/main 3 --refine        # reciprocal cube root, with one Newton step after the guess
    tmp/main 5 --radius 65535  # try every 16-bit constant, not just those within 2048 of the estimate

The first of those prints:

```text
Target    x^(-1/2), guessed as magic - bits(x) / 2
Float     1 sign, 4 exponent and 11 mantissa bits, bias 8
Inputs    all 28,672 positive normals
Range     0x577c to 0x677c, around the estimate 0x5f7c
Tried     4,097 constants: 4 fully scored, 4,093 dropped
Winner    0x5f76, worst error 3.4306% at x = 0.010066986083984375
Poorest   0x577c, worst error 51.6382% at x = 0.014617919921875

       ***         |    +       +              +++         |
     *   *         |      +        + +       +   +         |
              %% %% @@@ +                             == == +++ -
          %%% %%%%% @@@@@@ ++                     === ===== ++++++ --
  **    * @@@@ @@@@ ##### ****            ++    - **** #### ===== ----
   *  ** @@@@ @@@@@ ###### **** :          +  -- **** ##### ====== ---- .
     ++ @@@ @@@@ ****** ==== +++ +           -- +++ #### ------ :::: --- -
 *  ++ @@@ @@@@@ ****** ===== +++ +      .  -- +++ ##### ------ ::::: --- -
    = ** @@@@ @@@@@ ****** :::: ::          : -- ++++ +++++ ------ .... ..
    = ** @@@@ @@@@@ ****** :::: ::          : -- ++++ +++++ ------ .... ..
.   * == ++++ ===== ****** ==== ::          - :: ---- ::::: ------ :::: ..
    * == ++++ ===== ****** ==== ::          - :: ---- ::::: ------ :::: ..
    == --- ----- :::::: ::::: ::: +         :: ::: ::::: ...... ..... ... -
     == --- ---- :::::: :::: ::: +           :: ::: :::: ...... .... ... -
      :: :::: ***** :::::: :::: .             .. .... ----- ...... .... .
        : :::: **** ::::: ::::                  . .... ---- ..... ....
          --- ::::: ------ ==                     ::: ..... :::::: ::
              -- :: --- =                             :: .. ::: :
              + +
       ++     ++

             winner 0x5f76                          poorest 0x577c
```

## How it works
- **The float** (src/float16.stet) has a sign, 4 exponent bits with a bias of 8, and 11 mantissa bits. Its 28,672 positive normals run from 1/128 to just under 128. Subnormals, infinity and NaN are as in IEEE 754.
- **The trick** (src/trick.stet) subtracts in 16 bits. With `--refine`, a Newton step follows, and is rounded once to the invented float. The accurate root is a 64-bit `pow`.
- **The search** (src/search.stet) goes through the range from coarse to fine, and drops a constant as soon as one input's error exceeds the best so far. It first tries the inputs that dropped earlier ones. An input that drops a constant for too small or too large a guess also drops every constant beyond it (src/survivors.stet), so only a few dozen are tried one by one.
- **A full score** (src/scorer.stet) covers every positive normal without visiting each. It cuts them into pieces whose ends bound their errors (src/bounds.stet), and bisects only those that might hold the worst. The bounds use a quick root (src/scales.stet), but an error that's reported, or that drops a constant, is always measured against the accurate one.
- **The balls** (src/ball.stet) are lit by a lamp whose light falls off as the reciprocal nth root of the squared distance, worked out by the trick. A constant that's too small dims the tiles, and the spots that they throw on the wall. Their geometry is worked out at build time.

## Speed
A survey of roots 1 to 100, with and without `--refine`, at the default radius and over all 65,536 constants, is 400 runs. They take about 0.1 s in all, and over half of that is starting the processes. A run needs about 340 KB. The slowest that we've timed, about 3 ms, has a root above 2^46, where no bound can tell the inputs apart and each is measured.

## What's proved
For every root and every range, with or without `--refine`, if the search returns:
- The winner is in the range.
- The poorest is on the search's list of fully scored constants, and none on that list has a larger reported error.
- A range has just the 16-bit constants that are within the radius of its center.

## What's only tested
- **That a reported error is the true maximum, and that the winner is the one that a full trial would pick.** So is the rule that a winner with a finite error gives no NaN or infinity. These are the `tested` claims in src/scorer.stet and src/search.stet. Those claims try only a few inputs on each call, so the tests also compare scores, winners and the list of fully scored constants with src/plain.tests, which takes no bounds, for chosen and generated roots and constants.
- The bounds, the quick root's tolerance, and the dropping of many constants at once.
- The float: every bit pattern, and the rounding between every pair of positive neighbors.
- The accurate root, which agrees with bisection to 14 digits on every positive normal, for six roots.
- The trick, the estimate, the Newton step and the formula for an error.
- That most constants are dropped, and the count of those that are fully scored.
- The options, the printed report and the balls. test/oracle.py checks six reports against a search of its own, which uses 30-digit roots and drops nothing. test/survey.sh checks that the survey, and 238 odd runs, print what they did before the search was tuned.
- That the widest search takes seconds at most, by test/run.sh.
