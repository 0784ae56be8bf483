# Magic Constant Prospector

Read as an integer, a float's bits are roughly its logarithm, so `magic - bits(x) / n` is a fair guess at x^(-1/n). This command finds the `magic` with the least worst-case relative error, for any whole n from 1 to 2^63 - 1, in an invented 16-bit float, in half or in bfloat16. Then it lights two disco balls, one with the winner and one with the poorest constant that it fully scored.

    stet build
    tmp/main                   # reciprocal square root
    tmp/main 3 --refine        # reciprocal cube root, with one Newton step after the guess
    tmp/main 5 --radius 65535  # try every 16-bit constant, not just those within 2048 of the estimate
    tmp/main --float half      # reciprocal square root, for IEEE 754 binary16
    tmp/main --mine 0x5f80     # also score a constant of your own

The first of those prints:

```text
Target    x^(-1/2), guessed as magic - bits(x) / 2
Float     1 sign, 4 exponent and 11 mantissa bits, bias 8
Inputs    all 28,672 positive normals
Range     0x577c to 0x677c, around the estimate 0x5f7c
Tried     4,097 constants: 4 fully scored, 4,093 dropped
Winner    0x5f76, worst error 3.4306% at x = 0.010066986083984375
Poorest   0x577c, worst error 51.6382% at x = 0.014617919921875

       ***         |    +       +              +++         |
     *   *         |      +        + +       +   +         |
              %% %% @@@ +                             == == +++ -
          %%% %%%%% @@@@@@ ++                     === ===== ++++++ --
  **    * @@@@ @@@@ ##### ****            ++    - **** #### ===== ----
   *  ** @@@@ @@@@@ ###### **** :          +  -- **** ##### ====== ---- .
     ++ @@@ @@@@ ****** ==== +++ +           -- +++ #### ------ :::: --- -
 *  ++ @@@ @@@@@ ****** ===== +++ +      .  -- +++ ##### ------ ::::: --- -
    = ** @@@@ @@@@@ ****** :::: ::          : -- ++++ +++++ ------ .... ..
    = ** @@@@ @@@@@ ****** :::: ::          : -- ++++ +++++ ------ .... ..
.   * == ++++ ===== ****** ==== ::          - :: ---- ::::: ------ :::: ..
    * == ++++ ===== ****** ==== ::          - :: ---- ::::: ------ :::: ..
    == --- ----- :::::: ::::: ::: +         :: ::: ::::: ...... ..... ... -
     == --- ---- :::::: :::: ::: +           :: ::: :::: ...... .... ... -
      :: :::: ***** :::::: :::: .             .. .... ----- ...... .... .
        : :::: **** ::::: ::::                  . .... ---- ..... ....
          --- ::::: ------ ==                     ::: ..... :::::: ::
              -- :: --- =                             :: .. ::: :
              + +
       ++     ++

             winner 0x5f76                          poorest 0x577c
```

When the winner is the range's lowest or highest constant, as in `3 --radius 5`, this follows the `Poorest` line:

```text
Note      the winner is at the range's edge, so a larger --radius may do better
```

A report without that note still promises only the best constant in its range. `1 --refine --radius 10` has none, and names 0x7f59 at 0.6590%, but the default radius finds 0x7f6d at 0.5334%.

For a large root, the Newton step can do harm. So `--refine` also searches the same range without the step, and says so if that winner has less error. `200 --float bfloat16 --refine` names 0x3fc7 at 4.8731%, and adds:

```text
Note      without --refine, 0x3fcb does better, at 3.3233%
```

At the default radius, that first happens for a root of 77 in bfloat16, 382 in half and 3,801 in the invented float. The rest of the report is still the refined search's.

A note doesn't change the exit code, which is 0 for every report.

## Scoring your own constant
`--mine` takes any 16-bit constant, as `0x` and one to four hex digits, and scores it in full for the same root, float and step as the others. The summary of `tmp/main --float half --mine 0x5a00` ends with:

```text
Range     0x55be to 0x5dbe, around the estimate 0x59be
Tried     2,049 constants: 6 fully scored, 2,043 dropped
Winner    0x59bb, worst error 3.4502% at x = 0.00015723705291748047
Yours     0x5a00, worst error 8.9061% at x = 0.0001627206802368164
Poorest   0x55be, worst error 51.6382% at x = 0.00022840499877929688
```

Yours is counted once, as fully scored, and if it's outside the range, it's one more constant tried. It doesn't move the range or change the winner, so one from outside the range may have less error than the winner. If it's the worst that was fully scored, it's also the poorest, and lights the right ball.

## The floats
| `--float` | Exponent bits | Mantissa bits | Bias | Positive normals | Default radius | Winner for a root of 2 |
|-|-|-|-|-|-|-|
| `invented` (the default) | 4 | 11 | 8 | 28,672, from 1/128 to just under 128 | 2048 | 0x5f76, at 3.4306% |
| `half` (IEEE 754 binary16) | 5 | 10 | 15 | 30,720, from 2^-14 to 65,504 | 1024 | 0x59bb, at 3.4502% |
| `bfloat16` (the top 16 bits of a binary32) | 8 | 7 | 127 | 32,512, from 2^-126 to just under 2^128 | 128 | 0x5f37, at 3.5797% |

Without `--refine`, the winner has just the reported worst error in your own half or bfloat16 code, given unsigned 16-bit arithmetic and subnormals that aren't flushed to zero.

**With `--refine`, your errors may differ.** The Newton step here is worked out in 64 bits, as the `Target` line says, and rounded once. A step that's done wholly in 16 bits rounds after each operation, and may overflow or underflow on the way, so it will have other errors.

When even the winner is 100% or more off, or has an infinite error, the summary ends with:

```text
Note      the winner is 100% or more off for some input, so don't use it
```

**A root of 1 always gets that in half and bfloat16.** Their largest normals have reciprocals that are too small to be normal. A constant that suits the other inputs is less than those inputs' bits, so the subtraction wraps to NaN. In half, a good constant is near 0x77a8, but the inputs go up to 0x7bff. A constant of 0x7bff or more avoids the wrap, but it's over a doubling too large, so most of its guesses are more than twice the reciprocal. The best of them is 124.8535% off. The invented float's bias of 8 avoids this.

Other searches can get the note too, such as `300 --float bfloat16 --refine --radius 0`, whose Newton step overshoots.

## How it works
- **The floats** (src/float16.stet) are rows of one table, and the same code serves all three. Each has a sign, and its subnormals, infinities and NaNs are as in IEEE 754.
- **The trick** (src/trick.stet) subtracts in 16 bits. With `--refine`, a Newton step follows. That's `y + y * (1 - x * y^n) / n`, worked out in 64-bit floats and then rounded to the chosen float. The accurate root is a 64-bit `pow`.
- **The search** (src/search.stet) goes through the range from coarse to fine, and drops a constant as soon as one input's error exceeds the best so far. It first tries the inputs that dropped earlier ones. An input that drops a constant for too small or too large a guess also drops every constant beyond it (src/survivors.stet), so only a few dozen are tried one by one. That needs a best error under 100%, and until there's one, each constant is tried by itself. Your own constant is scored afterward, unless the search has already scored it in full.
- **A full score** (src/scorer.stet) covers every positive normal without visiting each. It cuts them into pieces whose ends bound their errors (src/bounds.stet), and bisects only those that might hold the worst. The bounds use a quick root (src/scales.stet), but an error that's reported, or that drops a constant, is always measured against the accurate one.
- **The balls** (src/ball.stet) are lit by a lamp whose light falls off as the reciprocal nth root of the squared distance, worked out by the trick. A constant that's too small dims the tiles, and the spots that they throw on the wall. A tile whose light is infinite, NaN or negative is drawn as `?`, and so are its spots. Any other light has a shade, however bright it is. The tiles only ask for roots of numbers near 1, so a ball can look sound though its constant gives NaN or infinity elsewhere. Whenever its worst error is infinite, its caption says so, as in `poorest 0x7750 (infinite error)`. The balls' geometry is worked out at build time.

## Speed
In the invented float, a survey of roots 1 to 100, with and without `--refine`, at the default radius and over all 65,536 constants, is 400 runs. They take about 0.1 s in all, and over half of that is starting the processes. A run needs about 340 KB. The slowest that we've timed, under 10 ms, has a root above 2^46, where no bound can tell the inputs apart and each is measured. With `--refine`, a run makes two searches, one with the step and one without.

Half takes about as long. bfloat16 has 254 exponents to cut its inputs at, and takes a few times longer. Its slowest that we've timed is `1 --float bfloat16 --refine`, at about 0.3 s.

## What's proved
The proofs are the same for all three floats, and cover every root and range, with or without `--refine` and `--mine`.

They share these limits:
- **Reading the command line and printing the report are only tested.** So it isn't proved that the root, float, radius and constant that you typed are the ones used, or that the summary shows the numbers that were found.
- **An error is as the program measures it,** in 64-bit floats, before it's rounded for printing. That its floats, trick and accurate root are right is only tested. Where two inputs' errors are within about 10^-15, rounding decides which is named. NOTES.md has the cases where that shows.

### Proved outright
- The search ends, and doesn't panic unless it runs out of stack.
- The range has just the 16-bit constants that are within the radius of its center.
- No error is overstated: the input that's named is a positive normal, and has at least that much.
- The winner is in the range, and was fully scored. No fully scored constant has a smaller reported error, except perhaps yours.
- The poorest was fully scored, and no fully scored constant has a greater reported error.
- Your constant is always fully scored. All the others that are fully scored are in the range.
- Each constant that's in the range or is yours is counted once as tried. Each that was fully scored is counted once as that, and there are never more of those than were tried.
- The summary ends by saying not to use the winner exactly when its error is 100% or more, or infinite. Apart from that line, it ends with the note that names the winner without `--refine`, and its error, exactly when that error is less than the winner's. Apart from those two, it ends with the note about the edge exactly when the winner is the range's lowest or highest constant.
- The winner without `--refine` comes from a search of the same range, root and float, with no Newton step. A run without `--refine` searches only once.
- The summary and the balls come from the same search. The winner lights the left ball and the poorest lights the right, and the balls differ in nothing else.
- The caption under a ball ends with `(infinite error)` exactly when the reported error of that ball's constant is infinite. The rest of the caption, and its centering, are only tested.
- A tile and its spots are `?` exactly when that tile's light is infinite, NaN or negative. Where each tile is drawn is only tested.

### Proved from three premises
The two main promises, the true maximum and the right winner, rest on three premises about 64-bit arithmetic, because the prover can't follow `pow`, `exp2` or `powi`. **The premises are only tested, and the second and third for only about 20 roots in each float.** For any float and root where they hold:
- **A fully scored constant's error is its true maximum** over all positive normals, and the named input is the lowest that has it. That goes for the winner, the poorest and yours, and for the error in the note about `--refine`. This needs premises 1 and 2, or none for a root above 2^46.
- **The winner is the one that trying every constant in full would pick,** and the lowest if several tie. So your constant can't beat it from inside the range. The same goes for the winner in the note about `--refine`. This needs premises 1 and 2, and with `--refine` also 3.
- A winner with a finite error gives no NaN or infinity for any positive normal, and a caption says `(infinite error)` exactly when its constant's true maximum is infinite. These need the same premises as the true maximum.

The proofs cover the search's order, the bisections, where the pieces are cut, the bounds between two inputs that share a guess, and the dropping of many constants at once. The lemmas are in src/lemmas.

| Premise | Where it's tested, in each of the three floats |
|-|-|
| 1. `Scales.fit`: accurate and quick roots are between 10^-39 and 10^39, and the quick root is within its tolerance. | test/scales.stet tries every input, for every root up to 30,720 in the invented float, 31,744 in half and 32,640 in bfloat16, and for larger ones about 1% apart. For half and bfloat16, the gate goes 1% apart from 1,024, and slow/audit.sh tries the rest. |
| 2. `Curve.runs_are_bounded`: the ends of a piece, or of a part of one, bound the errors in it. | The audit (see below), on every input of each constant that it tries. It tests the least bound that any part could have, and takes for granted that a wider part's is no lower. |
| 3. `step_keeps_sides`: after the Newton step, a guess that's beyond too small or too large a one is no better, or is at least 100% off. For an odd root, a negative guess is always that far off. | The audit, on every pair of guesses for each input that it tries. |

## What's only tested
- **The audit,** test/audit.stet, also compares scores with a scan of every input. In full, it tries all 65,536 constants on all inputs, and checks the search's winner at every radius. The gate runs it in full for the default trick, by test/audit_default.stet. In each float, the gate also runs it on one in 251 constants and inputs, and 32 more constants near the estimate, for 21 roots (19 in bfloat16), with and without the step. slow/audit.sh runs it in full for 20 roots in each float, including 1 to 12. To audit another root, run `stet build test/audit.stet -o tmp/audit` and then `tmp/audit FLOAT ROOT`.
- Scores, winners and the list of fully scored constants are compared with src/plain.tests, which takes no bounds, for chosen and generated roots and constants in each float.
- **What an error means.** The claims measure it with the program's own float, trick, accurate root and formula, so that these are right is only tested, in each float:
  - The float: every bit pattern, and the rounding between every pair of neighbors. So that half and bfloat16 are the real floats is only tested.
  - The accurate root, which agrees with bisection to 14 digits on every positive normal for six roots, and on generated roots and inputs.
  - The trick, the estimate, the Newton step and the formula for an error.
- That `--mine` changes nothing about which other constants are dropped or which notes are printed, that the constant on the command line is the one that's scored, and that the `Yours` line prints its score.
- That most constants are dropped, and that the winner is never 100% off, both in the invented float.
- The balls' geometry, which shade a proper light gets, the rest of their captions, the options, the rest of the summary's text, and the printing of it all. Generated runs are compared in full with what the plain search would print, and a few with the whole reports in test/reports. test/oracle.py checks eight reports for the invented float, seven for half and eight for bfloat16, at least two of each with `--mine`, against a search of its own, which uses 30-digit roots, reads the real floats' bits by Python's `struct`, and drops nothing. test/survey.sh checks that the survey, and 238 odd runs, all in the invented float, match saved checksums, whose scores and winners date from before the search was tuned.
- That the widest search takes seconds at most in each float, by test/run.sh.
