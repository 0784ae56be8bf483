# Magic Constant Prospector

This command finds the magic constant for a fast reciprocal root in a 16-bit float. It's for the curious programmer who knows the trick for a reciprocal square root, and wants it for any root.

Read as an integer, a float's bits are roughly its logarithm, so `magic - bits(x) / n` is a fair guess at x^(-1/n). The command searches the constants around a theoretical estimate for the one whose worst error is least. Then it draws two disco balls. One is lit with the winner, and the other with the poorest constant that it fully scored.

## Running it
Build the program, and run it with no arguments to search for a reciprocal square root:

    stet build
    tmp/main

It prints this report:

```text
Target    x^(-1/2), guessed as magic - bits(x) / 2
Float     1 sign, 4 exponent and 11 mantissa bits, bias 8
Inputs    all 28,672 positive normals
Range     0x577c to 0x677c, around the estimate 0x5f7c
Tried     4,097 constants: 4 fully scored, 4,093 dropped
Winner    0x5f76, worst error 3.4306% at x = 0.010066986083984375
Poorest   0x577c, worst error 51.6382% at x = 0.014617919921875

       ***         |    +       +              +++         |
     *   *         |      +        + +       +   +         |
              %% %% @@@ +                             == == +++ -
          %%% %%%%% @@@@@@ ++                     === ===== ++++++ --
  **    * @@@@ @@@@ ##### ****            ++    - **** #### ===== ----
   *  ** @@@@ @@@@@ ###### **** :          +  -- **** ##### ====== ---- .
     ++ @@@ @@@@ ****** ==== +++ +           -- +++ #### ------ :::: --- -
 *  ++ @@@ @@@@@ ****** ===== +++ +      .  -- +++ ##### ------ ::::: --- -
    = ** @@@@ @@@@@ ****** :::: ::          : -- ++++ +++++ ------ .... ..
    = ** @@@@ @@@@@ ****** :::: ::          : -- ++++ +++++ ------ .... ..
.   * == ++++ ===== ****** ==== ::          - :: ---- ::::: ------ :::: ..
    * == ++++ ===== ****** ==== ::          - :: ---- ::::: ------ :::: ..
    == --- ----- :::::: ::::: ::: +         :: ::: ::::: ...... ..... ... -
     == --- ---- :::::: :::: ::: +           :: ::: :::: ...... .... ... -
      :: :::: ***** :::::: :::: .             .. .... ----- ...... .... .
        : :::: **** ::::: ::::                  . .... ---- ..... ....
          --- ::::: ------ ==                     ::: ..... :::::: ::
              -- :: --- =                             :: .. ::: :
              + +
       ++     ++

             winner 0x5f76                          poorest 0x577c
```

The winner is 0x5f76, so `0x5f76 - bits(x) / 2` is never more than about 3.43% off, for any positive normal x. An error is the distance from the accurate root, divided by that root. Each score names the input that has the worst error, or the lowest one if several do. A constant is dropped, and not fully scored, as soon as it's known to be worse than the best so far.

You can change the search with these arguments, as in `tmp/main 3 --float half --refine`:

| Argument | What it does |
|-|-|
| `ROOT` | It chooses n, which is a whole number from 1 to 2^63 - 1. The default is 2. |
| `--float NAME` | It chooses the float, which is `invented`, `half` or `bfloat16`. The default is `invented`. |
| `--radius N` | It tries the constants within N of the estimate. The default is one doubling of the float, and 65535 tries every constant. |
| `--refine` | It follows each guess with one step of Newton's method. |
| `--mine HEX` | It also scores a constant of your own. |

## The floats
The inputs, the estimate, the default radius and the balls' light all follow the float that you choose.

| `--float` | Exponent bits | Mantissa bits | Bias | Positive normals | Default radius | Winner for a root of 2 |
|-|-|-|-|-|-|-|
| `invented` (the default) | 4 | 11 | 8 | 28,672, from 1/128 to just under 128 | 2048 | 0x5f76, at 3.4306% |
| `half` (IEEE 754 binary16) | 5 | 10 | 15 | 30,720, from 2^-14 to 65,504 | 1024 | 0x59bb, at 3.4502% |
| `bfloat16` (the top 16 bits of a binary32) | 8 | 7 | 127 | 32,512, from 2^-126 to just under 2^128 | 128 | 0x5f37, at 3.5797% |

Without `--refine`, the winner has just the reported worst error in your own half or bfloat16 code, given unsigned 16-bit arithmetic and subnormals that aren't flushed to zero.

**With `--refine`, your errors may differ.** The Newton step here is worked out in 64 bits, as the `Target` line says, and rounded once. A step that's done wholly in 16 bits rounds after each operation, and may overflow or underflow on the way, so it will have other errors.

## Scoring your own constant
`--mine` takes any 16-bit constant, as `0x` and one to four hex digits, and scores it in full for the same root, float and step as the others. The summary of `tmp/main --float half --mine 0x5a00` ends with:

```text
Range     0x55be to 0x5dbe, around the estimate 0x59be
Tried     2,049 constants: 6 fully scored, 2,043 dropped
Winner    0x59bb, worst error 3.4502% at x = 0.00015723705291748047
Yours     0x5a00, worst error 8.9061% at x = 0.0001627206802368164
Poorest   0x55be, worst error 51.6382% at x = 0.00022840499877929688
```

Yours is counted once, as fully scored, and if it's outside the range, it's one more constant tried. It doesn't move the range or change the winner, so one from outside the range may have less error than the winner. If it's the worst that was fully scored, it's also the poorest, and lights the right ball.

## The notes in a report
Up to three notes can follow the `Poorest` line, in the order below. A note doesn't change the rest of the report, or the exit code, which is 0 for every report.

### The winner is at the range's edge
When the winner is the range's lowest or highest constant, as in `tmp/main 3 --radius 5`, the report says:

```text
Note      the winner is at the range's edge, so a larger --radius may do better
```

**A report without that note still promises only the best constant in its range,** however small the radius is. `tmp/main 1 --refine --radius 10` has no note, and names 0x7f59 at 0.6590%, but the default radius finds 0x7f6d at 0.5334%.

### The Newton step does harm
For a large root, the step can make the winner worse. `--refine` always takes the step, but it also searches the same range without it, and says so if that winner has less error. `tmp/main 200 --float bfloat16 --refine` names 0x3fc7 at 4.8731%, and adds:

```text
Note      without --refine, 0x3fcb does better, at 3.3233%
```

At the default radius, that first happens for a root of 77 in bfloat16, 382 in half and 3,801 in the invented float.

### The winner is useless
When even the winner is 100% or more off, or has an infinite error, the summary ends with:

```text
Note      the winner is 100% or more off for some input, so don't use it
```

**A root of 1 always gets that note in half and bfloat16.** Their largest normals have reciprocals that are too small to be normal. A constant that suits the other inputs is less than those inputs' bits, so the subtraction wraps to NaN. In half, a good constant is near 0x77a8, but the inputs go up to 0x7bff. A constant of 0x7bff or more avoids the wrap, but it's over a doubling too large, so most of its guesses are more than twice the reciprocal. The best of them is 124.8535% off. The invented float's bias of 8 avoids this.

Other searches can get the note too, such as `tmp/main 300 --float bfloat16 --refine --radius 0`, whose Newton step overshoots.

## How it works
- **The floats** (src/float16.stet) are rows of one table, and the same code serves all three. Each has a sign, and its subnormals, infinities and NaNs are as in IEEE 754.
- **The trick** (src/trick.stet) subtracts in 16 bits. With `--refine`, a Newton step follows. That's `y + y * (1 - x * y^n) / n`, worked out in 64-bit floats and then rounded to the chosen float. The accurate root is a 64-bit `pow`.
- **The search** (src/search.stet) goes through the range from coarse to fine, and drops a constant as soon as one input's error exceeds the best so far. It first tries the inputs that dropped earlier ones. An input that drops a constant for too small or too large a guess also drops every constant beyond it (src/survivors.stet), so only a few dozen are tried one by one. That needs a best error under 100%, and until there's one, each constant is tried by itself. Your own constant is scored afterward, unless the search has already scored it in full.
- **A full score** (src/scorer.stet) covers every positive normal without visiting each. It cuts them into pieces whose ends bound their errors (src/bounds.stet), and bisects only those that might hold the worst. The bounds use a quick root (src/scales.stet), but an error that's reported, or that drops a constant, is always measured against the accurate one.
- **The balls** (src/ball.stet) are lit by a lamp whose light falls off as the reciprocal nth root of the squared distance, worked out by the trick. A constant that's too small dims the tiles, and the spots that they throw on the wall. A tile whose light is infinite, NaN or negative is drawn as `?`, and so are its spots. Any other light has a shade, however bright it is. The tiles only ask for roots of numbers near 1, so a ball can look sound though its constant gives NaN or infinity elsewhere. Whenever its worst error is infinite, its caption says so, as in `poorest 0x7750 (infinite error)`. The balls' geometry is worked out at build time.
- **The command** (src/main.stet) reads its options by src/options.stet, and searches. Then it prints the summary by src/report.stet, and the balls and their captions by src/picture.stet.

## Speed
In the invented float, a survey of roots 1 to 100, with and without `--refine`, at the default radius and over all 65,536 constants, is 400 runs. They take about 0.1 s in all, and over half of that is starting the processes. A run needs about 340 KB. The slowest that we've timed, under 10 ms, has a root above 2^46, where no bound can tell the inputs apart and each is measured. With `--refine`, a run makes two searches, one with the step and one without.

Half takes about as long. bfloat16 has 254 exponents to cut its inputs at, and takes a few times longer. Its slowest that we've timed is `1 --float bfloat16 --refine`, at about 0.3 s.

## What's proved
The program makes two main promises:

- **Every error that it reports is the true maximum** over all positive normals, and the input that it names is the lowest with that error.
- **The winner is the one that trying every constant in the range in full would pick,** and the lowest if several tie. The same goes for the winner in the note about `--refine`.

Both are proved of the search, for every float, root and range, with or without `--refine` and `--mine`. **But the proofs rest on three premises, which are only tested.** So are the way that an error is measured and the printing of the report, as the next section says.

### The three premises
The premises are facts about 64-bit arithmetic. They're needed because the prover can't follow `pow`, `exp2` or `powi`.

1. The quick root that the bounds use is within its tolerance of the accurate root, and both are between 10^-39 and 10^39. In the code, this is `Scales.fit`.
2. The ends of a piece of the inputs, or of a part of one, bound the errors in it. This is `Curve.runs_are_bounded`.
3. If a guess is too small or too large, then after the Newton step, one that's further out is no better, or is at least 100% off. For an odd root, a negative guess is always that far off. This is `step_keeps_sides`.

The true maximum needs premises 1 and 2, or none for a root above 2^46. The right winner needs 1 and 2, and with `--refine` it also needs 3.

test/scales.stet tests the first premise on every input, for every small root and a sample of the larger ones. test/audit.stet tests **the other two for only about 20 roots in each float.** For the second, it tests the least bound that any part of a piece could have, and takes for granted that a wider part's is no lower.

Two more rules are proved from the same premises:

- A winner with a finite error gives no NaN or infinity for any positive normal.
- Your constant can't beat the winner from inside the range.

### What's proved without the premises
- The search ends, and doesn't panic unless it runs out of stack.
- The range has just the 16-bit constants that are within the radius of its center.
- No error is overstated. The input that's named is a positive normal, and has at least that much.
- The winner is in the range, and was fully scored. No fully scored constant has a smaller reported error, except perhaps yours.
- The poorest was fully scored, and no fully scored constant has a greater reported error. It's the range's lowest constant, or else yours.
- Your constant is always fully scored. All the others that are fully scored are in the range.
- Each constant that's in the range or is yours is counted once as tried. Each that was fully scored is counted once as that, and there are never more of those than were tried.
- Each of the three notes is there exactly when its condition above holds of the winners that were found. They come in that order, and nothing else follows the `Poorest` line in the summary.
- The winner without `--refine` comes from a search of the same range, root and float, with no Newton step. A run without `--refine` searches only once.
- The summary and the balls come from the same search. The winner lights the left ball and the poorest lights the right, and the balls differ in nothing else.
- A ball's caption ends with `(infinite error)` exactly when the reported error of its constant is infinite.
- A tile and its spots are `?` exactly when that tile's light is infinite, NaN or negative.

## What's only tested
Besides the premises, the proofs leave these things to the tests:

- **Measuring an error is only tested.** The proofs take an error as the program measures it, in 64-bit floats, before it's rounded for printing. They don't show that the floats, the trick, the estimate, the Newton step, the accurate root or the formula for an error are right, or that half and bfloat16 are the real floats. Where two inputs' errors are within about 10^-15, rounding decides which is named. NOTES.md has the cases where that shows.
- **Reading the command line and printing the report are only tested.** It isn't proved that the root, float, radius and constant that you typed are the ones used, or that the summary shows the numbers that were found. Nor is the wording of the notes, or of the rest of the captions.
- The balls' geometry is only tested, along with where each tile and caption is drawn, and which shade a proper light gets.
- Tests check that `--mine` changes nothing about which other constants are dropped, or which notes are printed.
- Tests check that the widest search takes seconds at most in each float. In the invented float, they also check that most constants are dropped, and that the winner is never 100% off.

## Running the checks
    stet prove --thorough
    stet test --thorough --scripts

The first command checks the proofs, whose lemmas are in src/lemmas. The second runs these tests:

- The tests in src compare scores, winners and whole reports with src/plain.tests, a slow model that takes no bounds. They also compare some reports with those saved in test/reports.
- test/oracle.py checks reports against a search of its own, which uses 30-digit roots and drops nothing.
- test/survey.sh checks many reports against saved checksums, and test/run.sh checks the exit codes and the speed.
- test/scales.stet and test/audit.stet test the premises, and the audit compares scores with a scan of every input. Here the audit only tries a sample of the constants and inputs, except for the default trick, which test/audit_default.stet audits in full.

A full audit tries all 65,536 constants on every input, and checks the winner at every radius. slow/audit.sh runs one for 20 roots in each float, and tests the first premise for more roots. It takes two hours or more. To audit another root, run `stet build test/audit.stet -o tmp/audit`, and then a command such as `tmp/audit half 13`.
