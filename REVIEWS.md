# Reviews

## 2027-01-07, at afe7112
**No bug found.**

### What I tried
- About 551,000 summaries against a search written in C that takes no bounds: every root up to 30,000 and 145 larger ones up to 2^63 - 1, in each float, with and without `--refine`, at the default, the widest and a random radius, and with random `--mine` constants of either sign. Every range, winner, poorest, count and note agreed. 87 runs differed only by rounding: an error past its 15th digit, an exact half printed upward, or which of two tied or nearly tied inputs is named.
- The full audit, which tests premises 2 and 3, on four roots that slow/audit.sh leaves out: 14 in the invented float, 342 in half, and 43 and 64 in bfloat16. All passed.
- The default radius against the widest, for roots up to 5,000 and a sample up to 40,000. It never missed a better constant without a note.
- 30,000 more runs with a random `--mine`. None failed, every input was printed as NOTES.md says, and the slowest took 0.2 s.
- The 24 given cases, README.md's reports, and about 50 odd command lines: empty, signed, overlong and non-UTF-8 values, repeated options, and `--mine=HEX`. With a full or closed standard output, it says so and fails.

### For the owner to decide
These are known gaps, and not bugs. README.md or NOTES.md names each, but the report itself gives no warning.
1. **With `--refine`, the winner may not be the best for a step done in 16 bits.** `--float bfloat16 --refine` names 0x5f38, at 0.5260%. With the usual `y * (1.5 - 0.5 * x * y * y)`, rounded to bfloat16 after each operation, that constant has 0.8555%, and 0x5f35 does better, at 0.7757%. In half, 0x59ba is shown at 0.2214% and has 0.2779%, and 0x59bc has 0.2530%. Should the `Target` line say that the step is worked out in 64 bits?
2. **`--refine` can make the winner worse, from much smaller roots in the real floats.** NOTES.md says from 3,801, which is for the invented float. It's from 382 in half, and from 77 in bfloat16. `200 --float bfloat16` has 3.3233%, and 4.8731% with `--refine`. Should there be a note?

## 2027-01-07, at b9bf125
**No bug found.** The review above compared summaries over many roots. This one looked at every constant, at finer arithmetic, at the premises and at the balls.

### What I tried
- All 65,536 values of `--mine`, for five roots in each float, with and without `--refine`: about 2 million runs, some 46,000 of them with a random radius. I compared them with a scan of every input in C, which has 113-bit roots and an 80-bit step, and reads half by `_Float16`. Every winner agreed. Scores differed only in the ways that NOTES.md gives: which of two tied inputs is named, and the rounding of the 64-bit step. For instance, `46 --refine --mine 0x3700` has 57.3918%, and 57.4012% with the finer step. With a 64-bit step in my scan, the errors all agreed.
- Whether that rounding ever changes the winner, or its printed error. It doesn't at the default radius, for any root up to 8,200 in the invented float, 4,100 in half or 520 in bfloat16.
- Premises 2 and 3, by the audit's sample, for every root from 13 to 1,000 and 200 random ones up to 2^46, in each float, with and without the step. All passed.
- About 123,000 of those runs' pictures, against a Python copy of the geometry with its own floats and trick. Every character of the balls agreed, and so did the captions.
- 1,500 random command lines, each also respelled as `--option=value` in another order, run with a 64 KB stack, and run in a `--dev` build. 60 also ran on Valgrind's processor, which has no AVX-512. The reports were the same, byte for byte.
- About 40 more odd command lines, such as `--`, abbreviations, and an option where a value should be. Each was read rightly or refused.
- A root of 1, where the least can be dropped, at about 150 radii in each float, with and without the step. The slowest took 0.3 s, on a busy machine.

### For the owner to decide
These are known gaps, and not bugs. The two above are still open.
1. **With `--refine` and a small radius, a much better constant can be missed with no note.** `1 --refine --radius 2` names 0x7f51 at 0.7321%, which isn't at the range's edge, and the default radius finds 0x7f6d at 0.5334%. README.md warns of this, but the report doesn't. Of roots up to 32 and radii up to 64 in each float, it happened in 19 of 12,288 searches, all with `--refine` and a radius of 28 or less, and that one was the worst. Should such a radius always get the note?
2. **A constant with an infinite error can light a ball that has no `?`.** The tiles only ask for roots of numbers near 1. The poorest of `1`, 0x7750, gives NaN for the largest inputs, and its ball is merely dim. The summary does say `infinite`, so I take NOTES.md's rule 4, that such a constant "never looks good", to be about its score. If it's meant for the picture too, should the caption give the error?
