# Reviews

## 2027-01-07, at afe7112
**No bug found.**

### What I tried
- About 551,000 summaries against a search written in C that takes no bounds: every root up to 30,000 and 145 larger ones up to 2^63 - 1, in each float, with and without `--refine`, at the default, the widest and a random radius, and with random `--mine` constants of either sign. Every range, winner, poorest, count and note agreed. 87 runs differed only by rounding: an error past its 15th digit, an exact half printed upward, or which of two tied or nearly tied inputs is named.
- The full audit, which tests premises 2 and 3, on four roots that slow/audit.sh leaves out: 14 in the invented float, 342 in half, and 43 and 64 in bfloat16. All passed.
- The default radius against the widest, for roots up to 5,000 and a sample up to 40,000. It never missed a better constant without a note.
- 30,000 more runs with a random `--mine`. None failed, every input was printed as NOTES.md says, and the slowest took 0.2 s.
- The 24 given cases, README.md's reports, and about 50 odd command lines: empty, signed, overlong and non-UTF-8 values, repeated options, and `--mine=HEX`. With a full or closed standard output, it says so and fails.

### For the owner to decide
These are known gaps, and not bugs. README.md or NOTES.md names each, but the report itself gives no warning.
1. **With `--refine`, the winner may not be the best for a step done in 16 bits.** `--float bfloat16 --refine` names 0x5f38, at 0.5260%. With the usual `y * (1.5 - 0.5 * x * y * y)`, rounded to bfloat16 after each operation, that constant has 0.8555%, and 0x5f35 does better, at 0.7757%. In half, 0x59ba is shown at 0.2214% and has 0.2779%, and 0x59bc has 0.2530%. Should the `Target` line say that the step is worked out in 64 bits?
2. **`--refine` can make the winner worse, from much smaller roots in the real floats.** NOTES.md says from 3,801, which is for the invented float. It's from 382 in half, and from 77 in bfloat16. `200 --float bfloat16` has 3.3233%, and 4.8731% with `--refine`. Should there be a note?
