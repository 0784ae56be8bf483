# Notes

## Open questions
None.

## Rules that must always hold
1. A worst-case error that I'm shown is the true maximum: some positive normal of the chosen float has that error, and none has more.
2. Errors are measured against an accurate root, which owes nothing to the trick.
3. The winner is the constant that I'd get by trying every constant in the range on every input.
4. A constant that gives NaN or infinity for some input never looks good, in its score or in the picture. A ball's caption says `(infinite error)` exactly when its constant has one, whether or not the ball has a `?`. A finite error adds nothing, however large.
5. The two balls are lit by the winner and by the poorest constant that was fully scored, and differ in nothing else.
6. Thousands of constants take seconds at most, whichever root and float I ask for.
7. No tile or spot whose light is infinite, NaN or negative is drawn as if it were properly lit.
8. The note about the range's edge is there exactly when the winner is at an end of the printed range.
9. Half's and bfloat16's bits and rounding are exactly the real floats'. So without `--refine`, the winner has in my own code just the worst error that I was shown.
10. The note that says not to use the winner is there exactly when its unrounded error is 100% or more, or infinite.
11. The constant that I give with `--mine` is always fully scored, so rule 1 holds for the `Yours` line. It doesn't move the range, and plays no part in dropping the others.
12. No constant is counted twice, and the fully scored and the dropped add up to those tried.
13. My constant can be the poorest, and then it lights the right ball. If it ties with the range's poorest, the lower of the two is the poorest.
14. A small radius gets no note of its own. A report promises only the best constant in its range, as `1 --refine --radius 2` does.
15. The note that says `without --refine` is there exactly when the same command without `--refine` would name a winner whose unrounded error is strictly less. It gives that winner and its true worst error. Two infinite errors are equal, and `--mine` plays no part.

## Other rules
- `--float` takes `invented`, which is the default, `half` or `bfloat16`. The inputs, the estimate, the default radius, the Newton step's rounding and the balls' light all follow it. The examples below are for the invented float, unless they name another.
- The default radius is one doubling of the float: 2048, 1024 or 128. A radius that's given is used as given.
- Every positive normal is an input, even one whose root is too small to be normal.
- With `--refine`, in every float, the `Target` line ends with `then one Newton step in 64 bits`.
- The Newton step, and each tile's distance, is rounded once from 64 bits to the float, with a tie going to even. It may become subnormal or infinite.
- An input is printed with the fewest digits that read back as it in 64 bits. Below 0.000001, and from 10^21 up, it has an exponent.
- Errors are relative: the distance from the accurate root, divided by that root.
- Of constants that tie, the lowest wins.
- Errors are printed as percentages, rounded to four places, so one under 0.00005% shows as 0.0000%. The winner's does from a root of about 9,705,000, though it isn't exact. The search compares errors unrounded. An error never has an exponent, however large it is.
- If several inputs share the worst error, the lowest is named. "Share" means equal in 64-bit floats.
- 64-bit arithmetic is the measure, for the accurate root, for the Newton step, and for which input is named as the worst. That brings these limits:
  - From a root of about 2 * 10^12, the winner's named input may not be the one that a finer measure would find worst. `44000000000000000` names 11.50390625, whose exact error is half that of 0.0078125. Both print as 0.0000%.
  - Of inputs whose exact errors are equal, the lowest may not be named. `3` names 57.609375, which ties with 0.014064788818359375.
  - In bfloat16, an answer under about 10^-16 of the root has an error of exactly 100%, so such inputs tie. The poorest of `2 --float bfloat16 --radius 8000` is named at the lowest of them.
  - The Newton step's arithmetic can turn a near tie into a tie before it's rounded, and the errors are those of that step. The poorest of `46 --refine` has 50.4436%, where an exact step would have 50.4449%.
- The note about the range's edge comes once, right after the `Poorest` line, also at a radius of 0, and whether or not a wider search would do better. The range doesn't grow, and the exit code stays 0.
- The note that says not to use the winner comes last before the blank line. The balls are still drawn, and the exit code stays 0. A winner just under 100% doesn't get it, even if that prints as 100.0000%.
- The search begins at the range's low end, with no best to keep up with, so that constant is the poorest that's fully scored, unless mine is worse.
- `--mine` takes `0x` and one to four hex digits. The digits may be in either case, but `0X` is refused. If it's given twice, the last counts, and the earlier value isn't checked, as with `--radius` and `--float`.
- The `Yours` line comes right after the `Winner` line, even if it names the same constant. If my constant is outside the range, it's one more constant tried, and it's never the winner, even if its error is less. It has no effect on any note.
- The range stops at 0x0000 and 0xffff, however large the radius. A root or a radius of 2^63 or more is refused.
- The subtraction wraps, so a constant far from the estimate can give a negative number, infinity or NaN. The last two count as an infinite error. The default range's poorest for a root of 1 is such a constant.
- Light of zero gets the darkest shade, even if its sign bit is set. It doesn't count as negative.
- For a root of 1, the largest inputs' guesses are subnormal, where bits are no longer like a logarithm. Their errors count like any others, so the best error is 7.18%, where the middle of the range alone would allow about 5%.
- With `--refine`, the step is always taken, even where it makes the winner's error worse, as it does at the default radius for many roots from 77 up in bfloat16, 382 in half and 3,801 in the invented float. The counts, the other lines and the balls are still those of the refined search, and the exit code stays 0.
- The note that says `without --refine` comes after the one about the edge, and before the one that says not to use the winner. It's there even if the error that it gives prints the same as the winner's, or is 100% or more.
- A bad command line exits with 2, and prints nothing on standard output.
