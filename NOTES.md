# Notes

## Open questions
None.

## Rules that must always hold
1. A worst-case error that I'm shown is the true maximum: some positive normal of the chosen float has that error, and none has more.
2. Errors are measured against an accurate root, which owes nothing to the trick.
3. The winner is the constant that I'd get by trying every constant in the range on every input. Of constants that tie, the lowest wins.
4. The poorest is the fully scored constant with the greatest error, and the lowest if several tie. That's the range's low end, where the search begins, unless by this rule it's mine.
5. The constant that I give with `--mine` is always fully scored. It doesn't move the range, and plays no part in dropping the others, in choosing the winner or in any note.
6. Each constant that's in the range or is mine is counted once as tried, and the fully scored and the dropped add up to those tried.
7. The two balls are lit by the winner and by the poorest, and differ in nothing else.
8. A constant that gives NaN or infinity for some input never looks good, in its score or in the picture. A ball's caption says `(infinite error)` exactly when its constant has one, whether or not the ball has a `?`.
9. No tile or spot whose light is infinite, NaN or negative is drawn as if it were properly lit.
10. The notes follow the `Poorest` line in this order, each at most once. They go by unrounded errors, however those print.
    - The note about the range's edge is there exactly when the winner is at an end of the printed range, also at a radius of 0, and whether or not a wider search would do better.
    - The note that says `without --refine` is there exactly when the same command without `--refine` would name a winner with strictly less error, even one of 100% or more. It gives that winner and its error. Two infinite errors are equal.
    - The note that says not to use the winner is there exactly when its error is 100% or more, or infinite.
11. Half's and bfloat16's bits and rounding are exactly the real floats'. So without `--refine`, the winner has in my own code just the worst error that I was shown.
12. Thousands of constants take seconds at most, whichever root and float I ask for.

## Other rules
The examples are for the invented float, unless they name another.

- A bad command line exits with 2, and prints nothing on standard output. A radius of 2^63 or more is refused.
- The digits of `--mine` may be in either case, but `0X` is refused.
- If `--mine`, `--radius` or `--float` is given twice, the last counts, and the earlier value isn't checked.
- The range stops at 0x0000 and 0xffff, however large the radius.
- The `Yours` line comes right after the `Winner` line, even if it names the same constant.
- Errors are printed as percentages, rounded to four places, and never with an exponent. So one under 0.00005% shows as 0.0000%, as the winner's does from a root of about 9,705,000, though it isn't exact.
- An input is printed with the fewest digits that read back as it in 64 bits. Below 0.000001, and from 10^21 up, it has an exponent.
- The subtraction wraps, so a constant far from the estimate can give a negative number, infinity or NaN. The last two count as an infinite error.
- Every positive normal is an input, even one whose root or guess is too small to be normal. For a root of 1, that makes the best error 7.18%, where the inputs in the middle would allow about 5%.
- The Newton step, and each tile's distance, is rounded once from 64 bits to the chosen float, with a tie going to even. It may become subnormal or infinite.
- Light of zero gets the darkest shade, even if its sign bit is set. It doesn't count as negative.
- 64-bit arithmetic is the measure, for the accurate root, for the Newton step, and for which input is named as the worst. That brings these limits:
  - From a root of about 2 * 10^12, the winner's named input may not be the one that a finer measure would find worst. `44000000000000000` names 11.50390625, whose exact error is half that of 0.0078125. Both print as 0.0000%.
  - Of inputs whose exact errors are equal, the lowest may not be named. `3` names 57.609375, which ties with 0.014064788818359375.
  - In bfloat16, an answer under about 10^-16 of the root has an error of exactly 100%, so such inputs tie. The poorest of `2 --float bfloat16 --radius 8000` is named at the lowest of them.
  - The Newton step's arithmetic can turn a near tie into a tie before it's rounded, and the errors are those of that step. The poorest of `46 --refine` has 50.4436%, where an exact step would have 50.4449%.
