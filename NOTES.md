# Notes

## Open questions
- SPEC.md doesn't say what kind of error is meant. It's taken to be relative: the distance from the accurate root, divided by that root.
- SPEC.md doesn't say who wins a tie. The lowest constant does.

## Rules that must always hold
1. A worst-case error that I'm shown is the true maximum: some positive normal input has that error, and none has more.
2. Errors are measured against an accurate root, which owes nothing to the trick.
3. The winner is the constant that I'd get by trying every constant in the range on every input.
4. A constant that gives NaN or infinity for some input never looks good.
5. The two balls are lit by the winner and by the poorest constant that was fully scored, and differ in nothing else.
6. Thousands of constants take seconds at most, whichever root I ask for.

## Other rules
- Errors are printed as percentages, rounded to four places, so one under 0.00005% shows as 0.0000%. The search compares them unrounded.
- If several inputs share the worst error, the lowest is named. "Share" means equal in 64-bit floats.
- The search begins at the range's low end, with no best to keep up with, so that constant is always the poorest that's fully scored.
- The range stops at 0x0000 and 0xffff, however large the radius.
- The subtraction wraps, so a constant far from the estimate can give a negative number, infinity or NaN. The last two count as an infinite error. The default range's poorest for a root of 1 is such a constant.
- Light that's negative or NaN is drawn as `?`.
- For a root of 1, the largest inputs' guesses are subnormal, where bits are no longer like a logarithm. Their errors count like any others, so the best error is 7.18%, where the middle of the range alone would allow about 5%.
- With `--refine`, the step is always taken, even for roots so large (such as 100,000) that it makes the guess worse.
- A bad command line exits with 2, and prints nothing on standard output.
