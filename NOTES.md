# Notes

## Open questions
- SPEC.md doesn't say what kind of error is meant. It's taken to be relative: the distance from the accurate root, divided by that root.
- SPEC.md doesn't say who wins a tie. The lowest constant does.

## Rules that must always hold
1. A worst-case error that I'm shown is the true maximum: some positive normal input has that error, and none has more.
2. Errors are measured against an accurate root, which owes nothing to the trick.
3. The winner is the constant that I'd get by trying every constant in the range on every input.
4. A constant that gives NaN or infinity for some input never looks good.
5. The two balls are lit by the winner and by the poorest constant that was fully scored, and differ in nothing else.
6. Thousands of constants take seconds at most, whichever root I ask for.
