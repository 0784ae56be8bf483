#!/bin/sh
# Tests the exit codes and the speed of the built program, $PROGRAM.
set -e

"$PROGRAM" --help > out
grep -q usage out

code=0
"$PROGRAM" 0 > out 2> err || code=$?
test "$code" = 2
test ! -s out
grep -q 'ROOT: must be 1 or more' err

# The widest search takes seconds at most, for the smallest roots and the largest.
largest=9223372036854775807
for float in invented half bfloat16; do
  for root in 1 2 3 1000 $largest; do
    for refine in "" --refine; do
      timeout 5 "$PROGRAM" $root --float $float --radius $largest $refine > out
      grep -q '^Tried     65,536 constants' out
      timeout 5 "$PROGRAM" $root --float $float --radius $largest $refine --mine 0xffff > out
      grep -q '^Tried     65,536 constants' out
      grep -q '^Yours     0xffff' out
    done
  done
done

# So does the widest in which every constant wraps to NaN, so that they tie and none is dropped.
timeout 5 "$PROGRAM" 1 --float half --radius 1110 --refine > out
grep -q '^Tried     2,221 constants: 2,221 fully scored' out
