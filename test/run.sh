#!/bin/sh
# Tests the exit codes and the speed of the built program, $PROGRAM.
set -e

"$PROGRAM" --help > out
grep -q usage out

code=0
"$PROGRAM" 0 > out 2> err || code=$?
test "$code" = 2
test ! -s out
grep -q 'ROOT: must be 1 or more' err

# The widest search takes seconds at most, for the smallest roots and the largest.
largest=9223372036854775807
for root in 1 2 3 1000 $largest; do
  for refine in "" --refine; do
    timeout 5 "$PROGRAM" $root --radius $largest $refine > out
    grep -q '^Tried     65,536 constants' out
  done
done
