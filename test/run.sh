#!/bin/sh
# Tests the output and exit codes of the built program, $PROGRAM.
set -e

"$PROGRAM" > out
grep -q '^Float ' out

"$PROGRAM" --help > out
grep -q usage out

code=0
"$PROGRAM" --nonsense > out 2> err || code=$?
test "$code" = 2
test ! -s out
