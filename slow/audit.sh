#!/bin/sh
# Runs test/scales.stet in full, and then test/audit.stet, with and without the Newton step. It takes
# two hours or more on four cores. Start it from the project's top.
set -e

stet build test/scales.stet -o tmp/scales
tmp/scales all

stet build test/audit.stet -o tmp/audit

# Takes a float, and the roots at which its runs first fill an octave and first hold every input.
audit() {
  float=$1
  shift
  for root in $(seq 12) 100 1000 "$@" 100000; do
    tmp/audit "$float" "$root"
    echo "$float passed for a root of $root"
  done
}

audit invented 2047 2048 2049 30719 30720
audit half 1023 1024 1025 31743 31744
audit bfloat16 127 128 129 32639 32640
