#!/bin/sh
# Runs test/audit.stet in full, with and without the Newton step. Start it from the project's top.
set -e

stet build test/audit.stet -o tmp/audit
for root in $(seq 12) 100 1000 2047 2048 2049 30719 30720 100000; do
  tmp/audit "$root"
  echo "root $root passed"
done
