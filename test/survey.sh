#!/bin/sh
# Checks that $PROGRAM prints, byte for byte, the reports whose checksums are saved here.
# Their scores and winners date from when it tried every input in turn. Before you renew a checksum,
# compare the old build's reports with the new one's.
set -e

# Prints the checksum of a run for each of some roots and radii, with and without --refine.
survey() {
  for root in $1; do
    for refine in "" --refine; do
      for radius in $2; do
        "$PROGRAM" "$root" --radius "$radius" $refine || echo "exit code $?"
      done
    done
  done | cksum
}

odd_roots="1 2 3 127 128 1000 2047 2048 2049 5000 30719 30720 100000 1000000000 1000000000000
  100000000000000000 9223372036854775807"

test "$(survey "$(seq 100)" "2048 65535")" = "3401338315 758154"
test "$(survey "$odd_roots" "0 1 77 2048 9000 20000 65535")" = "2686197352 454115"
