#!/bin/sh
# Checks that the built program, $PROGRAM, takes lengths to their limits at a contest's size.
set -eu
. "$(dirname "$0")/helpers.sh"

for kind in large edge max; do
  line='n, q in 1..1e5; q times { l in 1..n; a[n-l+1] in 1..9 }; sum n-l+1 <= 1e6'
  found=$(measured 'NR > 1 && NR % 2 { full += NF == 1e5; sum += NF } END { print full, sum }' \
    "$line" -k "$kind")
  expect_equal "$found" '9 1000000' "the longest suffixes and their sum for $kind"

  line='n in 1..1e5; n times { x in -1e4..1e4 }; sum x*x <= 1e9'
  expect_equal "$(measured 'NR == 2' "$line" -k "$kind")" 10000 "the first x for $kind"

  line='t in 1..1e4; t cases { n in 3..1e5; a[n] in 1..9 }; sum n <= 100001'
  found=$(measured 'NR == 1 { t = $1 } END { print t, NF }' "$line" -k "$kind")
  expect_equal "$found" '1 100000' "the cases and the length for $kind"
done
