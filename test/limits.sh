#!/bin/sh
# Checks that the built program, $PROGRAM, reaches the limits and varies at a contest's size.
set -eu

expect_equal() {
  [ "$1" = "$2" ] || { echo "$3: expected $2, but got $1"; exit 1; }
}

# Runs an awk program on the test that the other arguments generate.
measured() {
  program=$1
  shift
  "$PROGRAM" gen "$@" > generated
  awk "$program" generated
}

for kind in large edge max; do
  line='n, q in 1..1e5; q times { l in 1..n; a[n-l+1] in 1..9 }; sum n-l+1 <= 1e6'
  found=$(measured 'NR > 1 && NR % 2 { full += NF == 1e5; sum += NF } END { print full, sum }' \
    "$line" -k "$kind")
  expect_equal "$found" '9 1000000' "the longest suffixes and their sum for $kind"

  line='n in 1..1e5; n times { x in -1e4..1e4 }; sum x*x <= 1e9'
  expect_equal "$(measured 'NR == 2' "$line" -k "$kind")" 10000 "the first x for $kind"

  line='t in 1..1e4; t cases { n in 3..1e5; a[n] in 1..9 }; sum n <= 100001'
  found=$(measured 'NR == 1 { t = $1 } END { print t, NF }' "$line" -k "$kind")
  expect_equal "$found" '1 100000' "the cases and the length for $kind"
done

line='t in 1..1e4; t cases { q in 0..2e5; q times { s[1..1e5] of "a-z" } }; sum |s| <= 2e5'
found=$(measured '/^[0-9]/ { counts += !q[$1]++ } /^[a-z]/ { lengths += !s[length($1)]++ }
  END { print (counts > 100), (lengths > 30) }' "$line" -s 2)
expect_equal "$found" '1 1' 'whether the counts and the lengths vary'

line='q in 1..1e5; q times { x, y in -1e9..1e9 }; sum max(x,-x)+max(y,-y) <= 2e9'
found=$(measured 'NR > 1 { xs += !x[$1]++; ys += !y[$2]++ } END { print (xs > 1e4), (ys > 1e4) }' "$line")
expect_equal "$found" '1 1' 'whether both coordinates vary'

line='t in 1..1e4; t cases { n in 1..1e9, k in 1..min(n,2e5); k times { x in 1..n } }; sum k <= 2e5'
found=$(measured 'NF == 2 && $2 == 20 { ns += !n[$1]++ } END { print (ns > 9900) }' "$line" -k many)
expect_equal "$found" 1 'whether n varies in many'
