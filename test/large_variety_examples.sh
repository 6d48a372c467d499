#!/bin/sh
# Checks that the built program, $PROGRAM, varies the values that are free at a contest's size.
set -eu
. "$(dirname "$0")/helpers.sh"

line='t in 1..1e4; t cases { q in 0..2e5; q times { s[1..1e5] of "a-z" } }; sum |s| <= 2e5'
found=$(measured '/^[0-9]/ { counts += !q[$1]++ } /^[a-z]/ { lengths += !s[length($1)]++ }
  END { print (counts > 100), (lengths > 30) }' "$line" -s 2)
expect_equal "$found" '1 1' 'whether the counts and the lengths vary'

line='q in 1..1e5; q times { x, y in -1e9..1e9 }; sum max(x,-x)+max(y,-y) <= 2e9'
found=$(measured 'NR > 1 { xs += !x[$1]++; ys += !y[$2]++ } END { print (xs > 1e4), (ys > 1e4) }' "$line")
expect_equal "$found" '1 1' 'whether both coordinates vary'

line='t in 1..1e4; t cases { n in 1..1e9, k in 1..min(n,2e5); k times { x in 1..n } }; sum k <= 2e5'
found=$(measured 'NF == 2 && $2 == 20 { ns += !n[$1]++ } END { print (ns > 9900) }' "$line" -k many)
expect_equal "$found" 1 'whether n varies in many'
