#!/bin/sh
# Runs contest-sized tests through the built program, $PROGRAM. It runs in an empty folder.
set -eu
. "$(dirname "$0")/helpers.sh"

while read -r line; do
  for kind in min small random large many edge max; do
    "$PROGRAM" gen "$line" --kind "$kind" > "$kind.in"
  done
  "$PROGRAM" check "$line" ./*.in > verdicts
done <<'LINES'
n, q in 1..2e5; a[n] in -1e18..1e18; q times { l in 1..n, r in l..n }
n in 1..1000, m in 0..n*(n-1)/2; connected graph on n with m edges weights 1..1e9
t in 1..100; t cases { n, m in 1..1e6; n times { s[m] of ".#" } }; sum n*m <= 1e6
t in 1..1e4; t cases { n in 1..2e5; a[n] distinct in 1..1e9; tree on n }; sum n <= 2e5
LINES

# The files left are from the last line. Only the counts t and n are alone on a line in these.
sum_of_n() { awk 'NR > 1 && NF == 1 { sum += $1 } END { print sum }' "$1"; }
expect_equal "$(head -2 max.in | tr '\n' ' ')" '1 200000 ' 'the start of max.in'
expect_equal "$(head -1 many.in)" 10000 'the cases in many.in'
expect_equal "$(sum_of_n many.in)" 200000 'the sum of n in many.in'

# One more case, of the least size, takes the file over its limit.
{ echo 2; tail -n +2 max.in; printf '1\n7\n'; } > over
line='t in 1..1e4; t cases { n in 1..2e5; a[n] distinct in 1..1e9; tree on n }; sum n <= 2e5'
code=0
"$PROGRAM" check "$line" over > verdicts || code=$?
expect_equal "$code" 1 'the exit code for a sum that is over its limit'
expect_equal "$(cat verdicts)" \
  'over:200003:1: the sum of n passes its limit of 200000 here, and is 200001 over the whole file' \
  'the verdict'

# Each large kind uses up a sum of two values that depend on each other.
line='n, q in 1..1e5; q times { l in 1..n, r in l..n }; sum r-l+1 <= 1e7'
for kind in large many edge max; do
  "$PROGRAM" gen "$line" --kind "$kind" > ranges
  expect_equal "$(awk 'NR > 1 { sum += $2 - $1 + 1 } END { print sum }' ranges)" 10000000 \
    "the sum of r-l+1 for $kind"
done

# Each large kind fills arrays whose lengths come from two closely tied values.
line='t in 1..1e4; t cases { l in 1..1e9, r in l..min(l+1e5, 1e9); a[r-l+1] in 1..9 }; sum r-l+1 <= 2e5'
for kind in large many edge max; do
  "$PROGRAM" gen "$line" --kind "$kind" > arrays
  expect_equal "$(awk 'NR > 1 && NR % 2 == 1 { sum += NF } END { print sum }' arrays)" 200000 \
    "the numbers in the arrays for $kind"
done

# Short queries under a sum still reach the sizes and the sum, and aren't all the same query.
for high in 'min(l+100,n) }; sum r-l+1 <= 1000000' 'l+5 }; sum r-l+1 <= 300000'; do
  line="n, q in 1..1e5; q times { l in 1..n, r in l..$high"
  for kind in large many edge; do
    "$PROGRAM" gen "$line" --kind "$kind" > whole
    tail -n +2 whole > queries
    about="for $kind on $line"
    expect_equal "$(head -1 whole)" '100000 100000' "the sizes $about"
    expect_equal "$(awk '{ sum += $2 - $1 + 1 } END { print sum }' queries)" "${high##* }" \
      "the sum $about"
    if [ "$kind" = edge ]; then
      expect_equal "$(awk '$1 == 1 { a = 1 } $2 >= 1e5 { b = 1 } END { print a + b }' queries)" 2 \
        "the ends that are reached $about"
    else
      expect_equal "$(sort -u queries | head -50000 | awk 'END { print NR }')" 50000 \
        "at least this many different queries $about"
    fi
  done
done
