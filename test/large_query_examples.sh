#!/bin/sh
# Runs contest-sized tests with a choice through the built program, $PROGRAM.
set -eu
. "$(dirname "$0")/helpers.sh"

# 200,000 queries of three types are evenly mixed, and use up a sum over one of them.
queries='q times { either { "1", l in 1..n, r in l..n } or { "2", l in 1..n, x in 1..1e9 } or { "pop" } }'
line="n, q in 1..2e5; $queries; sum r-l+1 <= 1e7"
count_types() { awk 'NR > 1 { n[$1]++ } END { print int(n[1] / 10), int(n[2] / 10), int(n["pop"] / 10) }' "$1"; }
for kind in large many edge max; do
  "$PROGRAM" gen "$line" --kind "$kind" > typed
  "$PROGRAM" check "$line" typed > verdicts
  expect_equal "$(head -1 typed)" '200000 200000' "the sizes for $kind"
  expect_equal "$(awk 'NR > 1 && $1 == 1 { sum += $3 - $2 + 1 } END { print sum }' typed)" 10000000 \
    "the sum over the first type for $kind"
  if [ "$kind" != max ]; then
    expect_equal "$(count_types typed)" '6666 6666 6666' "the tens of each type for $kind"
  fi
done

"$PROGRAM" gen "$line" --kind large --only 2 > typed
expect_equal "$(count_types typed)" '0 20000 0' 'the tens of each type for --only 2'

# A question that has to be asked holds n down, and the sum is still used up.
updates='either { "1", l in 1..n, r in l..n }'
line="n, q in 1..2e5; q times { $updates or { \"2\", x in n..1e5 } at least once }; sum r-l+1 <= 1e7"
for kind in large max; do
  "$PROGRAM" gen "$line" --kind "$kind" > asked
  "$PROGRAM" check "$line" asked > verdicts
  expect_equal "$(head -1 asked)" '100000 200000' "the sizes for $kind, with a mark"
  expect_equal "$(awk 'NR > 1 && $1 == 1 { sum += $3 - $2 + 1 } END { print sum }' asked)" 10000000 \
    "the sum for $kind, with a mark"
done

awk 'BEGIN { print 9, 200000; for (i = 0; i < 200000; i++) print 1, 2, 3 }' > updates
expect_equal "$("$PROGRAM" check "$line" updates)" \
  'updates:200002:1: form "2" has to appear at least once, but never does' 'the verdict on updates'
