#!/bin/sh
# Runs 100,000 rectangles under a limit on their area through the built program, $PROGRAM.
set -eu

# Each test takes seconds. The time limit is only there to end one that would take many minutes.
try_line() {
  line="n, m in 1..$1, q in 1..1e5; q times { $2 }; sum (x2-x1+1)*(y2-y1+1) <= 1e7"
  timeout 60 "$PROGRAM" gen "$line" --kind "$4" > rectangles ||
    { echo "no test in a minute for $4 on $line"; exit 1; }
  [ "$4" != random ] || return 0

  found=$(awk "NR == 1 { sizes = \$0 } NR > 1 { sum += $3 } END { print sizes, sum }" rectangles)
  [ "$found" = "$1 $1 100000 10000000" ] ||
    { echo "the sizes and the area are $found for $4 on $line"; exit 1; }
}

by_side='x1 in 1..n, x2 in x1..n, y1 in 1..m, y2 in y1..m'
far_first='x2 in 1..n, y2 in 1..m, x1 in 1..x2, y1 in 1..y2'
for kind in random large; do
  try_line 1000 "$by_side" '($2 - $1 + 1) * ($4 - $3 + 1)' "$kind"
done
try_line 100000 "$by_side" '($2 - $1 + 1) * ($4 - $3 + 1)' edge
try_line 100000 "$far_first" '($1 - $3 + 1) * ($2 - $4 + 1)' many
