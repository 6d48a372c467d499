# Reviews

## 2027-01-07, of d867b2b
I found four bugs, all in `gen`. I found no wrong verdict from `check`, no wrong limit in `words`, no invalid generated test and no panic.

What I tried, on the built program:
- About 95 contest-sized lines in all seven kinds: queries with and without `at least once`, graphs, grids, strings, and up to four sums.
- 58,000 random lines in all seven kinds, with nested choices, marks, up to three sums, `--set` and `--only`. 4,000 of them had ranges up to 10^18 and negative values. I looked only for panics, slow runs, and kinds that disagree on whether a test exists. 11 of the 4,000 passed my limit of 8 s, and I didn't follow those up.
- `check` on CR LF, a byte order mark, no last line feed, the marked tag as an ordinary value, a link, a folder, a missing file, the same file twice, `gen`'s output through a pipe, and a million values or edges.
- `words` on nested blocks and choices, repeated tags, signs, powers and LaTeX. Output to a full disk.

### Bugs, worst first
**1. `gen` takes many minutes on rectangles with a limit on their total area.**

    shorthand gen 'n, m in 1..1000, q in 1..1e5; q times { x1 in 1..n, x2 in x1..n, y1 in 1..m, y2 in y1..m }; sum (x2-x1+1)*(y2-y1+1) <= 1e7' -k large

- Right: a test in seconds. With the same four values in the order x1, y1, x2, y2, `large` takes 5 s and `random` 2 s.
- Seen: no output after 560 s, when I stopped it. The default kind, `random`, took 262 s. With `n, m in 1..1e5`, `random` hadn't ended after 560 s, and `large` took 36 s for just 10 queries (`q in 1..10`, a limit of 1e3). With `n, m in 1..1e9`, `random`, `large`, `many` and `edge` give up after 13 s.
- Another slow line: `t in 1..1e5; t cases { n, q in 1..2e5; q times { either { "1", k in 1..n, a[k] distinct in 1..n } or { "2", m in 1..n, b[m] distinct in 1..n } at least once } }; sum k <= 2e5; sum m <= 2e5` took 110 s in `random` and 70 s in `many`, for 4 to 5 MB. `random` is as slow without the mark.
- These times are with four runs at once on four cores.

**2. `max`, `large` and `edge` shrink a length for the sake of a sum, so no case reaches its limit.**

    shorthand gen 't in 1..1e4; t cases { n in 3..1e5; a[n] in 1..9 }; sum n <= 100001' -k max

- Right: one case with n = 100000. NOTES.md says that the largest tests really reach the limits (rule 6), and that a size wins over a sum when one test can't reach both. README.md says that these kinds don't shrink a length or a count to use up a sum.
- Seen: two cases, with n = 99998 and n = 3, and no warning. A solution whose array is one too short passes this test.
- It happens even where the sum gains nothing. `t in 1..9; t cases { n in 1..5; a[2*n] in 1..9 }; sum 2*n <= 11` gets n = 4 and n = 1. One case with n = 5 has the same total, and NOTES.md asks for as few cases as come closest.

**3. In `large` and `many`, a free value stays at its greatest if a later block's range mentions it.**

    shorthand gen 't in 1..1e4; t cases { n in 1..1e9, k in 1..min(n,2e5); k times { x in 1..n } }; sum k <= 2e5' -k many

- Right: n is spread over its range and changes with the seed (NOTES.md, rule 9), since any n from 20 up gives the same sizes and sum. README.md makes an exception only for a range that leads to a length or a sum, and x leads to neither. With `a[k] in 1..n` in place of the block, n is spread.
- Seen: all 10,000 cases begin `1000000000 20`, on seeds 1, 2 and 3.

**4. `--set` can refuse a line where it should pass over an alternative.**

    shorthand gen 'n in 1..5; 3 times { either { "a", x in 1..n } or { "b" } }' --set x=7

- Right: a test with three lines of `b`. README.md says that an alternative is passed over if it doesn't fit a `--set`. That's what `n in 1..9` with `--set n=5 --set x=7` gets.
- Seen: "found no test that keeps all of these limits", and exit code 2. If a refusal is wanted here, as a guard against a typo, README.md should say so.

### For the owner to decide
These follow README.md or NOTES.md, or nearly, but could hurt a setter. I saw each one.
- **A graph with no edges as the largest test.** The earlier of two sizes wins, so `t in 1..1e4; t cases { n in 1..2e5, m in 0..2e5; graph on n with m edges }; sum n+m <= 2e5` has no edge at all in `large`, `many`, `edge` or `max`. Likewise `n, m in 1..1e6` under `sum n*m <= 1e6` gives only grids of one column in those kinds.
- **`large` doesn't make n large unless it's a length.** `n, q in 1..2e5; q times { either { "1", i in 1..n } or { "2", l in 1..n, r in l..n } at least once }` gets n = 140585, though n is what a solution allocates. The ticket's own line has this shape.
- **A mark can hold a length down in the only case.** For `t in 1..1e4; t cases { n, q in 1..2e5; a[n] in 1..9; q times { either { "1", i in 1..n } or { "2", m in n..10 } at least once } }; sum n <= 2e5; sum q <= 2e5`, `large` and `max` make one case with n = 10. Two cases could have n = 199999 and n = 1.
- **"Found no test" where one exists.** `2 times { x in 0..3, y in 3-x..3-x }; sum x <= 3; sum y <= 3` is refused, though `0 3` and `3 0` are valid. The message doesn't tell this from a line that has no test.
- **A sum that ends just short.** `n in 3..3; 8 times { either { "a", k in n..n+1 } or { "b" } or { "c", k in 2..n+1 } }; sum k <= 19` with `-k large -s 28` still totals 18.
- **An empty range is accepted if its ends are variables.** `words 'n in 1..5, x in n+1..n'` prints a paragraph and exits with 0, and no file is valid for it. NOTES.md says that a range that can never hold a number is rejected, which is only judged from each variable's widest range.
- **`--only` with the mark** exits with 2 if it leaves the marked alternative out, so a test of only updates needs the unmarked line. This is the open question in NOTES.md.

## 2027-01-07, second review, of 8ffa38d
I found three more bugs: two in `gen`, and a small one in which mistake `check` reports. I found no wrong verdict, no invalid generated test and no panic. The code hasn't changed since the review above.

What I tried, on the built program:
- About 100 contest-sized lines, looking at which values come out, and not only at validity. They had counts that start at 0, lengths that fall as a value rises, signed values under a sum, nested cases, and marks that only one case can afford.
- 5,673 small random lines with cases, choices, marks and up to two sums, in all seven kinds, against a brute force of my own. I compared whether a test exists, and the count of cases in `min` and `many`. Seven lines differed, all with two sums, which is the gap that NOTES.md names.
- The same lines without their marks, against a build from before the ticket (04d0dfb). Every answer was the same, and two large lines were no slower. A mark never changed a test that already had its form.
- `check` on 500,000 distinct values chosen to collide in a hash table, bad orders for a union-find, 10^18 vertices or empty rounds, a 5 MB number, NUL, UTF-16, empty strings, and the dash that the alphabet's proof leaves out.
- `words` and the parser on about 40 odd lines. Extreme seeds, tags that look like options, `--set` on a string's length, and the edge of `--max-mb`.

### Bugs, worst first
**1. Under a sum, `max`, `large` and `edge` never let a length reach its limit if it falls as a value rises.**

    shorthand gen 'n, q in 1..1e5; q times { l in 1..n; a[n-l+1] in 1..9 }; sum n-l+1 <= 1e6' -k max

- Right: the first queries have l = 1 and 100,000 numbers. `check` accepts a file with nine of those, the same n and q, and the same sum. The same line written with `a[k]` and `sum k` begins with such queries. Rule 6 says that the largest tests really reach the limits, and README.md says that a size can be a formula, for which `max` makes l 1.
- Seen: all 100,000 queries have l = 99991 and 10 numbers, in all three kinds, on seeds 1, 2 and 3, with no warning. Those are the sizes of `many`, so a solution that's quadratic in one query's length passes.
- The smallest case: `2 times { l in 1..5; a[6-l] in 1..9 }; sum 6-l <= 6` gets lengths 3 and 3, where `a[k]` and `sum k` get 5 and 1.
- It also hits a signed value. For `n in 1..1e5; n times { x in -1e4..1e4 }; sum x*x <= 1e9`, every x is 100 in those three kinds. With `x in 0..1e4`, the first ones are 10000.

**2. `random`, the default kind, can hold a count at its greatest if its range starts at 0.**

    shorthand gen 't in 1..1e4; t cases { q in 0..2e5; q times { s[1..1e5] of "a-z" } }; sum |s| <= 2e5' -s 2

- Right: counts and lengths that vary, since README.md gives "any" for both. With `q in 1..2e5`, the same seed has 220 different counts, and strings of up to 188 letters.
- Seen: every q is 195 or 196, and all 200,000 strings have one letter. Seed 3 also has only one-letter strings, and seed 1 has just three that are longer.
- It needs no sum. For `t in 1..1e4; t cases { n in 1..100, k in 0..2e5; a[k] distinct in 1..n }`, k equals n in 7,029 of 7,030 cases. With `k in 1..2e5`, that's so in 359.
- Signed values bunch up too. For `q in 1..1e5; q times { x, y in -1e9..1e9 }; sum max(x,-x)+max(y,-y) <= 2e9`, all 70,293 points have y = 0, and x is ±28452 or ±28453.

**3. Within an array or a graph, `check` can report a later mistake and not the first.** The verdict is right.

    printf '5\n1 2\n2 3\n3 1\n4 4\n' | shorthand check 'n in 1..9; tree on n'

- Right: line 4, where edge 3 closes a cycle. README.md promises the first mistake, and the only exceptions given are sums and `at least once`.
- Seen: `stdin:5:1: edge 4 joins a vertex to itself`.
- Likewise, for `a[n] distinct in 1..9`, `1 1 30` is reported at the 30. For `a[n] sorted distinct in 1..9`, `1 1 3 2` is reported at the 2.

One more slow line, to try with the first review's bug 1: `q in 1..1e5; q times { x1, y1, x2, y2 in 1..1e6 }; sum max(x1-x2,x2-x1)+max(y1-y2,y2-y1) <= 1e7` took 36 s in `edge`, 42 s in `large` and 67 s in `many`, for under 3 MB, with three runs at once.

### For the owner to decide
These follow README.md or NOTES.md, or nearly, but could hurt a setter. I saw each one.
- **A sum that mixes a case's value with a query's doesn't mean what the paragraph seems to say.** For `t in 1..9; t cases { n, q in 0..9; q times { k in 1..9 } }; sum n+k <= 10`, it says "The sum of n + k over all test cases does not exceed 10". But n is added once for each query. So two cases with n = 9 and no queries are valid, and one with n = 4 and three queries of 1 is refused as 15. Only NOTES.md tells of this.
- **The earlier size doesn't win if it's only a bound.** `t in 1..1e4; t cases { n in 1..2e5, m in 0..2e5; m times { u in 1..n, v in 1..n } }; sum n+m <= 2e5` has n = 1 in all four large kinds, so every edge is `1 1`. With queries on 1..n under `sum n*q <= 1e7`, `large` gets n = 50 and q = 200000, though README.md calls each factor a size and says that the earlier one wins.
- **`--set` can silently remove what it was meant to test.** For `n, q in 1..1e5; q times { either { "1", x in 1..n } or { "2" } }` with `--set x=1e5`, only `max` has a query of type 1 on seed 1. The other kinds pick a smaller n, and exit with 0.
- **`random` under a sum hardly ever has a large case.** For `t in 1..1e4; t cases { n in 1..2e5; a[n] in 1..9 }; sum n <= 2e5`, the greatest n in 200 seeds was 23,883, and a typical file's greatest was about 2,000.
- **An array's element can have a variable's name in the paragraph.** `a_i in 1..3; a[a_i] in 1..a_i` is worded with "1 ≤ a_i ≤ a_i".
