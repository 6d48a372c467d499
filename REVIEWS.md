# Reviews

## 2027-01-07, of d867b2b
I found four bugs, all in `gen`. I found no wrong verdict from `check`, no wrong limit in `words`, no invalid generated test and no panic.

What I tried, on the built program:
- About 95 contest-sized lines in all seven kinds: queries with and without `at least once`, graphs, grids, strings, and up to four sums.
- 58,000 random lines in all seven kinds, with nested choices, marks, up to three sums, `--set` and `--only`. 4,000 of them had ranges up to 10^18 and negative values. I looked only for panics, slow runs, and kinds that disagree on whether a test exists. 11 of the 4,000 passed my limit of 8 s, and I didn't follow those up.
- `check` on CR LF, a byte order mark, no last line feed, the marked tag as an ordinary value, a link, a folder, a missing file, the same file twice, `gen`'s output through a pipe, and a million values or edges.
- `words` on nested blocks and choices, repeated tags, signs, powers and LaTeX. Output to a full disk.

### Bugs, worst first
**1. `gen` takes many minutes on rectangles with a limit on their total area.**

    shorthand gen 'n, m in 1..1000, q in 1..1e5; q times { x1 in 1..n, x2 in x1..n, y1 in 1..m, y2 in y1..m }; sum (x2-x1+1)*(y2-y1+1) <= 1e7' -k large

- Right: a test in seconds. With the same four values in the order x1, y1, x2, y2, `large` takes 5 s and `random` 2 s.
- Seen: no output after 560 s, when I stopped it. The default kind, `random`, took 262 s. With `n, m in 1..1e5`, `random` hadn't ended after 560 s, and `large` took 36 s for just 10 queries (`q in 1..10`, a limit of 1e3). With `n, m in 1..1e9`, `random`, `large`, `many` and `edge` give up after 13 s.
- Another slow line: `t in 1..1e5; t cases { n, q in 1..2e5; q times { either { "1", k in 1..n, a[k] distinct in 1..n } or { "2", m in 1..n, b[m] distinct in 1..n } at least once } }; sum k <= 2e5; sum m <= 2e5` took 110 s in `random` and 70 s in `many`, for 4 to 5 MB. `random` is as slow without the mark.
- These times are with four runs at once on four cores.

**2. `max`, `large` and `edge` shrink a length for the sake of a sum, so no case reaches its limit.**

    shorthand gen 't in 1..1e4; t cases { n in 3..1e5; a[n] in 1..9 }; sum n <= 100001' -k max

- Right: one case with n = 100000. NOTES.md says that the largest tests really reach the limits (rule 6), and that a size wins over a sum when one test can't reach both. README.md says that these kinds don't shrink a length or a count to use up a sum.
- Seen: two cases, with n = 99998 and n = 3, and no warning. A solution whose array is one too short passes this test.
- It happens even where the sum gains nothing. `t in 1..9; t cases { n in 1..5; a[2*n] in 1..9 }; sum 2*n <= 11` gets n = 4 and n = 1. One case with n = 5 has the same total, and NOTES.md asks for as few cases as come closest.

**3. In `large` and `many`, a free value stays at its greatest if a later block's range mentions it.**

    shorthand gen 't in 1..1e4; t cases { n in 1..1e9, k in 1..min(n,2e5); k times { x in 1..n } }; sum k <= 2e5' -k many

- Right: n is spread over its range and changes with the seed (NOTES.md, rule 9), since any n from 20 up gives the same sizes and sum. README.md makes an exception only for a range that leads to a length or a sum, and x leads to neither. With `a[k] in 1..n` in place of the block, n is spread.
- Seen: all 10,000 cases begin `1000000000 20`, on seeds 1, 2 and 3.

**4. `--set` can refuse a line where it should pass over an alternative.**

    shorthand gen 'n in 1..5; 3 times { either { "a", x in 1..n } or { "b" } }' --set x=7

- Right: a test with three lines of `b`. README.md says that an alternative is passed over if it doesn't fit a `--set`. That's what `n in 1..9` with `--set n=5 --set x=7` gets.
- Seen: "found no test that keeps all of these limits", and exit code 2. If a refusal is wanted here, as a guard against a typo, README.md should say so.

### For the owner to decide
These follow README.md or NOTES.md, or nearly, but could hurt a setter. I saw each one.
- **A graph with no edges as the largest test.** The earlier of two sizes wins, so `t in 1..1e4; t cases { n in 1..2e5, m in 0..2e5; graph on n with m edges }; sum n+m <= 2e5` has no edge at all in `large`, `many`, `edge` or `max`. Likewise `n, m in 1..1e6` under `sum n*m <= 1e6` gives only grids of one column in those kinds.
- **`large` doesn't make n large unless it's a length.** `n, q in 1..2e5; q times { either { "1", i in 1..n } or { "2", l in 1..n, r in l..n } at least once }` gets n = 140585, though n is what a solution allocates. The ticket's own line has this shape.
- **A mark can hold a length down in the only case.** For `t in 1..1e4; t cases { n, q in 1..2e5; a[n] in 1..9; q times { either { "1", i in 1..n } or { "2", m in n..10 } at least once } }; sum n <= 2e5; sum q <= 2e5`, `large` and `max` make one case with n = 10. Two cases could have n = 199999 and n = 1.
- **"Found no test" where one exists.** `2 times { x in 0..3, y in 3-x..3-x }; sum x <= 3; sum y <= 3` is refused, though `0 3` and `3 0` are valid. The message doesn't tell this from a line that has no test.
- **A sum that ends just short.** `n in 3..3; 8 times { either { "a", k in n..n+1 } or { "b" } or { "c", k in 2..n+1 } }; sum k <= 19` with `-k large -s 28` still totals 18.
- **An empty range is accepted if its ends are variables.** `words 'n in 1..5, x in n+1..n'` prints a paragraph and exits with 0, and no file is valid for it. NOTES.md says that a range that can never hold a number is rejected, which is only judged from each variable's widest range.
- **`--only` with the mark** exits with 2 if it leaves the marked alternative out, so a test of only updates needs the unmarked line. This is the open question in NOTES.md.
