# Contest Input Shorthand

Describe a programming problem's input in one line. `shorthand` then checks test files against it, generates seeded boundary tests, and writes the constraints for the statement.

Build it with `stet release -o out/shorthand`, and put out/ on your PATH.

```console
$ line='t in 1..1e4; t cases { n in 1..2e5; a[n] distinct in 1..1e9; tree on n }; sum n <= 2e5'

$ shorthand gen "$line" --kind small --seed 2 --set t=1
1
7
2 16 4 12 9 10 15
4 7
5 3
1 3
2 3
1 6
1 7

$ shorthand gen "$line" --kind max > max.in
$ printf '1\n3\n5 8 5\n1 2\n2 3\n' > bad.in
$ shorthand check "$line" max.in bad.in
max.in: ok
bad.in:3:5: a[3] is 5, as is a[1], but they have to be distinct (in case 1)

$ shorthand words "$line"
The first line contains an integer t (1 ≤ t ≤ 10^4). Then there are t test cases. In each test case, the first line contains an integer n (1 ≤ n ≤ 2·10^5). The next line contains an array a of n distinct integers (1 ≤ a_i ≤ 10^9). Each of the next n - 1 lines contains two integers from 1 to n, the ends of an edge. The edges are undirected, and form a tree on n vertices. The sum of n over all test cases does not exceed 2·10^5.
```

## The notation
A semicolon starts a new line of the file, and a comma continues the same one.

| Write | For |
|-|-|
| `n in 1..2e5` | an integer. A range includes both ends |
| `n, m in 1..100, k in 0..n*m` | three integers on one line. The first two share a range |
| `a[n] in -1e9..1e9` | n integers |
| `a[n] distinct in 1..n` | n different integers, here a permutation |
| `a[n] sorted in 1..9` | n integers that never decrease. `sorted distinct` makes them increase |
| `s[n] of "a-z?"` | a string of n characters from an alphabet |
| `s[1..100] of "01"` | a string whose length isn't given. Later bounds can call it `\|s\|` |
| `tree on n` | n - 1 lines, each with the two ends of an edge, from 1 to n |
| `graph on n with m edges` | m such lines, with no self-loop or repeated edge. It can begin with `connected` |
| `tree on n weights 1..1e9` | a third number on each edge's line. A graph can have them too |
| `q times { l in 1..n, r in l..n }` | lines that repeat, such as queries or the rows of a grid |
| `t cases { … }` | test cases |
| `either { "1", x in 1..n } or { "pop" }` | a choice, such as a query of several types |
| `… or { "pop" } at least once` | an alternative that has to be taken somewhere in the file |
| `sum n <= 2e5` | a limit on a total across the whole file, such as `n`, `n*m` or `\|s\|`. It goes after the closing brace |

An alphabet is read from left to right, and a character, a dash and a character make a range. A range's ends have to be both digits, both small letters or both capitals, with the lesser first, unless it's `!-~`, which is every printable character. A line with any other range is rejected, so write `"+?-"` and not `"+-?"`. A dash that's in no range stands for itself.

A choice goes wherever a block can, and has two or more alternatives. Each begins with its own tag in quotes: printable characters without spaces, taken literally. After the tag, a comma continues its line and a semicolon starts another, with anything that a block can hold, choices included. Only a sum can mention an alternative's values outside it. The alternatives of one choice may reuse a name, each with its own range. A sum counts every alternative that has all of the names that it uses from the choice, and is rejected if none has.

`at least once` can follow one alternative in a line, of any choice. That alternative needn't be in every test case, and the same tag in another choice doesn't count.

Any bound, length or count can use `+ - * / ^`, `min(a, b)`, `max(a, b)`, parentheses and earlier values. `/` rounds down. A line is rejected if a bound mentions a value that hasn't been read yet, or one from a block or an alternative that has ended.

Arithmetic is exact up to 10^36. A line is also rejected if a bound might pass that, divide by less than 1, or have a negative number beside `^`. That's judged from each variable's widest range, so write `n/max(r-l, 1)` even where r is always above l.

## Commands
**`shorthand check LINE [FILE...]`** prints `ok` or the first mistake for each file, or for standard input. It's as strict as a judge: one space between values, a line feed after every line, nothing extra, and no `+1`, `01` or `-0`. At a choice, the line's first word has to be exactly one of the tags. An alternative that has to appear and never does is reported last, on the line after the file's end.

**`shorthand gen LINE`** prints one test. The same `--seed` (1 by default) gives the same test.

| `--kind` | Sizes | Other values | Test cases, under a `sum` |
|-|-|-|-|
| `min` | least | least, and a tree is a star | fewest |
| `small` | within 8 of the least | near zero, to suit a brute force | a few |
| `random`, the default | any | any | any number |
| `large` | greatest | any | as few as reach the limit |
| `many` | greatest | any | the most, sharing the limit evenly |
| `edge` | greatest | at a bound or next to it | as few as reach the limit |
| `max` | greatest | greatest, and a tree is a path | as few as reach the limit |

A size is a length or a count, even one that's a formula. So for `l in 1..9, r in l..9; a[r-l+1] in 1..9`, `max` makes l 1, and not 9. `small` only looks at the variables, so it doesn't keep `a[1e5-k]` short.

Under a sum, `large`, `edge` and `max` first take each length and count to its limit in some case or query, if the sizes before it and the sum allow that. Only then do they use up the sum. So `t cases { n in 3..1e5; a[n] in 1..9 }; sum n <= 100001` gets one case with n = 100000, and not a second that would shorten it.

On a line with a sum, `large`, `many` and `edge` don't hold a value at its greatest if the sizes and sums gain nothing by that. So for `q times { l in 1..n, r in l..min(l+100, n) }; sum r-l+1 <= 1e6`, l goes wherever its query fits. Two more things count as sizes there: each factor of a sum's term, as in `sum n*m` or a rectangle's side from either end, and the width of a range in a later block that leads to a length or a sum, which keeps that n at its greatest. On a line with no sum, a value that raises a length's upper bound stays as high as the length allows, as l does in `l in 1..1e9, r in l..l+5; a[r-l+1] in 1..9`.

Each value leaves room for those after it, so `n in 1..1e9; a[n] distinct in 1..1000` never gets an n above 1000. The four large kinds also leave room to use up each sum, so under `sum r-l+1 <= 1e6`, l stays far enough below its bound. They don't shrink a length or a count for that, and a term that skips values, such as `n^2`, can stop short of the limit. Where two sizes compete, as under `sum n*m <= 1e6`, the earlier one wins. To choose for yourself, add `--set n=1000`. That also helps if the search gives up, as it can where wide ranges are tied by products or powers. A test of over 100 MB is refused unless you raise `--max-mb`.

At a choice, an alternative is passed over if it doesn't fit the values so far, a `--set`, or what's left of a sum. Earlier values need only leave room for one.
- `min` and `max` take the alternatives that fit in turn, through the whole file. The other kinds mix them in random order, about equally often.
- A block that holds only a choice, with at least as many rounds as alternatives, gets every alternative that fits the values before it, if what's left of the sums has room for them all.
- Inside an alternative, each kind treats sizes and values as it does elsewhere. The four large kinds use up a sum as far as the alternatives taken allow.
- In `large`, `edge` and `max`, a block with a round for each alternative keeps room in a sum for the lengths of those that the file hasn't had yet.
- `--set` holds a name in every alternative that has it.
- `--only TAG`, which can be repeated, restricts each choice that has a named tag to the named ones, and earlier values leave room for that. Write `--only=-x` for a longer tag that begins with a dash.

Every test takes the alternative that's marked `at least once`. If the line's test without the mark already does, you get that same test. Otherwise earlier values, counts and sums leave room for it, even if a value has to leave its extreme, and it's taken out of turn if it hasn't come by its last chance. Only one case has to allow for it. If `--only`, `--set` or the limits rule it out, there's no test, and the exit code is 2.

**`shorthand words LINE`** prints the paragraph. `--latex` writes its formulas and tags in LaTeX. An array's index is the first letter from i to z that isn't a name in the line.

The exit code is 0 for success, 1 if a test is invalid, and 2 for anything else, such as a mistake in the line or a file that can't be read.

## What's proved, checked and tested
Proved:
- The checker calls a file valid exactly when it keeps every limit of the line. src/validity.stet is the definition, which covers:
  - spacing, and how numbers are written
  - ranges with their arithmetic, lengths, counts and alphabets
  - sorted and distinct arrays
  - graphs: weights, no loop or repeated edge, connected where asked, and n - 1 edges in a tree
  - tags, and what follows each
  - each sum, over the whole file
  - that the alternative marked `at least once` is taken somewhere in the file
- In a line that's accepted, every bound, length, count and weight mentions only values that were read before it, and none from a block or an alternative that has ended. A sum mentions only values that are known at the same time. src/scoping.stet is the definition.
- In a line that's accepted, no choice has the same tag twice.
- An alphabet never lets in a punctuation mark that isn't written in it, unless it has `!-~`. The proof counts a range's dash as written, so it doesn't show that `"a-z"` keeps out a dash.

The proofs are about the line as the parser read it, and about runs that finish. So these are only tested:
- That the parser accepts good lines, and reads them as you meant. That includes which characters an alphabet has, which of its ranges are refused, which alternatives a sum counts, and which one has the mark.
- Which mistake `check` reports, what it prints, and its exit code.
- That nothing crashes or hangs.

Checked on every run: `gen` runs each test through the same validator as `check` before it prints anything, and crashes sooner than print an invalid one. That it can't skip this check is proved. That it finds a test, and reaches your limits, is only tested. So is how it shares a sum among cases, apart from one proved formula, which leaves later cases the amount that was set aside for them.

Checked by the compiler: the generator can't read the clock, a file or the system's random numbers. That a seed's test stays the same is tested by examples.

Only tested: everything else. Most of it is tried on 800 to 2,000 random lines with small numbers. They have several values on a row, weights, every operator, bounds and sums of several values, and held values as `--set` gives.
- The parser and the checker together are compared with a separate plain model, on generated and damaged files, with choices and without, and on marked lines with tests that take the marked alternative and tests that don't.
- The generator is compared with a brute force, on lines with no choice and at most one sum. On those it finds a test whenever one exists. Without a sum, `min` and `max` take every length and count to its true extreme, then every single number as far as that allows, and reach the bound of every array, string and weight.
- With a sum, the brute force confirms that `large`, `edge` and `max` take every length and count as far as it can go in some round. It confirms the count of cases: as few as reach the limit without shortening those, or the most for `many`. The four large kinds reach the limit, or come as close as any file can, unless the term can be negative, the totals skip values, or a size competes with the sum. Those lines, several sums, and sharing a limit evenly have only examples.
- On lines with choices and at most one sum, the brute force confirms that a test is found whenever one exists, with `--only` and without. For a block that holds only a choice, it confirms that every type is there if there's room, that `min` and `max` take turns, and that the large kinds use up the sum, with the exceptions above, and unless choices are nested. Room for every type under several sums is compared with a brute force on the alternatives' costs alone. On 160 simple blocks whose types share a sum, each type's length reaches its limit. The even mix, the count of cases, and other lengths inside alternatives have only examples.
- On such lines with `at least once`, it confirms that a test is found whenever one exists, and the same things about a block whose own choice has the mark. How far the sizes, the count of cases and the sums go around other marks has only examples.
- On ranges up to 10^9 that are tied by sums and differences, every kind finds a test where one is known to exist, and `max` is compared with a shortest-path model.
- `random` spreads a value about evenly over all that fits, for 11 sorts of limit that can follow it, with 0 in its range and without.
- On random rectangles and boxes with their corners in any order, each corner's range is found in a few steps, and the large kinds use up a limit that one side could.
- On 80 random lines with a sum and ranges up to 10^9, `large` and `many` spread a free value over its whole range and `edge` puts it at both ends, with the sizes, the count of cases and the sum still exact.
- The paragraph, plain and in LaTeX, is read back and compared with the model, so that each limit is on the right name, on the right side and in the right block or alternative, each sum counts the right alternatives, and the right form has to appear.
- Scripts run contest-sized tests through the built program.
