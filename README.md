# Contest Input Shorthand

`shorthand` is a command for people who set programming problems. It keeps them from publishing a test that breaks the problem's own limits. You describe the problem's input in one line. From that line, it checks your test files, generates small and large tests from a seed, and writes the constraints for the statement.

The checker's verdict is proved to be right for the line as it was parsed, and every generated test goes through that checker. The rest is mostly just tested. [What is proved, and what is only tested](#what-is-proved-and-what-is-only-tested) has the details, and [Known limits](#known-limits) says where the program falls short.

## A first run
Build the command with `stet release -o out/shorthand`, and put out/ on your PATH.

The line below describes t test cases. Each has a count n, then n distinct integers, and then a tree on n vertices. The n's may add up to 200,000 at most. The example generates a small test and the largest one, checks the largest and a faulty one, and writes the constraints.

```console
$ line='t in 1..1e4; t cases { n in 1..2e5; a[n] distinct in 1..1e9; tree on n }; sum n <= 2e5'

$ shorthand gen "$line" --kind small --seed 2 --set t=1
1
7
2 16 4 12 9 10 15
4 7
5 3
1 3
2 3
1 6
1 7

$ shorthand gen "$line" --kind max > max.in
$ printf '1\n3\n5 8 5\n1 2\n2 3\n' > bad.in
$ shorthand check "$line" max.in bad.in
max.in: ok
bad.in:3:5: a[3] is 5, as is a[1], but they have to be distinct (in case 1)

$ shorthand words "$line"
The first line contains an integer t (1 ≤ t ≤ 10^4). Then there are t test cases. In each test case, the first line contains an integer n (1 ≤ n ≤ 2·10^5). The next line contains an array a of n distinct integers (1 ≤ a_i ≤ 10^9). Each of the next n - 1 lines contains two integers from 1 to n, the ends of an edge. The edges are undirected, and form a tree on n vertices. The sum of n over all test cases does not exceed 2·10^5.
```

## The notation
A semicolon starts a new line of the file, and a comma continues the same one.

| Write | For |
|-|-|
| `n in 1..2e5` | an integer. A range includes both ends |
| `n, m in 1..100, k in 0..n*m` | three integers on one line. The first two share a range |
| `a[n] in -1e9..1e9` | n integers |
| `a[n] distinct in 1..n` | n different integers, here a permutation |
| `a[n] sorted in 1..9` | n integers that never decrease. `sorted distinct` makes them increase |
| `s[n] of "a-z?"` | a string of n characters from an alphabet |
| `s[1..100] of "01"` | a string whose length isn't given. Later bounds can call it `\|s\|` |
| `tree on n` | n - 1 lines, each with the two ends of an edge, from 1 to n |
| `graph on n with m edges` | m such lines, with no self-loop or repeated edge. It can begin with `connected` |
| `tree on n weights 1..1e9` | a third number on each edge's line. A graph can have them too |
| `q times { l in 1..n, r in l..n }` | lines that repeat, such as queries or the rows of a grid |
| `t cases { … }` | test cases |
| `either { "1", x in 1..n } or { "pop" }` | a choice, such as a query of several types |
| `… or { "pop" } at least once` | an alternative that has to be taken somewhere in the file |
| `sum n <= 2e5` | a limit on a total across the whole file, such as `n`, `n*m` or `\|s\|`. It goes after the closing brace |

An alphabet is read from left to right, and a character, a dash and a character make a range. A range's ends have to be both digits, both small letters or both capitals, with the lesser first, unless it's `!-~`, which is every printable character. A line with any other range is rejected, so write `"+?-"` and not `"+-?"`. A dash that's in no range stands for itself.

A choice goes wherever a block can, and has two or more alternatives. Each begins with its own tag in quotes: printable characters without spaces, taken literally. After the tag, a comma continues its line and a semicolon starts another, with anything that a block can hold, choices included. Only a sum can mention an alternative's values outside it. The alternatives of one choice may reuse a name, each with its own range. A sum counts every alternative that has all of the names that it uses from the choice, and is rejected if none has.

`at least once` can follow one alternative in a line, of any choice. That alternative needn't be in every test case, and the same tag in another choice doesn't count.

Any bound, length or count can use `+ - * / ^`, `min(a, b)`, `max(a, b)`, parentheses and earlier values. `/` rounds down. A line is rejected if a bound mentions a value that hasn't been read yet, or one from a block or an alternative that has ended.

Arithmetic is exact up to 10^36. A line is also rejected if a bound might pass that, divide by less than 1, or have a negative number beside `^`. That's judged from each variable's widest range, so write `n/max(r-l, 1)` even where r is always above l.

## Commands
The exit code is 0 for success, 1 if a test is invalid, and 2 for anything else, such as a mistake in the line or a file that can't be read. NOTES.md has the finer rules of each command.

### Checking tests
`shorthand check LINE [FILE...]` prints `ok` or one mistake for each file, or for standard input. That's normally the first mistake. It's as strict as a judge: it wants one space between values, a line feed after every line, nothing extra, and no `+1`, `01` or `-0`. At a choice, the line's first word has to be exactly one of the tags.

### Generating tests
`shorthand gen LINE` prints one whole test file, which may hold many test cases. The same `--seed`, which is 1 by default, gives the same test. `--kind` says what sort of test to make. In this table, a size is a length or a count.

| `--kind` | Sizes | Other values | Test cases, under a `sum` |
|-|-|-|-|
| `min` | least | least, and a tree is a star | fewest |
| `small` | within 8 of the least | near zero, to suit a brute force | a few |
| `random`, the default | any | any | any number |
| `large` | greatest | any | as few as reach the limit |
| `many` | greatest | any | the most, sharing the limit evenly |
| `edge` | greatest | at a bound or next to it | as few as reach the limit |
| `max` | greatest | greatest, and a tree is a path | as few as reach the limit |

The last four are called the large kinds, and they try to use up each sum. In every kind, each value leaves room for those after it, so `n in 1..1e9; a[n] distinct in 1..1000` never gets an n above 1000. At a choice, `min` and `max` take the alternatives that fit in turn, through the whole file. The other kinds mix them in random order, about equally often.

Three more options shape the test:
- `--set n=1000` holds a name at a value, in every alternative that has it. Use it to choose between sizes that compete, or if the search gives up, as it can where wide ranges are tied by products or powers.
- `--only TAG`, which can be repeated, restricts each choice that has a named tag to the named ones. Write `--only=-x` for a longer tag that begins with a dash.
- `--max-mb` raises the limit on a test's size. Without it, a test of over 100 MB is refused.

Every test takes the alternative that's marked `at least once`. If `--only`, `--set` or the limits rule that out, there's no test, and the exit code is 2.

### Writing the constraints
`shorthand words LINE` prints the paragraph for the statement. `--latex` writes its formulas and tags in LaTeX.

## What is proved, and what is only tested
### Proved
- The checker calls a file valid exactly when it keeps every limit of the line. src/validity.stet is the definition. It covers spacing and how numbers are written, ranges with their arithmetic, lengths, counts, alphabets, sorted and distinct arrays, graphs and trees with their weights, tags and what follows each, every sum over the whole file, and the mark `at least once`.
- In a line that's accepted, every bound, length, count and weight mentions only values that were read before it, and none from a block or an alternative that has ended. A sum mentions only values that are known at the same time. src/scoping.stet is the definition.
- In a line that's accepted, no choice has the same tag twice.
- An alphabet never lets in a punctuation mark that isn't written in it, unless it has `!-~`. The proof counts a range's dash as written, so it doesn't show that `"a-z"` keeps out a dash.

These proofs are about the line as the parser read it, and about runs that finish.

### Checked on every run
`gen` runs each test through the same validator as `check` before it prints anything, and crashes sooner than print an invalid one. That it can't skip this check is proved. The compiler also checks that the generator can't read the clock, a file or the system's random numbers.

### Only tested
Everything else is only tested, apart from two small formulas in the generator: a drawn number is within its range, and a case's share of a sum leaves later cases what was set aside for them. In particular, none of these is proved:
- The parser accepts good lines, and reads them as you meant. That includes which characters an alphabet has, which of its ranges are refused, which alternatives a sum counts, and which one has the mark.
- `check` reports the right mistake, with the right message and exit code.
- `gen` finds a test, reaches your limits, shares a sum well and varies its values. A seed's test stays the same.
- The paragraph states every limit.
- Nothing crashes or hangs.

`stet test --thorough --scripts` runs all the tests. Those of one module are beside it in src/, and the others are in these folders:

| Folder | What it holds |
|-|-|
| src/tests/examples | Lines that were written by hand, most with the exact tests that they should give |
| src/tests/random | Random lines, whose answers are compared with a plain model, a brute force or a known answer |
| src/tests/helpers | The plain model, the brute forces, and the code that makes up lines and runs the generator |
| test | Scripts that run examples through the built program, most of them at a contest's size |

The main comparisons each try hundreds or thousands of random lines with small numbers. The parser, the checker and the paragraph are compared with the model, which shares no code with them. The generator is compared with a brute force, on lines with at most one sum:
- It finds a test whenever one exists, even with choices, `--set`, `--only` and the mark.
- On lines with no choice, `min` and `max` reach their true extremes if there's no sum. With one, `large`, `edge` and `max` take every length as far as it can go, and the large kinds have the right count of cases. They also use up the sum, unless its term can be negative, the totals skip values, or a size competes with it.
- A block that holds only a choice has every type that there's room for, in turn for `min` and `max`. It uses up its sum too, with the same exceptions, unless choices are nested.

Smaller sets of random lines try wide ranges, rectangles, how evenly values are spread, and simple blocks of queries under one sum or several. The rest has only examples. That includes most lines with several sums, even shares and mixes, and most sizes and counts of cases around a choice or the mark.

## Known limits
- Within an array or a graph, `check` may report a later mistake than the first. The verdict is still right.
- `sum n+k`, with n from a test case and k from its queries, adds n once for each query.
- `--set` is refused if no variable of that name can ever have the value. Otherwise a kind may pick earlier values that leave out the alternative with that name.
- Where two sizes compete, as under `sum n*m <= 1e6`, the earlier one usually wins, but not always. Under `sum n+m`, `m times { u in 1..n, v in 1..n }` gets n = 1 in the large kinds.
- Rectangles with capped sides, as in `x2 in x1..min(x1+20,n)`, under a sum of their areas can get a grid with a side of 1, and miss the sum.
- Some lines take about a minute to generate, or longer. Among them are those rectangles after a grid of strings, `many` on signed points under `sum x*x+y*y`, and 100,000 test cases with choices and two sums.
