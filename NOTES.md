# Notes

## Open questions about the spec
- The spec gives no notation, so README.md defines one. Beside the spec's counts, lists and trees, it has strings and graphs, which most problem sets need.
- "A generated case" is taken to be a whole test file, which may hold many test cases.
- The spec doesn't say how strict a check is. It's as strict as a judge's validator, down to each space and line ending.

## Rules that must always hold
1. A test that breaks a limit of my line is never called valid, and a test that keeps them all is never refused.
2. Every test that I generate passes the check for the same line.
3. A limit on the total size counts all the cases in a file, and not each case by itself.
4. A line whose bound mentions a value that hasn't been read yet is rejected.
5. The same line, options and seed always give me the same test.
6. The smallest and largest tests really reach my limits.
7. The paragraph states every limit that the check enforces, with the same numbers.
8. An alphabet never lets in a punctuation mark that I didn't write, unless I wrote `!-~`.
9. On a line with a sum, in `large` and `many`, a value that the sizes and sums leave free is spread over its range, and changes with the seed.
10. No type of query is missing from a generated block of queries that has the rounds and the room for them all, unless `--only` leaves it out.

## Other rules
- A name can be used only once in a line, even in different blocks, except that the alternatives of one choice may each use it.
- A tag is printable ASCII, and can't hold a double quote.
- A sum can't mix an alternative's value with one that's read after the choice. It's also rejected if an alternative has all of its names but can't be counted, as when one of them is an array there.
- A range of one mark, such as `+-+` or `---`, is rejected like any other range of marks, and so is `~-!`. A dash that comes first can still begin a range, as in `"--/"`.
- The limit on a sum is a fixed number. A sum outside any block, as in `n, m in 1..1e6; sum n*m <= 1e6`, limits that one value.
- A sum's term is added each time that its last variable is read. Only the final total counts, so negative terms can offset others, though the generator doesn't rely on that.
- Sums are checked last, so any other mistake in a file is reported first.
- An array of length 0 takes no room on its line, which is empty if nothing else is on it. An empty string keeps the spaces around it.
- A file is invalid if it makes a length or a count negative, or gives a tree no vertices.
- A range that can never hold a number is rejected, even in a block that may be repeated 0 times.
- The generator only picks a count of rounds that would also work if they were all alike. So with two sums that pull against each other, it can report that it found no test though one exists.
- A size wins over a sum when one test can't reach both, so `n, m in 1..10; sum n*m <= 25` gets 10 and 2, and not 5 and 5.
- Under several sums, `large`, `edge` and `max` stop at the first limit that they reach, with as few cases as reach it. If a limit is out of reach, they have as few as come closest.
- Where two lengths or counts compete, the one whose values have all been read first goes to its extreme first. One in a block that's repeated 0 times counts as 0.
- Where two sums compete for a value, the one that's written first is used up first.
- The search for values that use up a sum, or take a length to its extreme, can be cut short where wide ranges are tied by products or powers. The test is still valid, but may have more cases than it needs, or fall short of the limit or the extreme.
- Where that search is cut short, a free value can stay at its greatest.
- Under `sum x+y`, with neither one a length, only the total is a size, so `large` and `many` split it at random.
- If nested blocks with the same wording end together, the paragraph names each: "After the 2 groups of lines, and the 2 groups of lines around that".
- A reader that stops early, as `head` does, doesn't change the exit code.
- A count of vertices has to stay within 10^18. Blocks nest up to 100 deep, as do choices, and arithmetic up to 200.
