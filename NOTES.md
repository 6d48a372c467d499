# Notes

## Rules that must always hold
1. A test that breaks a limit of my line is never called valid, nor is one that never takes the alternative marked `at least once`. A test that keeps all of my line is never refused.
2. Every test that I generate passes the check for the same line.
3. A limit on the total size counts all the cases in a file, and not each case by itself.
4. A line whose bound mentions a value that hasn't been read yet is rejected.
5. The same line, options and seed always give me the same test.
6. The smallest and largest tests really reach my limits, and using up a sum never keeps a length from its limit.
7. The paragraph states every limit that the check enforces, with the same numbers.
8. An alphabet never lets in a punctuation mark that I didn't write, unless I wrote `!-~`.
9. A value with room to vary does vary in `random`, even if its range includes 0. On a line with a sum, `large` and `many` spread a value that the sizes and sums leave free over its range, and it changes with the seed.
10. No type of query is missing from a generated block of queries that has the rounds and the room for them all, unless `--only` leaves it out.

## Other rules

### The line
- A name can be used only once in a line, even in different blocks, unless each use is in another alternative of one choice.
- A tag is ASCII, and can't hold a double quote.
- A range is rejected as empty if the least that its lower bound can be is above the most that its upper bound can be, even in a block that may be repeated 0 times. That's judged from each variable's widest range, so `n in 1..5, x in n+1..n` is accepted, though no file is valid for it. So is a line whose marked alternative can never be taken.
- In an alphabet, a range of one mark, such as `+-+` or `---`, is rejected like any other range of marks, and so is `~-!`. A dash that comes first can still begin a range, as in `"--/"`.
- The limit on a sum is a fixed number. A sum outside any block, as in `n, m in 1..1e6; sum n*m <= 1e6`, limits that one value.
- A sum is rejected if it mixes an alternative's value with one that's read after the choice, or if an alternative has all of its names but can't be counted, as when one of them is an array there.
- A count of vertices has to stay within 10^18. Blocks nest up to 100 deep, as do choices, and arithmetic up to 200.

### Checking a file
- A sum's term is added each time that its last variable is read. Only the final total counts, so negative terms can offset others, though the generator doesn't rely on that.
- Sums are checked after the rest of a file, and `at least once` after them, so any other mistake is reported first. An alternative that has to appear and never does is reported on the line after the file's end.
- An array of length 0 takes no room on its line, which is empty if nothing else is on it. An empty string keeps the spaces around it.
- A file is invalid if it makes a length or a count negative, or gives a tree no vertices.

### Generating sizes and sums
- A size can be a formula. So for `l in 1..9, r in l..9; a[r-l+1] in 1..9`, `max` makes l 1, and not 9. `small` only looks at the variables, so it doesn't keep `a[1e5-k]` short.
- A size wins over a sum when one test can't reach both, so `n, m in 1..10; sum n*m <= 25` gets 10 and 2, and not 5 and 5. `large`, `edge` and `max` first take each length and count to its limit in some case or query, if the sizes before it and the sum allow that. So `t cases { n in 3..1e5; a[n] in 1..9 }; sum n <= 100001` gets one case with n = 100000, and not a second that would shorten it.
- In the large kinds, each value leaves room to use up each sum, so under `sum r-l+1 <= 1e6`, l stays far enough below its bound. A term that skips values, such as `n^2`, can stop short of the limit.
- A summed value that's no length or count needn't reach its limit before the sum is used up. So `t in 1..9; t cases { n in 3..8 }; sum n <= 9` gets 6 and 3 in `max`, and gets one case of 8 once it has `a[n]`.
- Where two lengths or counts compete, the one whose values have all been read first goes to its extreme first. One in a block that's repeated 0 times counts as 0.
- A count of test cases that also sets a length, as in `a[t]` or `t cases { n in 1..t; a[n] … }`, goes as far as that length needs, even if fewer cases would reach the sum. But no case is added to make up for a length that `at least once` holds down.
- A value before a summed block leaves room for the block's longest round. It leaves room only for an even share if the block has 8 or more levels of blocks inside it.
- Under several sums, `large`, `edge` and `max` stop at the first limit that they reach, with as few cases as reach it. If a limit is out of reach, they have as few as come closest. Where two sums compete for a value, the one that's written first is used up first.
- The generator only picks a count of rounds that would also work if they were all alike, or, in a block that holds only a choice, if they were split among alternatives that each add to just one sum. A round that's kept for the marked alternative may differ. So with two sums that pull against each other, it can report that it found no test though one exists.
- Where wide ranges are tied by products or powers, the search can be cut short. The test is still valid, but it may have more cases than it needs, fall short of a sum's limit or a length's extreme, or leave a free value at its greatest.

### Generating other values
- `random` draws each value evenly from those that fit the values before it and its round's share of each sum. So under `sum n*m`, where m may be 0, an n above that share leaves m no room.
- On a line with a sum, `large`, `many` and `edge` don't hold a value at its greatest if the sizes and sums gain nothing by that. So for `q times { l in 1..n, r in l..min(l+100, n) }; sum r-l+1 <= 1e6`, l goes wherever its query fits. Under `sum x+y`, with neither one a length, `large` and `many` split the total at random.
- Two more things count as sizes there. One is each factor of a sum's term, as in `sum n*m` or a rectangle's side from either end. The other is the width of a range in a later block that leads to a length or a sum, which keeps the n above at its greatest.
- On a line with no sum, a value that raises a length's upper bound stays as high as the length allows, as l does in `l in 1..1e9, r in l..l+5; a[r-l+1] in 1..9`.

### Generating choices
- An alternative is passed over if it doesn't fit the values so far, a `--set`, or what's left of a sum. Earlier values need only leave room for one of those that `--only` keeps.
- In rule 10, a block of queries is one that holds only a choice, and its types are the alternatives that fit the values before it. It needs at least as many rounds as alternatives, and room in what's left of the sums.
- Inside an alternative, each kind treats sizes and values as it does elsewhere. The large kinds use up a sum as far as the alternatives taken allow.
- An earlier value doesn't leave its own extreme so that an alternative fits, unless that's marked `at least once`. So `max` on `n in 1..9; 2 times { either { "a", a[n] distinct in 1..3 } or { "b" } }` makes n 9 and has no "a". With the mark on "a", n is 3. But it does move to take a length to its extreme, or to use up a sum, in an alternative that fits it anyway, even if `min` or `max` has too few rounds to reach that alternative.
- In `large` and `edge`, the first query of each type in a block is as large as it can be. Later ones leave room for an even mix if the sums still have that room. `max` only leaves room for one of each type, so a type can run out early.
- In `large`, `edge` and `max`, a block with a round for each type keeps room in a sum for the lengths of those that the file hasn't had yet. In `large` and `edge`, such a type comes sooner than it was drawn if another could leave it short. No room is kept for it if its block has too few rounds left, or if it's in a choice inside an alternative that has already come.
- In a short block of queries whose types have narrow ranges, a large kind can end just below a sum's limit on some seeds.
- In the kinds that share a sum evenly, an alternative that needs more than its share gets it while the sum has room. `many` may give the last few queries more, to use the sum up.
- Where a sum's term is in an alternative, `large`, `edge` and `max` add test cases until the mix reaches the limit. Test cases inside another block or a choice aren't added to, and can fall short. Their count leaves room for each type's length by itself, and not for several types' together.
- If a line's test without the mark already takes the marked alternative, the mark doesn't change it. Otherwise earlier values, counts and sums leave room for it, and it's taken out of turn if it hasn't come by its last chance. Each block around it keeps its last round for it, and room in the sums for that round. So with `t cases { n in 1..9; … }`, only the last case's n has to fit it. The room is freed once an earlier round takes it. A block that holds only a choice keeps a round anywhere, as it does for each type.

### The paragraph
- The paragraph calls an alternative a form. If any form of a choice has several lines, each is closed by a sentence such as: That ends form "1".
- If more than one choice has the marked tag, the paragraph counts the choices as they begin: Form "1" from the 3rd list of forms above appears at least once in the whole input.
- If nested blocks with the same wording end together, the paragraph names each: "After the 2 groups of lines, and the 2 groups of lines around that".
- An array's index is the first letter from i to z that isn't a name in the line. If they all are, it's the first of i, ii, iii and so on that isn't a number's name.

### Output
- A reader that stops early, as `head` does, doesn't change the exit code.
