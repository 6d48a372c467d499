# Notes

## Open questions about the spec
- The spec gives no notation, so README.md defines one. Beside the spec's counts, lists and trees, it has strings and graphs, which most problem sets need.
- "A generated case" is taken to be a whole test file, which may hold many test cases.
- The spec doesn't say how strict a check is. It's as strict as a judge's validator, down to each space and line ending.

## Rules that must always hold
1. A test that breaks a limit of my line is never called valid, and a test that keeps them all is never refused.
2. Every test that I generate passes the check for the same line.
3. A limit on the total size counts all the cases in a file, and not each case by itself.
4. A line whose bound mentions a value that hasn't been read yet is rejected.
5. The same line, options and seed always give me the same test.
6. The smallest and largest tests really reach my limits.
7. The paragraph states every limit that the check enforces, with the same numbers.
