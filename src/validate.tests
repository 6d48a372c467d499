import ./parse

fn verdict(line: Str, file: [u8]) -> Text {
  found = first_violation(parse.parse(line), file) else return "valid"
  "{found.line}:{found.column}: {found.message}"
}

test "a number has to be within its bounds, which include both ends" {
  line = "n in 1..10, k in -n..n"
  expect verdict(line, each("1 -1\n", "10 10\n", "5 0\n")) == "valid"
  expect verdict(line, "0 0\n") == "1:1: n is 0, but has to be from 1 to 10"
  expect verdict(line, "11 0\n") == "1:1: n is 11, but has to be from 1 to 10"
  expect verdict(line, "3 4\n") == "1:3: k is 4, but has to be from -3 to 3"
}

test "a huge number doesn't wrap around into range" {
  expect verdict("x in 0..2^64-1", "18446744073709551615\n") == "valid"
  expect verdict("x in -2^64..0", "-18446744073709551616\n") == "valid"
  expect verdict("x in -2^64..0", "-18446744073709551617\n") != "valid"
  expect verdict("x in 0..9", "340282366920938463463374607431768211457\n") != "valid"  // 2^128 + 1
  expect verdict("x in 0..9", "18446744073709551617\n")
    == "1:1: x is 18446744073709551617, but has to be from 0 to 9"
  expect verdict("x in 0..9", "{"9".repeat(99)}\n")
    == "1:1: x is {"9".repeat(40)}..., but has to be from 0 to 9"
}

test "an integer has only one spelling" {
  token = each("+1", "01", "-0", "00", "-", "1.0", "1e1", "--1", "x")
  expect verdict("x in -9..9", "{token}\n")
    == "1:1: x is \"{token}\", which isn't a plainly written integer"
}

test "whitespace has to be exact" {
  line = "a, b in 1..9; c in 1..9"
  expect verdict(line, "1 2\n3\n") == "valid"
  expect verdict(line, "") == "1:1: expected a, but found the end of the file"
  expect verdict(line, " 1 2\n3\n") == "1:1: expected a, but found a space"
  expect verdict(line, "1  2\n3\n") == "1:3: expected b, but found a space"
  expect verdict(line, "1\t2\n3\n") == "1:2: expected b, but found a tab"
  expect verdict(line, "1\n2\n3\n") == "1:2: expected b, but found the end of the line"
  expect verdict(line, "1 2 \n3\n") == "1:4: expected the end of the line, but found a space"
  expect verdict(line, "1 2 3\n") == "1:4: expected the end of the line, but found another value"
  expect verdict(line, "1 2\r\n3\r\n")
    == "1:4: expected the end of the line, but found a carriage return"
  expect verdict(line, "1 2\n3")
    == "2:2: expected the end of the line, but found the end of the file"
  expect verdict(line, "1 2\n3\n\n") == "3:1: expected the end of the file, but found an empty line"
  expect verdict(line, "1 2\n3\n4\n") == "3:1: expected the end of the file, but found \"4\""
}

test "an array has exactly its length, and each number is in range" {
  line = "n in 0..10^18; a[n] in 1..n"
  expect verdict(line, each("3\n1 3 3\n", "0\n\n")) == "valid"
  expect verdict(line, "3\n1 4 3\n") == "2:3: a[2] is 4, but has to be from 1 to 3"
  expect verdict(line, "2\n1 2 2\n") == "2:4: expected the end of the line, but found another value"
  expect verdict(line, "1000000000000000000\n1\n")
    == "2:2: expected a[2], but found the end of the line"
  expect verdict("n in 0..9; a[n-1] in 1..9", "0\n\n")
    == "2:1: the length of a is -1, which is negative"
}

test "an array can share a line" {
  expect verdict("k in 0..3, a[k] in 1..9, x in 0..0", each("0 0\n", "2 5 5 0\n")) == "valid"
}

test "distinct and sorted arrays" {
  expect verdict("a[3] distinct in 1..9", "3 1 2\n") == "valid"
  expect verdict("a[3] distinct in 1..9", "3 1 3\n")
    == "1:5: a[3] is 3, as is a[1], but they have to be distinct"
  expect verdict("a[3] sorted in 1..9", "1 1 2\n") == "valid"
  expect verdict("a[3] sorted in 1..9", "1 3 2\n")
    == "1:5: a[3] is 2, after 3, but a has to be sorted"
  both = each("a[3] sorted distinct in 1..9", "a[3] distinct sorted in 1..9")
  expect verdict(both, "1 2 9\n") == "valid"
  expect verdict(both, each("1 1 2\n", "2 1 3\n")) != "valid"
}

test "a word has an alphabet and a length, which later bounds may use" {
  line = `s[1..3] of "a-c-", k in 1..|s|`
  expect verdict(line, each("a 1\n", "c-b 3\n")) == "valid"
  expect verdict(line, "ad 1\n") == `1:2: s[2] isn't one of "a-c-"`
  expect verdict(line, "abca 1\n") == "1:1: the length of s is 4, but has to be from 1 to 3"
  expect verdict(line, "ab 3\n") == "1:4: k is 3, but has to be from 1 to 2"
  expect verdict(`n in 0..3; s[n] of "01"`, "0\n\n") == "valid"
  expect verdict(`n in 0..3; s[n] of "01"`, "2\n1\n")
    == "2:1: the length of s is 1, but has to be 2"
}

test "a block repeats exactly its count, with fresh values each time" {
  line = `t in 0..9; t cases { n in 1..9, k in 1..n }`
  expect verdict(line, each("0\n", "2\n9 9\n1 1\n")) == "valid"
  expect verdict(line, "2\n9 9\n1 2\n") == "3:3: k is 2, but has to be 1 (in case 2)"
  expect verdict(line, "2\n9 9\n") == "3:1: expected n, but found the end of the file (in case 2)"
  expect verdict(line, "1\n9 9\n1 1\n") == `3:1: expected the end of the file, but found "1"`
  expect verdict(`n in 0..9; n-1 times { x in 1..9 }`, "0\n")
    == "2:1: a block can't be repeated -1 times"
}

test "a huge block with nothing in it doesn't hang" {
  expect verdict(`k in 0..1; 10^18 times { k times { x in 1..9 } }`, "0\n") == "valid"
}

test "a sum counts every case in the file" {
  line = `t in 1..9; t cases { n in 1..9 }; sum n <= 10`
  expect verdict(line, "3\n4\n5\n1\n") == "valid"
  expect verdict(line, "4\n4\n5\n2\n3\n")
    == "4:1: the sum of n passes its limit of 10 here, and is 14 over the whole file"
}

test "a sum in a nested block isn't reset by the outer one" {
  line = `2 cases { n in 1..9; 2 times { s[1..9] of "a" } }; sum n*|s| <= 10`
  expect verdict(line, "1\na\naaa\n2\naa\na\n") == "valid"
  expect verdict(line, "1\naa\naaa\n2\naa\na\n")
    == "6:1: the sum of n*|s| passes its limit of 10 here, and is 11 over the whole file"
}

test "each of several sums is enforced" {
  line = `2 cases { n, q in 1..9 }; sum n <= 10; sum q <= 3`
  expect verdict(line, "9 1\n1 2\n") == "valid"
  expect verdict(line, "9 1\n2 2\n").starts_with("2:1: the sum of n")
  expect verdict(line, "9 2\n1 2\n").starts_with("2:3: the sum of q")
}

test "only the final sum counts, and it can't wrap around" {
  expect verdict(`2 cases { x in -9..9 }; sum x <= 5`, "9\n-4\n") == "valid"
  expect verdict(`400 cases { x in 0..10^36 }; sum x <= 10^36`, "1{"0".repeat(36)}\n".repeat(400))
    .ends_with("is 4{"0".repeat(38)} over the whole file")
}

test "a tree has one edge fewer than its vertices, and no cycle" {
  line = "n in 0..10^18; tree on n"
  expect verdict(line, each("1\n", "4\n1 2\n4 3\n3 2\n")) == "valid"
  expect verdict(line, "4\n1 2\n2 3\n3 1\n") == "4:1: edge 3 closes a cycle, so this isn't a tree"
  expect verdict(line, "3\n1 2\n2 1\n") == "3:1: edge 2 repeats edge 1"
  expect verdict(line, "2\n2 2\n") == "2:1: edge 1 joins a vertex to itself"
  expect verdict(line, "2\n0 1\n") == "2:1: the first end of edge 1 is 0, but has to be from 1 to 2"
  expect verdict(line, "0\n") == "2:1: a tree can't have 0 vertices and -1 edges"
  expect verdict(line, "1000000000000000000\n1 2\n")
    == "3:1: expected the first end of edge 2, but found the end of the file"
}

test "a graph may have cycles, and may have to be connected" {
  triangle = "4 3\n1 2\n2 3\n3 1\n"
  expect verdict("n, m in 1..9; graph on n with m edges", triangle) == "valid"

  line = "n, m in 1..10^18; connected graph on n with m edges"
  expect verdict(line, "3 3\n1 2\n2 3\n3 1\n") == "valid"
  expect verdict(line, each(triangle, "1000000000000000000 1\n1 2\n"))
    == "2:1: the graph isn't connected"
}

test "edges may have weights" {
  expect verdict("tree on 2 weights 5..6", "1 2 6\n") == "valid"
  expect verdict("tree on 2 weights 5..6", "1 2 7\n")
    == "1:5: the weight of edge 1 is 7, but has to be from 5 to 6"
}

test "each alternative has its own ranges, and a line has to begin with exactly one of the tags" {
  line = `n, q in 1..5; q times { either { "1", l in 1..n, r in l..n } `
    + `or { "2", l in 0..n, x in 1..9 } or { "pop" } }`
  expect verdict(line, "3 4\n1 2 3\n2 0 9\npop\n1 1 1\n") == "valid"
  expect verdict(line, "3 2\n2 0 9\n1 0 3\n") == "3:3: l is 0, but has to be from 1 to 3"
  expect verdict(line, "3 1\npop 1\n")
    == "2:4: expected the end of the line, but found another value"
  expect verdict(line, "3 1\n1\n") == "2:2: expected l, but found the end of the line"

  expected = `expected "1", "2" or "pop", but found`
  expect verdict(line, "3 1\n01 1 1\n") == "2:1: {expected} \"01\""
  expect verdict(line, "3 1\npops\n") == "2:1: {expected} \"pops\""
  expect verdict(line, "3 1\npo\n") == "2:1: {expected} \"po\""
  expect verdict(line, "3 1\n\n") == "2:1: {expected} an empty line"
  expect verdict(line, "3 1\n pop\n") == "2:1: {expected} a space"
  expect verdict(line, "3 2\npop\n") == "3:1: {expected} the end of the file"
}

test "a tag is taken literally, and can be followed by more lines" {
  line = `2 cases { either { "a-z"; x in 1..9 } or { "{;}"; either { "a-z" } or { "-", a[0] in 1..9 } } }`
  expect verdict(line, each("a-z\n5\n\{;}\na-z\n", "\{;}\n-\n\{;}\n-\n")) == "valid"
  expect verdict(line, "a-z 5\n")
    == "1:4: expected the end of the line, but found another value (in case 1)"
  expect verdict(line, "a-z\n5\nb\n") == `3:1: expected "a-z" or "{;}", but found "b" (in case 2)`
}

test "a sum counts each alternative that has its names, in every case" {
  line = `t in 1..3; t cases { q in 1..3; q times { either { "+", k in 1..3, a[k] in 1..9 } `
    + `or { "-", k in 1..3; a[k] distinct in 1..9 } or { "?", x in 1..9 } } }; sum k <= 4`
  expect verdict(line, "2\n2\n+ 2 5 5\n? 9\n1\n- 2\n1 2\n") == "valid"
  expect verdict(line, "2\n2\n+ 2 5 5\n? 9\n1\n- 3\n1 2 3\n")
    == "6:3: the sum of k passes its limit of 4 here, and is 5 over the whole file"
  expect verdict(line, "2\n1\n? 9\n1\n* 1\n")
    == `5:1: expected "+", "-" or "?", but found "*" (in case 2)`
}

test "a sum uses each alternative's own values, in whichever order it reads them" {
  line = `n in 1..9; 4 times { either { "1", l, r in 1..9 } or { "2", r, l in 1..9 } or { "3", l in 1..9; `
    + `either { "a", r in 1..9 } or { "b" } } }; sum n*(r-l) <= 0`
  expect verdict(line, "2\n1 1 2\n2 9 5\n3 1\nb\n3 2\na 4\n")
    == "2:5: the sum of n*(r-l) passes its limit of 0 here, and is 14 over the whole file"
}

fn missing(tag: Str) -> Text { "form \"{tag}\" has to appear at least once, but never does" }

test "a marked alternative has to be taken, and any other mistake is reported first" {
  line = `n, q in 1..5; q times { either { "1", i in 1..n, x in 1..9 } `
    + `or { "2", l in 1..n, r in l..n } at least once }`
  expect verdict(line, each("3 2\n1 2 9\n2 1 3\n", "3 1\n2 2 2\n")) == "valid"
  expect verdict(line, "2 2\n1 2 2\n1 2 2\n") == "4:1: {missing("2")}"
  expect verdict(line, "3 2\n1 4 9\n1 1 1\n") == "2:3: i is 4, but has to be from 1 to 3"
  expect verdict(line, "3 1\n1 1 1\n2 1 1\n") == `3:1: expected the end of the file, but found "2"`
  expect verdict(`0 times { either { "1" } or { "2" } at least once }`, "") == "1:1: {missing("2")}"
}

test "a marked alternative can be in any one case, and is checked after the sums" {
  line = `t in 1..3; t cases { q in 0..3; q times { either { "?" } at least once `
    + `or { "+", k in 1..9 } } }; sum k <= 10`
  expect verdict(line, each("2\n1\n+ 5\n1\n?\n", "2\n1\n?\n0\n")) == "valid"
  expect verdict(line, "2\n1\n+ 5\n0\n") == "5:1: {missing("?")}"
  expect verdict(line, "1\n0\n") == "3:1: {missing("?")}"
  expect verdict(line, "1\n2\n+ 9\n+ 2\n")
    == "4:3: the sum of k passes its limit of 10 here, and is 11 over the whole file"
}

test "the marked tag doesn't count in another choice" {
  line = `either { "1" } or { "2" }; `
    + `either { "1" } or { "2"; either { "1", x in 1..3 } at least once or { "3" } }`
  expect verdict(line, "2\n2\n1 3\n") == "valid"
  expect verdict(line, "1\n1\n") == "3:1: {missing("1")}"
  expect verdict(line, "1\n2\n3\n") == "4:1: {missing("1")}"
}
