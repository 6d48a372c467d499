import random
import ./parse

fn plain(line: Str) -> Text { paragraph(parse.parse(line), :plain) }

test "the spec's example, with cases and a sum" {
  line = `t in 1..1e4; t cases { n in 1..2e5; a[n] distinct in 1..1e9; tree on n }; sum n <= 2e5`
  expect plain(line)
    == [
      "The first line contains an integer t (1 ≤ t ≤ 10^4).",
      "Then there are t test cases.",
      "In each test case, the first line contains an integer n (1 ≤ n ≤ 2·10^5).",
      "The next line contains an array a of n distinct integers (1 ≤ a_i ≤ 10^9).",
      "Each of the next n - 1 lines contains two integers from 1 to n, the ends of an edge.",
      "The edges are undirected, and form a tree on n vertices.",
      "The sum of n over all test cases does not exceed 2·10^5.",
    ].join(" ")
}

test "numbers on a line are listed together" {
  expect plain("n, m in 1..9, k in 0..n*m; sum n*m <= 50")
    == "The only line contains three integers n, m and k (1 ≤ n, m ≤ 9; 0 ≤ k ≤ n·m). "
      + "The value of n·m does not exceed 50."
  expect plain("k in 2..2, a[k] sorted in 1..9, x in 0..1")
    == "The only line contains an integer k (k = 2), then an array a of k integers in "
      + "non-decreasing order (1 ≤ a_i ≤ 9), then an integer x (0 ≤ x ≤ 1)."
}

test "an array's index isn't one of the line's names" {
  expect plain("i in 1..9; a[1] sorted distinct in 1..i")
    .ends_with("an array a of 1 distinct integer in increasing order (1 ≤ a_j ≤ i).")

  others = "j, k, l, m, n, o, p, q, r, s, t, u, v, w, x, y, z in 1..9"
  expect plain("i, {others}; a[1] in 1..i").ends_with("(1 ≤ a_\{ii} ≤ i).")
  expect plain("i, ii, {others}; a[1] in 1..i").ends_with("(1 ≤ a_\{iii} ≤ i).")
  expect plain("{others}; i[1] in 1..9").ends_with("(1 ≤ i_i ≤ 9).")
}

test "an array beside a value named i isn't written like a matrix's diagonal" {
  expect plain(`n, q in 1..2e5; a[n] in 1..1e9; q times { i in 1..n, x in 1..1e9 }`)
    == [
      "The first line contains two integers n and q (1 ≤ n, q ≤ 2·10^5).",
      "The next line contains an array a of n integers (1 ≤ a_j ≤ 10^9).",
      "Each of the next q lines contains two integers i and x (1 ≤ i ≤ n; 1 ≤ x ≤ 10^9).",
    ].join(" ")
  expect paragraph(parse.parse("n in 1..9; a[n] in 1..9; b[n] in 0..n; i, j in 1..n"), :latex)
    == [
      `The first line contains an integer $n$ ($1 \le n \le 9$).`,
      `The next line contains an array $a$ of $n$ integers ($1 \le a_k \le 9$).`,
      `The next line contains an array $b$ of $n$ integers ($0 \le b_k \le n$).`,
      `The next line contains two integers $i$ and $j$ ($1 \le i, j \le n$).`,
    ].join(" ")
}

test "an array's index is the first letter from i that names nothing, anywhere in the line" {
  var rng = random.new(each(0..4))
  letters = "ijklmnopqrstuvwxyz"
  for free in 0..letters.size {
    var items: List<Text> = ["a[2] in 1..9"]
    for at, letter in letters.bytes {
      if at == free or at > free and rng.below(2) == 0 { continue }
      field = ["# in 1..9", "#[2] in 1..9", `#[1..2] of "01"`][rng.below(3)]
      place = ["#", `2 cases { # }`, `either { "1" } or { "2"; 2 times { # } }`][rng.below(3)]
      items.push(place.replace("#", field.replace("#", "{Char(letter)}")))
    }

    rng.shuffle(edit items)
    line = items.join("; ")
    for notation in Notation.all {
      subscripts = paragraph(parse.parse(line), notation).split('_').map(rest => "{rest[..2]}")
      expect (line, Set.of(subscripts[1..]).keys()) == (line, ["{Char(letters[free])} "])
    }
  }
}

test "strings" {
  expect plain(`3 times { s[4] of ".#" }`)
    == `Each of the first 3 lines contains a string s of length 4 made of the characters "." and "#".`
  expect plain(`s[1..9] of "a-z?"`)
    == `The only line contains a string s (1 ≤ |s| ≤ 9) made of the characters "a" to "z" and "?".`
  expect plain(`s[1..9] of "a-a0-9-"`).ends_with(`the characters "a", "0" to "9" and "-".`)
}

test "graphs" {
  expect plain("connected graph on 5 with 6 edges weights -9..9")
    == [
      "Each of the first 6 lines contains two integers from 1 to 5, the ends of an edge,",
      "then its weight, an integer from -9 to 9. The edges are undirected, and form a",
      "connected graph on 5 vertices with no self-loops or multiple edges.",
    ].join(" ")
  expect plain("graph on 5 with 1 edges").contains("form a graph on 5 vertices")
}

test "it's clear where a group ends" {
  expect plain(`2 times { k in 1..9; k times { x in 1..k } }; y in 0..1; sum k <= 9`)
    == [
      "There are 2 groups of lines. In each group, the first line contains an integer k (1 ≤ k ≤ 9).",
      "Each of the next k lines contains an integer x (1 ≤ x ≤ k).",
      "After the 2 groups of lines, the next line contains an integer y (0 ≤ y ≤ 1).",
      "The sum of k over the whole input does not exceed 9.",
    ].join(" ")
}

test "it's clear which of two like groups has ended" {
  inner = `2 times { x in 1..9; y in 1..9 }`
  last = "the next line contains an integer z (0 ≤ z ≤ 1)."
  expect plain("2 times \{ {inner}; z in 0..1 }").ends_with("After the 2 groups of lines, {last}")
  expect plain("2 times \{ {inner} }; z in 0..1")
    .ends_with("After the 2 groups of lines, and the 2 groups of lines around that, {last}")
}

expect paragraph(parse.parse("n in 1..2e5; a[n] in 1..n"), :latex)
  == `The first line contains an integer $n$ ($1 \le n \le 2 \cdot 10^{5}$). `
    + `The next line contains an array $a$ of $n$ integers ($1 \le a_i \le n$).`

test "a choice of single lines takes one sentence" {
  line = `n, q in 1..5; q times { either { "1", l in 1..n, r in l..n } `
    + `or { "2", l in 0..n, x in 1..9 } or { "pop" } }`
  expect plain(line)
    == [
      "The first line contains two integers n and q (1 ≤ n, q ≤ 5).",
      `Each of the next q lines has one of these forms:`,
      `"1" followed by two integers l and r (1 ≤ l ≤ n; l ≤ r ≤ n);`,
      `"2" followed by two integers l and x (0 ≤ l ≤ n; 1 ≤ x ≤ 9); or "pop" alone.`,
    ].join(" ")
  expect plain(`either { "a", x in 1..9 } or { "b" }; sum x <= 5`)
    == `The only line has one of these forms: "a" followed by an integer x (1 ≤ x ≤ 9); or "b" alone. `
      + `The sum of x over the whole input, counting only form "a", does not exceed 5.`
}

test "it's clear where each longer alternative ends, and which ones a sum counts" {
  line = `2 cases { either { "+", k in 1..3 } or { "-"; either { "+", k in 1..2 } or { "?" } }; `
    + `z in 0..1 }; sum k <= 4`
  expect plain(line)
    == [
      `There are 2 test cases. In each test case, the first part takes one of the forms "+" or "-".`,
      `In form "+", the only line contains "+" followed by an integer k (1 ≤ k ≤ 3).`,
      `That ends form "+". In form "-", the first line contains "-" alone.`,
      `The next line has one of these forms: "+" followed by an integer k (1 ≤ k ≤ 2); or "?" alone.`,
      `That ends form "-". The next line contains an integer z (0 ≤ z ≤ 1).`,
      `The sum of k over all test cases, counting only form "+" and form "+" within form "-",`,
      `does not exceed 4.`,
    ].join(" ")
}

expect paragraph(parse.parse(`either { "a_%" } or { "\n~" }`), :latex)
  == `The only line has one of these forms: \texttt{a\_\%} alone; `
    + `or \texttt{\textbackslash{}n\textasciitilde} alone.`

test "the paragraph ends with the form that has to appear" {
  line = `n, q in 1..3; q times { either { "1", x in 1..n } `
    + `or { "2", l in 1..n, r in l..n } at least once }; sum x <= 5`
  expect plain(line)
    == [
      "The first line contains two integers n and q (1 ≤ n, q ≤ 3).",
      `Each of the next q lines has one of these forms: "1" followed by an integer x (1 ≤ x ≤ n);`,
      `or "2" followed by two integers l and r (1 ≤ l ≤ n; l ≤ r ≤ n).`,
      `The sum of x over the whole input, counting only form "1", does not exceed 5.`,
      `Form "2" appears at least once in the whole input.`,
    ].join(" ")

  marks = `q in 1..3; q times { either { "#", x in 1..5 } at least once or { "add" } }`
  expect paragraph(parse.parse(marks), :latex)
    == [
      `The first line contains an integer $q$ ($1 \le q \le 3$).`,
      `Each of the next $q$ lines has one of these forms:`,
      `\texttt{\#} followed by an integer $x$ ($1 \le x \le 5$); or \texttt{add} alone.`,
      `Form \texttt{\#} appears at least once in the whole input.`,
    ].join(" ")
}

test "the paragraph says which form is meant, if more than one choice has its tag" {
  line = `either { "1" } or { "2"; either { "1" } # or { "3" } % }`
  ending = "appears at least once in the whole input."
  expect plain(line.replace("#", "at least once").replace("%", ""))
    .ends_with("Form \"1\" from the 2nd list of forms above {ending}")
  expect plain(line.replace("#", "").replace("%", "at least once")).ends_with("Form \"3\" {ending}")
}

expect [1, 2, 3, 4, 11, 12, 13, 21, 112].map(number => ordinal(number)).join(" ")
  == "1st 2nd 3rd 4th 11th 12th 13th 21st 112th"
