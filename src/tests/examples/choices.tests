// Examples of the tests that are generated for lines with choices.
import /src/kind { Kind }
import /src/restrict { NoTestFits }
import ../helpers/generating { made_lines, shown }

fn number(line: Str, position: Size) -> Int {
  line.words().get(position)?.to_int() else panic("not a number")
}

fn count_of(lines: [Text], tag: Str) -> Int { lines.count(line => line.cut(' ').0 == tag) }

test "min and max take the alternatives that fit in turn" {
  line = `n in 1..4, q in 1..5; q times { either { "1", l in 1..n, r in l..n } `
    + `or { "2", u in 1..4-n } or { "add", k in 1..3, a[k] in 1..9 } }; sum k <= 5`
  expect shown(line, :max) == "4 5/1 4 4/add 3 9 9 9/1 4 4/add 2 9 9/1 4 4"
  expect shown(line, :min) == "1 1/1 1 1"
}

test "the turns go on through the whole file, and each choice has its own" {
  cases = `3 cases { 2 times { either { "a" } or { "b" } or { "c" } } }`
  expect shown(cases, each(Kind.min, :max)) == "a/b/c/a/b/c"

  nested = `5 times { either { "a"; either { "x" } or { "y" } } or { "b" } }`
  expect shown(nested, each(Kind.min, :max)) == "a/x/b/a/y/b/a/x"
}

test "an alternative is passed over once a sum has no room for it" {
  line = `6 times { either { "a", k in 2..9 } or { "b" } }; sum k <= 12`
  expect shown(line, :max) == "a 9/b/a 3/b/b/b"
}

test "an alternative that needs more than an even share is taken while the sum has room" {
  line = `10 times { x in 1..1; either { "a", k in 50..50 } or { "b", k in 1..1 } }; sum k <= 59`
  expect count_of(made_lines(line, each(Kind.all), each(1..4)), "a") == 1
}

test "earlier values leave room for one alternative, and still vary" {
  line =
    `n in 1..1e9; either { "a", x in 1e8..n, y in n..2e8 } or { "b", x in 3e8..n, y in n..4e8 }`
  expect shown(line, :min) == "100000000/a 100000000 100000000"
  expect shown(line, :max) == "400000000/b 400000000 400000000"
  expect Set.of(List.filled_by(20, seed => number(made_lines(line, :random, seed)[0], 0))).size > 10
  expect made_lines(
    `n in 1..1e9; either { "a", x in n+1..n } or { "b", a[n+1] distinct in 1..n }`,
    :max,
  ) fails NoTestFits {}
}

test "the other kinds mix the alternatives about equally often" {
  line = `900 times { x in 1..9; either { "a" } or { "b", y in 1..x } or { "c", y in x+1..x } or { "d" } }`
  kind = each(Kind.small, :random, :large, :many, :edge)
  lines = made_lines(line, kind)
  expect count_of(lines, "c") == 0
  for tag in ["a", "b", "d"] { expect 240 < count_of(lines, tag) < 360 }
}

fn tags(lines: [Text]) -> Text {
  Set.of(lines.map(line => "{line.cut(' ').0}")).keys().sorted().join("")
}

fn sum_of(lines: [Text], tags: Str) -> Int {
  lines.sum(line => if tags.contains(line.cut(' ').0) { number(line, 1) } else { 0 })
}

test "a block of queries has equal numbers of those that fit, in an order that the seed sets" {
  line = `300 times { either { "a" } or { "b", x in 1..9 } or { "c", a[2] distinct in 1..1 } or { "d" } }`
  kind = each(Kind.small, :random, :large, :many, :edge)
  lines = made_lines(line, kind)
  expect ["a", "b", "d"].map(tag => count_of(lines, tag)) == [100, 100, 100]
  order = lines.map(each => each[..1]).join("")
  expect order.contains("aaa")
    and order != made_lines(line, kind, 2).map(each => each[..1]).join("")
}

test "an early query leaves room in a sum for the types that haven't come yet" {
  line = `4 times { either { "a", k in 1..9 } or { "b", k in 3..9 } or { "c" } }; sum k <= 8`
  expect shown(line, :max) == "a 5/b 3/c/c"
  expect tags(made_lines(line, each(Kind.all), each(0..6))) == "abc"
}

test "every type is there even if that takes just the right mix under several sums" {
  line = each(
    `10 times { either { "a", x in 1..9 } or { "b", y in 1..9 } or { "c", x, y in 5..9 } }; `
      + `sum x <= 10; sum y <= 10`,
    `9 times { either { "a", x in 1..1, y in 3..3 } or { "b", x in 2..2, y in 1..1 } `
      + `or { "c", x in 6..6, y in 0..0 } }; sum x <= 20; sum y <= 12`,
  )
  expect tags(made_lines(line, each(Kind.all), each(0..6))) == "abc"
}

test "a case goes over its even share of a sum sooner than leave out a type" {
  line = `9 cases { 2 times { either { "a", k in 5..9 } or { "b" } } }; sum k <= 20`
  expect shown(line, :min).starts_with("a 5/b/".repeat(4) + "b/b/")
  expect sum_of(made_lines(line, each(Kind.small, :random, :many), each(0..4))[..8], "a") == 20
}

test "many shares a sum evenly among the queries that add to it" {
  line = `300 times { either { "a", k in 1..99 } or { "b", k in 1..2 } or { "c" } }; sum k <= 1250`
  lines = made_lines(line, :many, each(1..4))
  expect sum_of(lines, "b") == 200 and sum_of(lines, "a") == 1050
  expect lines.all(each => each is "a 10" | "a 11" | "b 2" | "c")
}

test "each alternative can use up a sum of its own" {
  line = `20 times { either { "a", x in 1..99 } or { "b", y in 1..99 } }; sum x <= 20; sum y <= 30`
  lines = made_lines(line, each(Kind.large, :many, :edge, :max), each(0..6))
  expect sum_of(lines, "a") == 20 and sum_of(lines, "b") == 30
}

test "no earlier value holds back a length in an alternative that fits it" {
  line = `m in 1..9, k in 1..9; 2 times { either { "a", j in 1..10-m, a[j] in 1..1 } `
    + `or { "b", b[10-k] in 1..1 } }`
  lines = made_lines(line, each(Kind.large, :many, :edge, :max), each(1..4))
  expect lines[0] == "1 1" and lines[1..].map(each => each.words().count()).sorted() == [10, 11]
  expect shown(line.replace("1..10-m", "10-m..9"), :min) == "9 9/a 1 1/b 1"
}

test "a value doesn't leave its extreme to make an alternative fit" {
  line = `n in 1..9; 2 times { either { "a", # } or { "b" } }`
  expect shown(line.replace("#", "a[n] distinct in 1..3"), :max) == "9/b/b"
  expect shown(line.replace("#", "k in 1..9-n") + "; sum k <= 5", :max) == "9/b/b"
  expect shown(line.replace("#", "k in 2..n, a[k] in 1..9"), :min) == "1/b/b"
}

test "an earlier value leaves room for the queries that add to a sum to use it up" {
  line =
    `l in 1..1e9; 30 times { either { "a", r in l..1e9 } or { "b" } or { "c" } }; sum r-l+1 <= 5e8`
  lines = made_lines(line, each(Kind.large, :many, :edge, :max), each(1..5))
  expect sum_of(lines[1..], "a") - count_of(lines, "a") * (number(lines[0], 0) - 1) == 500_000_000
}

test "under a sum, a query's free value is spread, and the n of its range stays at its greatest" {
  line = `n in 1..1e9; 200 times { either { "?", l in 1..n, r in l..min(l+9, n) } or { "!" } }; `
    + `sum r-l+1 <= 1000`
  lines = made_lines(line, each(Kind.large, :many), each(1..3))
  expect lines[0] == "1000000000" and Set.of(lines).size == 102
}

test "many uses up a sum even if the last rounds don't add to it" {
  choice = `either { "a", k in 1..99 } or { "b", k in 1..2 } or { "c" }`
  line = each(
    "60 times \{ x in 1..9; {choice} }",
    "60 cases \{ 1 times \{ {choice} } }",
    "60 times \{ either \{ \"x\"; {choice} } or \{ \"y\" } }",
    "60 times \{ x in 1..99; {choice.replace("1..99", "1..x")} }",
    "20 cases \{ x in 1..9; 3 times \{ {choice} } }",
  )
  lines = made_lines("{line}; sum k <= 300", :many, each(0..8))
  expect sum_of(lines, "ab") == 300 and count_of(lines, "a") >= 5
}

test "many doesn't leave over what's too little for another query" {
  line = `90 times { either { "a", k in 5..9 } or { "b", k in 5..9 } or { "c" } }; sum k <= 103`
  expect sum_of(made_lines(line, :many, each(0..8)), "ab") == 103
}

test "the large kinds have as few cases as reach a sum, once the alternatives are mixed" {
  line = `t in 1..99; t cases { q in 1..6; q times { either { "a", k in 1..10 } or { "b" } or { "c" } } }`
  (kind, seed) = (each(Kind.large, :edge, :max), each(0..4))
  lines = made_lines("{line}; sum k <= 190", kind, seed)
  expect (lines[0], sum_of(lines, "a")) == ("10", 190)
  expect made_lines("{line}; sum k <= 9999", kind, seed)[0] == "99"
  expect made_lines("{line}; sum k <= 190; sum q <= 42", kind, seed)[0] == "7"

  lone = made_lines(
    `t in 1..99; t cases { x in 1..9; either { "b" } or { "c" } or { "a", k in 1..10 } }; sum k <= 25`,
    kind,
    seed,
  )
  expect sum_of(lone, "a") == 25 and lone.last() == "a 5"
}

test "no case is added once what's left of a sum is too little for any alternative" {
  line = `t in 1..1e9; t cases { 2 times { either { "a", k in 5..9 } or { "b" } } }; sum k <= 20`
  expect shown(line, :max) == "2/a 9/b/a 9/b"
}

test "large and edge keep the mix even, if a sum has room for that after the largest query" {
  line =
    `300 times { either { "a", k in 1..400, a[k] in 1..9 } or { "b" } or { "c" } }; sum k <= 1000`
  lines = made_lines(line, each(Kind.large, :edge), each(0..4))
  sizes = lines.filter(each => each.starts_with("a")).map(each => number(each, 1))
  expect sizes[..4] == [400, 400, 103, 1] and sizes.size == 100 and sizes.sum() == 1000
}

test "one type of query doesn't use up a sum before another's length has reached its limit" {
  choice = `either { "a", k in 1..99 } or { "b", k in 3..8, b[k] in 9..9 }`
  expect shown("2 times \{ {choice} }; sum k <= 50", :max) == "a 42/b 8 9 9 9 9 9 9 9 9"
  expect shown("2 times \{ x in 1..1; {choice} }; sum k <= 50", :max)
    == "1/a 42/1/b 8 9 9 9 9 9 9 9 9"

  // Nothing is kept for a type that the later rounds leave no room for.
  expect shown("4 times \{ x in 1..1; {choice} }; sum k <= 5", :max) == "1/a 2/1/a 1/1/a 1/1/a 1"
}

test "no case is added to use up a sum, if that would keep a second type's length from its limit" {
  choice = `either { "a", k in 3..8, a[k] in 1..9 } or { "b", k in 3..8, b[k] in 1..9 }`
  line =
    "t in 1..9; t cases \{ {each(copy choice, "x in 1..9; {choice}", "2 times \{ {choice} }")} }"
  (kind, seed) = (each(Kind.large, :edge, :max), each(0..3))
  lines = made_lines("{line}; sum k <= 17", kind, seed)
  expect (sum_of(lines, "a"), sum_of(lines, "b")) == (8, 8)
  expect sum_of(made_lines("{line}; sum k <= 22", kind, seed), "ab") == 22
}

test "choices can be nested deeply" {
  opening = `either { "a", k in 1..n, a[k] in 1..9 } or { "b"; `.repeat(40)
  expect shown("n in 1..2; {opening} k in 1..9 {"}".repeat(40)}; sum k <= 9", :max) == "2/a 2 9 9"
}

test "cases that are each one of several types are no more than an even mix needs" {
  line = `t in 1..1e4; t cases { either { "a", n in 1..10 } or { "b" } or { "c" } }; sum n <= 2000`
  lines = made_lines(line, each(Kind.large, :edge, :max), each(0..8))
  expect 598 <= number(lines[0], 0) <= 601 and sum_of(lines, "a") == 2000
}

test "queries with sums of their own fill a block together, where none could alone" {
  queries = `q times { either { "a", x in 1..9 } or { "b", y in 1..9 } or { "c", y in 2..9 } }`
  expect shown("q in 2..2; {queries}; sum x <= 1; sum y <= 1", :min) == "2/a 1/b 1"
  expect made_lines("q in 3..3; {queries}; sum x <= 1; sum y <= 1", :min) fails NoTestFits {}

  kind = each(Kind.large, :many, :edge, :max)
  lines = made_lines("q in 1..1e9; {queries}; sum x <= 500; sum y <= 700", kind)
  expect (lines[0], count_of(lines, "a"), count_of(lines, "b")) == ("1200", 500, 700)

  cases =
    made_lines("t in 1..1e9; t cases \{ q in 4..9; {queries} }; sum x <= 20; sum y <= 20", :many)
  expect cases[0] == "10" and sum_of(cases, "abc") == 40
}
