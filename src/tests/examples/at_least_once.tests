// Examples of the tests that are generated for lines with `at least once`.
import /src/kind { Kind }
import /src/restrict { NoTestFits, Pin }
import ../helpers/generating { shown }

test "a test that already takes the marked alternative is the same as without the mark" {
  names = `at in 1..2, least in at..3, once in least..4; `
    + `once times { either { "1", x in 1..at } or { "2", y in 1..least } at least once }`
  expect shown(names, :max) == "2 3 4/1 2/2 3/1 2/2 3"

  line = `t in 2..5; t cases { q in 2..9; `
    + `q times { either { "a", k in 1..9 } or { "b", k in 2..9 } at least once } }; sum k <= 99`
  (kind, seed) = (each(Kind.all), each(0..3))
  expect shown(line, kind, seed) == shown(line.replace(" at least once", ""), kind, seed)
}

test "min has just the one round that the marked alternative needs" {
  queries = `q times { either { "1", i in 1..n, x in 1..1e9 } `
    + `or { "2", l in 1..n, r in l..n } at least once }`
  expect shown("n, q in 1..2e5; {queries}", :min) == "1 1/2 1 1"
  expect shown("t in 0..9; t cases \{ n in 1..9, q in 0..9; {queries} }", :min) == "1/1 1/2 1 1"
  expect shown("3 cases \{ n in 1..9, q in 0..9; {queries} }", :min) == "1 0/1 0/1 1/2 1 1"
}

test "the turns go on as usual until the last chance" {
  choice = `either { "a" } or { "b" } or { "c" } or { "d" } at least once`
  kind = each(Kind.min, :max)
  expect shown("3 times \{ {choice} }", kind) == "a/b/d"
  expect shown("3 times \{ x in 1..1; {choice} }", kind) == "1/a/1/b/1/d"
  expect shown("either \{ \"1\" } or \{ \"2\"; {choice} }; either \{ \"d\" } or \{ \"e\" }", kind)
    == "2/d/d"
}

test "a marked alternative inside a query waits for its turn, unless that wouldn't come" {
  queries = `times { either { "a"; either { "x" } or { "y" } or { "z", u in n..3 } at least once } `
    + `or { "b" } }`
  expect shown("n in 1..9; 8 {queries}", :max) == "3/a/x/b/a/y/b/a/z 3/b/a/x/b"
  expect shown("n in 1..9; 6 {queries}", :max) == "3/a/x/b/a/y/b/a/z 3/b"
  expect shown("n in 1..9; 3 {queries}", :max) == "3/a/x/b/a/z 3"
  expect shown("n in 1..9; 2 {queries}", :max) == "3/a/z 3/b"
}

test "an earlier value leaves its extreme for the marked alternative, and only as far as it must" {
  queries = `4 times { either { "b" } or { "a", a[n] sorted distinct in 1..3 } at least once }`
  expect shown("n in 1..1e9; {queries}", :max) == "3/b/a 1 2 3/b/a 1 2 3"
  expect shown("2 cases \{ n in 1..1e9; {queries} }", :max)
    == "1000000000/b/b/b/b/3/a 1 2 3/b/a 1 2 3/b"
  expect shown(`n in 1..9; either { "b" } or { "a", u in 1..n-1, v in u+1..n } at least once`, :min)
    == "2/a 1 2"

  // Without the mark, this test would be too large to make.
  expect shown("n in 1..1e9; c[n] in 7..7; {queries}", :max).starts_with("3/7 7 7/")
}

test "the lengths in the last round go as far as they can" {
  line = `m in 1..9; 1 cases { n in 1..10-m; `
    + `either { "b" } or { "a", a[n] sorted distinct in 1..m } at least once }`
  expect shown(line, :max) == "5/5/a 1 2 3 4 5"
}

test "a sum keeps room for the marked alternative, once" {
  choice = `either { "a", k in 1..9 } or { "b", k in 1..9 } or { "c", k in 50..50 } at least once`
  expect shown("q in 1..1e9; q times \{ {choice} }; sum k <= 53", :max) == "4/a 1/b 1/c 50/a 1"
  expect shown("2 times \{ {choice} }; sum k <= 53", :max) == "a 3/c 50"
  expect shown("2 cases \{ x in 1..1; {choice} }; sum k <= 53", :max) == "1/a 3/1/c 50"
  expect shown(
    "2 times \{ either \{ \"y\", k in 1..9 } or \{ \"z\"; {choice} } }; sum k <= 53",
    :max,
  ) == "y 3/z/c 50"
}

test "a block doesn't lack the marked type because its room is kept for a later one" {
  queries = `2 times { either { "a" } or { "b", k in 5..8-n } at least once }`
  expect shown("n in 1..9; 2 cases \{ {queries} }; sum k <= 5", :max) == "3/a/b 5/a/a"
  expect shown(
    "n in 1..9; 3 cases \{ either \{ \"x\"; {queries} } or \{ \"y\" } }; sum k <= 5",
    :max,
  ) == "3/x/a/b 5/y/x/a/a"
}

test "the large kinds still use up a sum, if the last case has to be small" {
  line = `t in 1..4; t cases { n in 1..9; `
    + `either { "b" } or { "a", x in n..2 } at least once }; sum n <= 18`
  expect shown(line, :max) == "3/9/b/8/b/1/a 2"
  sizes = shown(line, each(Kind.large, :many, :edge), each(0..4))
    .split('/')
    .filter_map(row => row.to_int())
  expect sizes[1..].sum() == 18
}

test "a marked line gives up a case for a length's sake, but gains none" {
  line = `t in 1..9; t cases { n in 7..8; a[n] in 1..1; `
    + `either { "b" } or { "a", x in n..7 } at least once }; `
  expect shown(line + "sum n <= 21", :max) == "2/8/1 1 1 1 1 1 1 1/b/7/1 1 1 1 1 1 1/a 7"
  expect shown(line.replace("n in 7..8", "q in 1..9, n in 7..8") + "sum n <= 21; sum q <= 9", :max)
    == "1/9 7/1 1 1 1 1 1 1/a 7"
}

test "many shares evenly what the last case leaves of a sum" {
  line = `5 cases { n in 1..100; either { "a" } or { "b", x in 90..n } at least once }; `
    + `sum n <= 200`
  expect shown(line, :many, each(0..4)).starts_with("27/a/27/a/28/a/28/a/90/b")
}

test "the marked alternative gets its round where only a mix can pay for them all" {
  line = `2 times { either { "a", x in 1..9 } or { "b", y in 1..9 } `
    + `or { "c", y in 2..9 } at least once }; sum x <= 1; sum y <= 2`
  expect shown(line, each(Kind.all), each(0..4)) is "a 1/c 2" | "c 2/a 1"
}

test "a case can fit only because its last query isn't like the others" {
  line = `t in 1..3; t cases { 3 times { either { "a", k in 0..5, y in 5-k..9 } at least once `
    + `or { "b", k in 2..9 } } }; sum k <= 5; sum y <= 5`
  expect shown(line, :min) == "1/a 0 5/b 2/b 2"
}

test "an earlier value leaves room for what --set holds in the marked alternative" {
  line = `n in 1..9; 2 times { either { "b" } or { "a", x in n..9 } at least once }`
  expect shown(line, :max, pins: [Pin { slot: 1, value: 2 }]) == "2/b/a 2"
}

test "no test is made if the marked alternative can't be taken" {
  choice = `either { "a", x in 1..9 } or { "b", x in 5..9 } at least once`
  kind = each(Kind.all)
  expect shown("0 times \{ {choice} }", kind) fails NoTestFits {}
  expect shown("3 times \{ {choice} }; sum x <= 6", kind) fails NoTestFits {}
  expect shown("3 times \{ {choice} }", kind, pins: [Pin { slot: 0, value: 4 }]) fails NoTestFits {}
  expect shown("q in 0..9; q times \{ {choice} }", kind, pins: [
    Pin { slot: 0, value: 0 },
  ]) fails NoTestFits {}
}
