// Examples of the tests that are generated for lines with choices.
import ./generate { Request }
import ./kind { Kind }
import ./parse
import ./restrict { NoTestFits }

// Returns the test's lines.
fn made(line: Str, kind: Kind, seed: Int = 1) -> List<Text> {
  file = generate.generate(parse.parse(line), Request { kind, seed, max_bytes: 1_000_000 })
  file.utf8_lossy().lines().map(each => "{each}")
}

fn shown(line: Str, kind: Kind) -> Text { made(line, kind).join("/") }

fn number(line: Str, position: Size) -> Int {
  line.words().get(position)?.to_int() else panic("not a number")
}

fn count_of(lines: [Text], tag: Str) -> Int { lines.count(line => line.cut(' ').0 == tag) }

test "min and max take the alternatives that fit in turn" {
  line = `n in 1..4, q in 1..5; q times { either { "1", l in 1..n, r in l..n } `
    + `or { "2", u in 1..4-n } or { "add", k in 1..3, a[k] in 1..9 } }; sum k <= 5`
  expect shown(line, :max) == "4 5/1 4 4/add 3 9 9 9/1 4 4/add 2 9 9/1 4 4"
  expect shown(line, :min) == "1 1/1 1 1"
}

test "the turns go on through the whole file, and each choice has its own" {
  cases = `3 cases { 2 times { either { "a" } or { "b" } or { "c" } } }`
  expect shown(cases, each(Kind.min, :max)) == "a/b/c/a/b/c"

  nested = `5 times { either { "a"; either { "x" } or { "y" } } or { "b" } }`
  expect shown(nested, each(Kind.min, :max)) == "a/x/b/a/y/b/a/x"
}

test "an alternative is passed over once a sum has no room for it" {
  line = `6 times { either { "a", k in 2..9 } or { "b" } }; sum k <= 12`
  expect shown(line, :max) == "a 9/b/a 3/b/b/b"
}

test "an alternative that needs more than an even share is taken while the sum has room" {
  line = `10 times { x in 1..1; either { "a", k in 50..50 } or { "b", k in 1..1 } }; sum k <= 59`
  expect count_of(made(line, each(Kind.all), each(1..4)), "a") == 1
}

test "earlier values leave room for one alternative, and still vary" {
  line =
    `n in 1..1e9; either { "a", x in 1e8..n, y in n..2e8 } or { "b", x in 3e8..n, y in n..4e8 }`
  expect shown(line, :min) == "100000000/a 100000000 100000000"
  expect shown(line, :max) == "400000000/b 400000000 400000000"
  expect Set.of(List.filled_by(20, seed => number(made(line, :random, seed)[0], 0))).size > 10
  expect made(
    `n in 1..1e9; either { "a", x in n+1..n } or { "b", a[n+1] distinct in 1..n }`,
    :max,
  ) fails NoTestFits {}
}

test "the other kinds mix the alternatives about equally often" {
  line = `900 times { x in 1..9; either { "a" } or { "b", y in 1..x } or { "c", y in x+1..x } or { "d" } }`
  kind = each(Kind.small, :random, :large, :many, :edge)
  lines = made(line, kind)
  expect count_of(lines, "c") == 0
  for tag in ["a", "b", "d"] { expect 240 < count_of(lines, tag) < 360 }
}
