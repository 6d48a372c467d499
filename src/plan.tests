import ./parse
import ./slots { widest_spans }

// Returns the greatest value of the line's first variable that leaves a way to finish the file.
fn greatest_first(line: Str) -> i128? {
  found = parse.parse(line)
  spans = widest_spans(found, found.variables.map(variable => variable.span))
  solver.nearest(Plan(found, found.items).rules, spans, 0, spans[0].high)
}

test "later items limit an earlier value" {
  expect greatest_first("n in 1..1e9; a[n] distinct in 11..1000") == 990
  expect greatest_first("n in 1..1e9; a[n] in 11..1000") == 1_000_000_000
  expect greatest_first("n in 1..1e9, k in 2*n..1e6") == 500_000
  expect greatest_first("m in 0..1e9, n in 1..100; graph on n with m edges") == 4950
  expect greatest_first("n in 1..1e9, m in 0..100; connected graph on n with m edges") == 101
  expect greatest_first("n in 5..9; a[n] distinct in 1..4") is none
}

test "a limit carries back through a square, past unrelated values" {
  line = "m in 0..1e9, l in 1..1e9, r in l..1e9; n in 1..1e5; graph on n with m edges; sum {each("n^2", "n*n")} <= 1e4"
  expect greatest_first(line) == 4950
}

test "nothing is asked of a value that's never read" {
  expect greatest_first(`n in 1..9, q in 0..9; q times { x in n..3 }`) == 9
  expect greatest_first(`n in 1..9, q in 1..9; q times { x in n..3 }`) == 3
  expect greatest_first("n in 1..9, q in 0..9; a[q] in n..3") == 9
}

test "a sum limits how many rounds there can be" {
  expect greatest_first(`t in 1..1e18; t cases { n in 3..1e18 }; sum n <= 100`) == 33
  expect greatest_first(`t in 1..1e18; t cases { 5 times { n in 3..9 } }; sum n <= 100`) == 6
}

// Returns a choice whose marked alternative has some fields.
fn marked(fields: Str, other: Str = "") -> Text {
  "either \{ \"a\", {fields} } at least once or \{ \"b\"{other} }"
}

test "an earlier value leaves room for the required alternative, and for a round to take it in" {
  choice = marked("a[n] distinct in 1..1000")
  expect greatest_first("n in 1..1e9; {choice}") == 1000
  expect greatest_first("n in 1..1e9; 9 cases \{ 9 times \{ {choice} } }") == 1000
  expect greatest_first("n in 1..9; 9 cases \{ 5-n times \{ {choice} } }") == 4
  expect greatest_first("n in 1..9; 0 times \{ {choice} }") is none
}

test "only one round has to pay for the required alternative" {
  queries = "q in 1..1e9; q times \{ {marked("k in 50..99", ", k in #..9")} }; sum k <= 1000"
  expect greatest_first(queries.replace("#", "0")) == 1_000_000_000
  expect greatest_first(queries.replace("#", "2")) == 476

  cases = "t in 1..1e9; t cases \{ n in 1..99; 3 times \{ {marked("x in 50..n")} } }; sum n <= 1000"
  expect greatest_first(cases) == 951

  split = "q in 1..1e9; q times \{ {marked("x in 1..9", ", y in 2..9")} }; sum x <= 5; sum y <= 8"
  expect greatest_first(split) == 9
}
