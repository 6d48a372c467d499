import ./span { Span }

// Returns the column and the message with which a line is rejected.
fn refusal(line: Str) -> Text {
  _ = parse(line) catch e { return "{e.column}: {e.message}" }
  "accepted"
}

test "arithmetic has the usual precedence" {
  expect constant("2e5") == 200_000 and constant("2*10^5") == 200_000
  expect constant("10^9+7") == 1_000_000_007 and constant("-10^2") == -100
  expect constant("10-3-2") == 5 and constant("10-(3-2)") == 9 and constant("2^3^2") == 512
  expect constant("7*3/2") == 10 and constant("-7/2") == -4
  expect constant("min(3, max(1, 2))") == 2
  expect constant("2^64-1") == 18_446_744_073_709_551_615
}

test "a bound may depend on earlier values" {
  found = parse("n, m in 1..10; k in n..n*m")
  expect found.variables.map(variable => variable.name) == ["n", "m", "k"]
  expect found.variables[2].span == Span { low: 1, high: 100 }
}

test "a bound can't mention a value that hasn't been read" {
  unread = "hasn't been read yet, and a bound may only mention earlier values"
  expect refusal("k in 1..n, n in 1..9") == "9: n {unread}"
  expect refusal("k in min(1, 2*n)..9; n in 1..9") == "15: n {unread}"
  expect refusal("n in 1..n") == "9: n {unread}"
  expect refusal("n, m in 1..n") == "12: n {unread}"
  expect refusal("n in 1..N") == "9: N {unread}"
}

test "a bound has to have a value in every test" {
  expect refusal("k in 0..9, x in 1..9/k") == "20: this can divide by a number below 1"
  expect refusal("k in 0..9, x in 1..9/max(k, 1)") == "accepted"
  expect refusal("k in 0..9, x in 0..2^(k-1)")
    == "20: this can have a negative number on one side of ^"
  expect refusal("n in 1..10^37")
    == "9: this can go beyond 10^36, which is the most that a bound may reach"
  expect refusal("n in 1..{"(".repeat(5000)}") == "9: this is nested too deeply"
  expect refusal("n in 1..1{"+1".repeat(5000)}") == "9: this is nested too deeply"
}

test "other mistakes are pointed out" {
  expect refusal("") == "1: expected a name"
  expect refusal("n 1..5") == "3: expected \"in\""
  expect refusal("n in 5..1") == "6: this range is always empty"
  expect refusal("n in 1..2n") == "9: expected a number such as 200000 or 2e5, up to 10^36"
  expect refusal("n in 1..5 m") == "11: expected a semicolon, a comma or the end of the line"
  expect refusal("n in 1..5; n in 1..5") == "12: the name n is already in use"
  expect refusal("n, n in 1..5") == "4: the name n is already in use"
  expect refusal("max in 1..5") == "1: max is a keyword, and can't be a name"
}

test "arrays and words have names, but aren't numbers" {
  expect refusal("a[3] in 1..9; k in 1..a") == "23: a isn't a single number"
  expect refusal("a[3] in 1..9; k in 1..|a|") == "23: |a| can only be the length of a string"
  expect refusal("a[3] in 1..9; a in 1..9") == "15: the name a is already in use"
  expect refusal(`s[1..9] of "a"; k in 1..|s|`) == "accepted"
  expect refusal(each(`k in 1..|s|; s[1..9] of "a"`, `s[   1..|s|] of "a"`))
    .starts_with("9: |s| hasn't been read yet")
  expect refusal("a[n] in 1..9; n in 1..9").starts_with("3: n hasn't been read yet")
  expect refusal("a[3] in 1..n; n in 1..9").starts_with("12: n hasn't been read yet")
}

test "mistakes in arrays and words" {
  expect refusal("a[-1] in 1..9") == "3: nothing can have this length"
  expect refusal("a[1..2] in 1..9") == "3: only a string's length can be a range"
  expect refusal(`s[1] of "z-a"`) == "9: the range z-a is backward"
  expect refusal(each(`s[1] of ""`, `s[1] of "a b"`, `s[1] of "é"`))
    == "9: expected some printable ASCII characters, without spaces"
}

test "a range is allowed just among digits, small letters or capitals, or if it's !-~" {
  sorts = ["0123456789", "abcdefghijklmnopqrstuvwxyz", "ABCDEFGHIJKLMNOPQRSTUVWXYZ"]
  printable = List.filled_by(94, step => u8(33 + step)).filter(letter => letter != '"')
  (before, after) = each(("", ""), ("a-c", "-"), ("_0-9", "x-z"))
  for first in printable {
    for last in printable {
      range = "{Char(first)}-{Char(last)}"
      expected: Text = if range == "!-~" {
        "accepted"
      } else if sorts.any(sort => sort.has(first) and sort.has(last)) {
        if first <= last { "accepted" } else { "9: the range {range} is backward" }
      } else {
        "9: the range {range} isn't allowed: its ends have to be both digits, both small letters "
          + "or both capitals, unless it's !-~. If you meant the dash itself, write the dash last"
      }

      expect refusal("s[1] of \"{before}{range}{after}\"") == expected
    }
  }
}

test "a block sees the values around it, and keeps its own" {
  expect refusal(`n in 1..9; n-1 times { l in 1..n; l times { r in l..n } }`) == "accepted"
  expect refusal(`2 times { n in 1..9 }; k in 1..n`)
    == "32: n is read in a block that has ended, so it has no one value here"
  expect refusal(`2 times { n in 1..9 }; 2 times { k in 1..n }`).starts_with("42: n is read in")
  expect refusal(`t cases { t in 1..9 }`).starts_with("1: t hasn't been read yet")

  // In the second case, n would have a value left over from the first.
  expect refusal(`2 cases { k in 1..n; n in 1..9 }`).starts_with("19: n hasn't been read yet")
}

test "mistakes in blocks" {
  expect refusal(`2 { n in 1..9 }`) == `3: expected "cases" or "times"`
  expect refusal(`2 times { n in 1..9`) == "20: expected a semicolon, a comma or }"
  expect refusal(`2 times { }`) == "11: expected a name"
  expect refusal(`1 times {`.repeat(500)).ends_with("this is nested too deeply")
}

test "mistakes in sums" {
  expect refusal(`sum n <= 9; 2 cases { n in 1..9 }`).starts_with("5: n hasn't been read yet")
  expect refusal(`2 cases { n in 1..9; sum n <= 9 }`)
    == "22: a sum covers the whole file, so write it after the closing brace"
  expect refusal(`2 times { n in 1..9 }; 2 times { m in 1..9 }; sum n+m <= 9`)
    == "51: this mixes values from different blocks"
  expect refusal("n in 1..9; sum 3 <= 9") == "16: a sum has to mention a value"
  expect refusal("n in 1..9; sum n <= {each("n", "-1")}")
    == "21: the limit on a sum has to be a fixed number, from 0 up"
}

test "mistakes in trees and graphs" {
  expect refusal("tree on n; n in 1..9").starts_with("9: n hasn't been read yet")
  expect refusal("graph on 5 with m edges").starts_with("17: m hasn't been read yet")
  expect refusal("tree on 5 weights 1..w").starts_with("22: w hasn't been read yet")
  expect refusal("graph on 5") == `11: expected "with"`
  expect refusal("connected tree on 5") == `11: expected "graph"`
  expect refusal("tree on 10^19") == "9: a count of vertices has to stay within 10^18"
}

test "a choice goes wherever a block can, and holds whatever a block can" {
  choice = `either { "1", x in 1..9; tree on x; x times { either { "a" } or { "b"; y in 1..x } } } or { "2" }`
  expect refusal(each(choice, "n in 1..9; {choice}; m in 1..n", "2 cases \{ {choice} }"))
    == "accepted"
}

test "either and or still work as names" {
  expect refusal(`either, or in 1..9; either times { x in 1..or }; or cases { y in 1..either }`)
    == "accepted"
  expect refusal(`either[3] in 1..9; either { "1", or in 1..9 } or { "2", or[2] in 1..9 }`)
    == "accepted"
}

test "mistakes in choices" {
  expect refusal(`either { "1" }`) == `15: expected "or", and another alternative`
  expect refusal(`either { "1" } or { "2" } or { "1" }`)
    == `32: this choice already has the tag "1"`
  expect refusal(`either { x in 1..9 } or { "2" }`) == "10: expected a tag in quotes"
  expect refusal("either \{ \"{each("", "a b", "é")}\" } or \{ \"2\" }")
    == "10: expected some printable ASCII characters, without spaces"
  expect refusal(`either { "1" x in 1..9 } or { "2" }`) == "14: expected a semicolon, a comma or }"
  expect refusal(`either { "1", } or { "2" }`) == "15: expected a name"
  expect refusal(`either { "1", x in 1..9; sum x <= 9 } or { "2" }`).starts_with("26: a sum covers")
  expect refusal(`either { "1"; `.repeat(500)).ends_with("this is nested too deeply")
}

test "an alternative keeps its own values" {
  ended = "l is read in an alternative that has ended, so it has no value here"
  expect refusal(`3 times { either { "1", l in 1..9 } or { "2", r in l..9 } }`) == "52: {ended}"
  expect refusal(`either { "1", l in 1..9 } or { "2", l in 1..9 }; r in l..9`) == "55: {ended}"
  expect refusal(`either { "1", l in 1..9 } or { "2", l in 1..l }`) == "45: {ended}"
}

test "only the alternatives of one choice may share a name" {
  choice = `either { "1", x in 1..9 } or { "2", x[2] in 1..9 } or { "3"; either { "1", x in 1..2, y in 1..x } or { "2" } }`
  expect refusal(choice) == "accepted"
  expect refusal(
    each(
      "x in 1..9; {choice}",
      "{choice}; x in 1..9",
      "{choice}; {choice}",
      `either { "1" } or { "2", x in 1..9; x in 1..9 }`,
    )
  ).ends_with("the name x is already in use")
}

test "a sum needs an alternative that has all of its names" {
  none_has = "no one alternative has all of these values at once"
  split = `3 times { either { "1", l in 1..9 } or { "2", r in 1..9 } }`
  expect refusal("{split}; sum l+r <= 20") == "66: {none_has}"
  expect refusal("{split}; k in 1..9; sum l+k <= 20") == "77: {none_has}"
  expect refusal("k in 1..9; {split}; sum l+k <= 20; sum r <= 9") == "accepted"
}

test "a sum is rejected sooner than leave out an alternative that has all of its names" {
  line = `either { "1", x, y in 1..9 } or { "2"; # }; sum x+y <= 9`
  skipped =
    each("x in 1..9, y[2] in 1..9", `x in 1..9, y[2] of "a"`, `2 times { x in 1..9 }; y in 1..9`)
  expect refusal(line.replace("#", skipped))
    .ends_with("an alternative has all of these names, but not as numbers that it knows at once")

  lacking = each("y[2] in 1..9", `either { "a", x in 1..9 } or { "b", y in 1..9 }`)
  expect refusal(line.replace("#", lacking)) == "accepted"
}

test "a term has to have a value in each alternative that it counts, and in no other" {
  choice = `either { "1", x in 0..9 } or { "2", x, y in 1..9 } or { "3", x in 0..9, z in 1..9 }`
  expect refusal("{choice}; sum y/x <= 9") == "accepted"
  expect refusal("{choice}; sum z/x <= 9").ends_with("this can divide by a number below 1")
  expect refusal("{choice}; sum x{"+x".repeat(50_000)} <= 9").ends_with("this is nested too deeply")
}

test "one alternative of any choice can be marked" {
  expect parse(`either { "1" } or { "2" }`).required is none
  expect parse(`either { "1" } at least once or { "2" }`).required
    == Required { choice: 0, tag: "1" }
  expect parse(`either { "1"; either { "1" } or { "2" }at  least once } or { "2" }`).required
    == Required { choice: 1, tag: "2" }
  expect parse(`either { "1"; either { "1" } or { "2" } } at least once or { "2" }`).required
    == Required { choice: 0, tag: "1" }
}

test "a line has only one mark, and only after an alternative" {
  second = `a line can only say "at least once" of one alternative`
  marked = `either { "1" } or { "2" } at least once`
  expect refusal(`3 times { either { "1" } at least once or { "2" } at least once }`)
    == "51: {second}"
  expect refusal("{marked}; {marked}") == "68: {second}"
  expect refusal("either \{ \"1\"; {marked} } at least once or \{ \"2\" }") == "57: {second}"
  expect refusal("{marked} at least once") != "accepted"
  expect refusal(`3 times { either { "1" } or { "2" } } at least once`) != "accepted"
  expect refusal(`either { "1" } or { "2" } at once`) == `30: expected "least"`
  expect refusal(`either { "1" } or { "2" } at least twice`) == `36: expected "once"`
}

test "at, least and once still work as names" {
  line = `either { "1" } or { "2" }; at in 1..2, least in at..3, once in least..4; `
    + `once times { either { "1", x in 1..at } or { "2", y in 1..least } at least once }`
  expect refusal(line) == "accepted"
}
