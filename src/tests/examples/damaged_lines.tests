// Changes one character at a time in a line that has every part of the notation.
import /src/kind { Kind }
import /src/parse
import /src/words
import ../helpers/generating { generated }

const line =
  `t in 1..3; t cases { n, q in 2..6; a[n] sorted distinct in -4..2^n; s[1..n] of "a-c"; `
    + `tree on n weights 1..max(q, 3); connected graph on 4 with 5 edges; `
    + `q times { l in 1..|s|, r in l..n*2/1 } }; sum n+q <= 2e1`

const choices = `t in 1..3; t cases { q in 1..4; q times { either { "+", k in 1..q, a[k] in 1..9 } `
  + `or { "-"; either { "x", k in 0..2 } or { "y" } } or { "?" } } }; sum k*q <= 9`

const marked =
  `t in 1..3; t cases { n, q in 0..4; q times { either { "?" } or { "-"; either { "y" } `
    + `or { "x", k in n..2 } at least once } } }; sum k+n <= 9`

fn with_character(whole: Str, at: Size, character: Str) -> Text {
  "{whole[..at]}{character}{whole[at + 1..]}"
}

test "a damaged line is rejected or works, and never crashes" {
  character = each("", " ", "0", "9", "-", "n", "^", "\{", ";", "\"", "é")
  whole = each(line, choices, marked)
  for at in 0..whole.size {
    found = parse.parse(with_character(whole, at, character)) catch e {
      expect with_character(whole, at, character).is_boundary(e.offset)
      continue
    }

    expect words.paragraph(found, :latex).ends_with(".")

    // The generator panics if its own check refuses the test.
    for kind in Kind.all {
      _ = generated(found, kind, seed: at, max_bytes: 10_000) catch _ { continue }
    }
  }
}

test "every number and every rule in the line shows in the paragraph" {
  whole = words.paragraph(parse.parse(line), :plain)
  for at, byte in line.bytes {
    if not byte.is_digit() { continue }
    other = with_character(line, at, if byte == '2' { "3" } else { "2" })
    expect words.paragraph(parse.parse(other), :plain) != whole
  }

  for rule in [
    "sorted",
    "distinct",
    "connected",
    "weights 1..max(q, 3)",
    "-c",
    "; sum n+q <= 2e1",
  ] {
    expect words.paragraph(parse.parse(line.replace(rule, "")), :plain) != whole
  }
}
