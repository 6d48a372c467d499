// Reads the paragraph for a random line as a contestant would, and compares what it says with the
// model. Both become a list of facts, in which each formula is worked out for the same values.
import ./bounds { name_bytes }
import ./formula { Notation }
import ./invent { Inventor }
import ./model { Bound, Entry, Model, Part }
import ./parse
import ./words

fn entry_fact(entry: Entry, values: Map<Text, Int>) -> Text {
  match entry {
    :scalar(name, low, high) => "number {name} in {low.value(values)}..{high.value(values)}"
    :letters(name, low, high) =>
      "string |{name}| in {low.value(values)}..{high.value(values)} of \"0\" to \"2\""
    :list(name, length, low, high, rules) =>
      "array {name}_i in {low.value(values)}..{high.value(values)}, {length.value(values)} {rules}"
  }
}

fn part_facts(part: Part, values: Map<Text, Int>) -> List<Text> {
  match part {
    :row(entries) => [entries.map(entry => entry_fact(entry, values)).join("; ")]
    :repeated(:fixed(1), "times", [:row(entries)]) => part_facts(:row(entries), values)
    :repeated(count, word, inner) => {
      opening: List<Text> = ["{count.value(values)} {word}"]
      opening + inner.flat_map(each => part_facts(each, values)) + ["end"]
    }
    :network(sort, vertices, edges, weights) => {
      n = vertices.value(values)
      var fact = "{if sort == "tree" { n - 1 } else { edges.value(values) }} edges in 1..{n}"
      if weights is some((low, high)) {
        fact += " weighing {low.value(values)}..{high.value(values)}"
      }

      [fact, "{sort} on {n}{if sort == "tree" { "" } else { ", simple" }}"]
    }
  }
}

fn model_facts(model: Model, values: Map<Text, Int>) -> List<Text> {
  model.parts.flat_map(part => part_facts(part, values)) + model.sums.map(sum => {
    is_once =
      model.parts.any(part => part is :row(row) and row.any(each => each.name() == sum.last))
    "{if is_once { "value" } else { "sum" }} {sum.term.value(values)} <= {sum.limit}"
  })
}

// Returns what stands for each # in a pattern, or none if the text doesn't fit it.
fn blanks(text: Str, pattern: Str) -> List<Text>? {
  pieces = pattern.split('#').list()
  var rest = try (try text.strip_prefix(pieces[0])).strip_suffix(pieces[pieces.size - 1])
  var found = List<Text>()
  for piece in pieces[1..pieces.size - 1] {
    (blank, after) = rest.cut_text(piece)
    found.push(blank)
    rest = try after
  }

  found + [rest]
}

// Like `blanks`, for a text that has to fit one of the patterns.
fn filled(text: Str, patterns: [Str]) -> List<Text> {
  patterns.filter_map(pattern => blanks(text, pattern)).first() else panic("can't read: {text}")
}

type Contestant {
  values: Map<Text, Int>,
  facts: List<Text> = [],
  open_blocks: List<Text> = [],  // These are as the paragraph words them, such as "t test cases".
}

fn Contestant.value(self, formula: Str) -> i128 {
  var arithmetic = "", name = ""
  for letter in "{formula.replace("·", "*").replace("⌊", "(").replace("⌋", ")")} ".bytes {
    if name_bytes.has(letter) or letter == '|' {
      name.push(letter)
    } else {
      arithmetic += if @values.get(name) is some(value) { "({value})" } else { name }
      arithmetic.push(letter)
      name = ""
    }
  }

  parse.constant(arithmetic) catch _ { panic("can't work out: {formula}") }
}

// Reads `1 ≤ n, m ≤ 9` or `n = 1`, and returns a limit for each name.
fn Contestant.limits(self, text: Str) -> List<Text> {
  if blanks(text, "# = #") is some([names, only]) { return @limits("{only} ≤ {names} ≤ {only}") }
  [low, names, high] = filled(text, ["# ≤ # ≤ #"])[..] else panic("three blanks")
  names.split_text(", ").map(name => "{name} in {@value(low)}..{@value(high)}")
}

fn Contestant.phrase(self, text: Str) -> List<Text> {
  if blanks(text, "a string # of length # made of the characters #")
      is some([name, size, letters]) {
    return ["string {@limits("|{name}| = {size}")[0]} of {letters}"]
  }

  if blanks(text, "a string # (#) made of the characters #") is some([name, limit, letters]) {
    expect @limits(limit)[0].starts_with("|{name}| ")
    return ["string {@limits(limit)[0]} of {letters}"]
  }

  if blanks(text, "an array # of # integer#(#)") is some([name, amount, order, limit]) {
    expect @limits(limit)[0].starts_with("{name}_i ")
    var rules = List<Str>()
    if order.contains("creasing order") { rules.push("sorted") }
    if amount.ends_with(" distinct") { rules.push("distinct") }
    expect order.contains(" increasing") == (rules.size == 2)
    length = @value(amount.trim_suffix(" distinct"))
    return ["array {@limits(limit)[0]}, {length} {rules.join(" ")}"]
  }

  [amount, listed, limit] =
    filled(text, ["# integers # (#)", "# integer # (#)"])[..] else panic("three blanks")
  limits = limit.split_text("; ").map(each => @limits(each)).join([])
  expect listed.replace(" and ", ", ") == limits.map(each => each.cut(' ').0).join(", ")
  expect amount == (["an", "two", "three", "four", "five"].get(limits.size - 1) else "the")
  limits.map(each => "number {each}")
}

fn Contestant.lines(edit self, count: Str, contents: Str) {
  if blanks(contents, "two integers from # to #, the ends of an edge#") is some([low, high, rest]) {
    var fact = "{@value(count)} edges in {@value(low)}..{@value(high)}"
    if blanks(rest, ", then its weight, an integer from # to #") is some([least, most]) {
      fact += " weighing {@value(least)}..{@value(most)}"
    }

    @facts.push(fact)
    return
  }

  row = contents.split_text(", then ").map(each => @phrase(each).join("; ")).join("; ")
  @facts.append(if count == "1" { [row] } else { ["{@value(count)} times", row, "end"] })
}

// A block's wording is taken to mean the innermost that has it.
fn Contestant.close(edit self, wording: Str) {
  loop {
    closed = @open_blocks.pop() else panic("there are no {wording}")
    @facts.push("end")
    if closed == wording { return }
  }
}

fn Contestant.sentence(edit self, text: Str) {
  for wording in copy @open_blocks {
    rest = text.strip_prefix("after the {wording}, ")
      else text.strip_prefix("and the {wording} around that, ")
      else continue
    @close(wording)
    return @sentence(rest)
  }

  if blanks(text, "in each #, #") is some([noun, rest]) {
    expect @open_blocks[@open_blocks.size - 1].contains(noun)
    @sentence(rest)
  } else if blanks(text.trim_prefix("then "), "there # #") is some([_, wording]) {
    count = filled(wording, ["# test case#", "# group#"])[0]
    @facts.push("{@value(count)} {if wording.contains("case") { "cases" } else { "times" }}")
    @open_blocks.push(wording)
  } else if blanks(text, "each of the # # lines contains #") is some([_, count, contents]) {
    @lines(count, contents)
  } else if blanks(text, "the # line contains #") is some([_, contents]) {
    @lines("1", contents)
  } else if blanks(text, "the edges are undirected, and form a # on # vert#")
      is some([sort, n, rest]) {
    is_simple = rest.ends_with(" with no self-loops or multiple edges")
    @facts.push("{sort} on {@value(n)}{if is_simple { ", simple" } else { "" }}")
  } else {
    found = filled(text, ["the # of # over # does not exceed #", "the # of # does not exceed #"])
    @close_all()
    @facts.push("{found[0]} {@value(found[1])} <= {@value(found[found.size - 1])}")
  }
}

fn Contestant.close_all(edit self) {
  while @open_blocks.pop() is not none { @facts.push("end") }
}

fn stated_facts(paragraph: Str, values: Map<Text, Int>) -> List<Text> {
  var contestant = Contestant { values }
  for sentence in paragraph.trim_suffix(".").split_text(". ") {
    contestant.sentence("{sentence[..1].lower_ascii()}{sentence[1..]}")
  }

  contestant.close_all()
  contestant.facts
}

fn without_latex(paragraph: Str) -> Text {
  var text: Text = paragraph
  for (command, fence) in [(`\mathit{`, ""), (`\texttt{`, "\"")] {
    while text.cut_text(command) is (before, some(rest)) {
      (inside, after) = rest.cut('}')
      text = "{before}{fence}{inside}{fence}{after else panic("a brace isn't closed")}"
    }
  }

  for (from, to) in [
    ("$", ""),
    (`\le`, "≤"),
    (`\cdot`, "·"),
    (`\lfloor`, "⌊"),
    (`\rfloor`, "⌋"),
    (`\m`, "m"),
    (`{`, "("),
    (`}`, ")"),
  ] {
    text = text.replace(from, to)
  }

  text
}

test "the paragraph gives each limit to the right name, on the right side, in the right block" {
  var inventor = Inventor(each(40..48))
  var fact_count = 0
  for _ in 0..150 {
    model = inventor.model()
    found = parse.parse(model.line()) catch _ { continue }
    plain = words.paragraph(found, Notation.plain)
    for paragraph in [plain, without_latex(words.paragraph(found, :latex))] {
      for _ in 0..2 {
        values = inventor.some_values()
        expected = model_facts(model, values)
        expect (model.line(), stated_facts(paragraph, values)) == (model.line(), expected)
        fact_count += expected.size
      }
    }
  }

  expect fact_count > 2000
}
