// Reads the paragraph for a random line as a contestant would, and compares what it says with the
// model. Both become a list of facts, in which each formula is worked out for the same values.
import /src/bounds { name_bytes }
import /src/formula { Notation }
import /src/parse
import /src/words
import ../helpers/invent { Inventor }
import ../helpers/model { Bound, Entry, Form, Model, Part, form_lists }

fn entry_fact(entry: Entry, values: Map<Text, Int>) -> Text {
  match entry {
    :scalar(name, low, high) => "number {name} in {low.value(values)}..{high.value(values)}"
    :letters(name, low, high) =>
      "string |{name}| in {low.value(values)}..{high.value(values)} of \"0\" to \"2\""
    :list(name, length, low, high, rules) =>
      "array {name}_i in {low.value(values)}..{high.value(values)}, {length.value(values)} {rules}"
  }
}

fn part_facts(part: Part, values: Map<Text, Int>) -> List<Text> {
  match part {
    :row(entries) => [entries.map(entry => entry_fact(entry, values)).join("; ")]
    :repeated(:fixed(1), "times", [:row(entries)]) => part_facts(:row(entries), values)
    :repeated(:fixed(1), "times", [:either(forms)]) if forms.all(form => form.parts.size == 1) =>
      part_facts(:either(forms), values)
    :repeated(count, word, inner) => {
      opening: List<Text> = ["{count.value(values)} {word}"]
      opening + inner.flat_map(each => part_facts(each, values)) + ["end"]
    }
    :either(forms) => {
      opening: List<Text> = ["one of {forms.map(form => form.tag).join(" ")}"]
      opening + forms.flat_map(form => form_facts(form, values))
    }
    :network(sort, vertices, edges, weights) => {
      n = vertices.value(values)
      var fact = "{if sort == "tree" { n - 1 } else { edges.value(values) }} edges in 1..{n}"
      if weights is some((low, high)) {
        fact += " weighing {low.value(values)}..{high.value(values)}"
      }

      [fact, "{sort} on {n}{if sort == "tree" { "" } else { ", simple" }}"]
    }
  }
}

fn form_facts(form: Form, values: Map<Text, Int>) -> List<Text> {
  var facts = form.parts.flat_map(part => part_facts(part, values))
  facts[0] = "tag {form.tag} {facts[0]}"
  facts + ["end of {form.tag}"]
}

// Returns each alternative that reads the last of some names, and then those around it.
fn forms_with(parts: [Part], names: [Text], forms_around: Str) -> List<Text> {
  var lacking = copy names, found = List<Text>()
  for part in parts {
    match part {
      :row(entries) => {
        lacking.retain(name => not entries.any(entry => entry.name() == name))
        if lacking.is_empty() { return [forms_around] }
      }
      :repeated(_, _, inner) => found.append(forms_with(inner, lacking, forms_around))
      :either(forms) => for form in forms {
        found.append(forms_with(form.parts, lacking, "{form.tag} {forms_around}"))
      }
      :network(_, _, _, _) => {}
    }
  }

  found
}

fn mark_facts(parts: [Part]) -> List<Text> {
  for at, forms in form_lists(parts) {
    form = forms.first_where(each => each.is_marked) else continue
    return ["needs {form.tag} of choice {at + 1}"]
  }

  []
}

fn model_facts(model: Model, values: Map<Text, Int>) -> List<Text> {
  limit_facts(model, values) + mark_facts(model.parts)
}

fn limit_facts(model: Model, values: Map<Text, Int>) -> List<Text> {
  model.parts.flat_map(part => part_facts(part, values)) + model.sums.map(sum => {
    is_once =
      model.parts.any(part => part is :row(row) and row.any(each => each.name() == sum.last))
    "{if is_once { "value" } else { "sum" }} {sum.term.value(values)} <= {sum.limit} "
      + forms_with(model.parts, sum.term.names(), "").join("and ")
  })
}

// Returns what stands for each # in a pattern, or none if the text doesn't fit it.
fn blanks(text: Str, pattern: Str) -> List<Text>? {
  pieces = pattern.split('#').list()
  var rest = try (try text.strip_prefix(pieces[0])).strip_suffix(pieces[pieces.size - 1])
  var found = List<Text>()
  for piece in pieces[1..pieces.size - 1] {
    (blank, after) = rest.cut_text(piece)
    found.push(blank)
    rest = try after
  }

  found + [rest]
}

// Like `blanks`, for a text that has to fit one of the patterns.
fn filled(text: Str, patterns: [Str]) -> List<Text> {
  patterns.filter_map(pattern => blanks(text, pattern)).first() else panic("can't read: {text}")
}

type Contestant {
  values: Map<Text, Int>,
  facts: List<Text> = [],
  open_blocks: List<Text> = [],  // These are as the paragraph words them, such as "t test cases".
  open_forms: List<(Text, Size)> = [],  // Each has its tag, and how many blocks are open around it.
}

fn Contestant.value(self, formula: Str) -> i128 {
  var arithmetic = "", name = ""
  for letter in "{formula.replace("·", "*").replace("⌊", "(").replace("⌋", ")")} ".bytes {
    if name_bytes.has(letter) or letter == '|' {
      name.push(letter)
    } else {
      arithmetic += if @values.get(name) is some(value) { "({value})" } else { name }
      arithmetic.push(letter)
      name = ""
    }
  }

  parse.constant(arithmetic) catch _ { panic("can't work out: {formula}") }
}

// Reads `1 ≤ n, m ≤ 9` or `n = 1`, and returns a limit for each name.
fn Contestant.limits(self, text: Str) -> List<Text> {
  if blanks(text, "# = #") is some([names, only]) { return @limits("{only} ≤ {names} ≤ {only}") }
  [low, names, high] = filled(text, ["# ≤ # ≤ #"])[..] else panic("three blanks")
  names.split_text(", ").map(name => "{name} in {@value(low)}..{@value(high)}")
}

fn Contestant.phrase(self, text: Str) -> List<Text> {
  if blanks(text, "a string # of length # made of the characters #")
      is some([name, size, letters]) {
    return ["string {@limits("|{name}| = {size}")[0]} of {letters}"]
  }

  if blanks(text, "a string # (#) made of the characters #") is some([name, limit, letters]) {
    expect @limits(limit)[0].starts_with("|{name}| ")
    return ["string {@limits(limit)[0]} of {letters}"]
  }

  if blanks(text, "an array # of # integer#(#)") is some([name, amount, order, limit]) {
    expect @limits(limit)[0].starts_with("{name}_i ")
    var rules = List<Str>()
    if order.contains("creasing order") { rules.push("sorted") }
    if amount.ends_with(" distinct") { rules.push("distinct") }
    expect order.contains(" increasing") == (rules.size == 2)
    length = @value(amount.trim_suffix(" distinct"))
    return ["array {@limits(limit)[0]}, {length} {rules.join(" ")}"]
  }

  [amount, listed, limit] =
    filled(text, ["# integers # (#)", "# integer # (#)"])[..] else panic("three blanks")
  limits = limit.split_text("; ").map(each => @limits(each)).join([])
  expect listed.replace(" and ", ", ") == limits.map(each => each.cut(' ').0).join(", ")
  expect amount == (["an", "two", "three", "four", "five"].get(limits.size - 1) else "the")
  limits.map(each => "number {each}")
}

fn Contestant.lines(edit self, count: Str, contents: Str) {
  if blanks(contents, "two integers from # to #, the ends of an edge#") is some([low, high, rest]) {
    var fact = "{@value(count)} edges in {@value(low)}..{@value(high)}"
    if blanks(rest, ", then its weight, an integer from # to #") is some([least, most]) {
      fact += " weighing {@value(least)}..{@value(most)}"
    }

    @facts.push(fact)
    return
  }

  @repeat(count, [@row(contents)])
}

fn Contestant.repeat(edit self, count: Str, facts: [Text]) {
  if count != "1" { @facts.push("{@value(count)} times") }
  @facts.extend(facts)
  if count != "1" { @facts.push("end") }
}

fn Contestant.row(self, contents: Str) -> Text {
  if blanks(contents, `"#" alone`) is some([tag]) { return "tag {tag} " }
  if blanks(contents, `"#" followed by #`) is some([tag, rest]) { return "tag {tag} {@row(rest)}" }
  contents.split_text(", then ").map(each => @phrase(each).join("; ")).join("; ")
}

// Reads `"1" alone; "2" followed by ...; or "3" alone`.
fn Contestant.line_forms(edit self, count: Str, text: Str) {
  forms = text.replace(`; or "`, `; "`).replace(`; "`, `#"`).split('#').list()
  tags = forms.map(form => filled(form, [`"#"#`])[0])
  var facts: List<Text> = ["one of {tags.join(" ")}"]
  for at, form in forms { facts.append([@row(form), "end of {tags[at]}"]) }
  @repeat(count, facts)
}

// The blocks that were opened in a form end with it.
fn Contestant.close_form(edit self, tag: Str) {
  (opened, blocks_before) = @open_forms.pop() else panic("no form is open")
  expect opened == tag
  while @open_blocks.size > blocks_before { @close(copy @open_blocks[@open_blocks.size - 1]) }
  @facts.push("end of {tag}")
}

// A block's wording is taken to mean the innermost that has it.
fn Contestant.close(edit self, wording: Str) {
  loop {
    closed = @open_blocks.pop() else panic("there are no {wording}")
    @facts.push("end")
    if closed == wording { return }
  }
}

fn Contestant.sentence(edit self, text: Str) {
  for wording in copy @open_blocks {
    rest = text.strip_prefix("after the {wording}, ")
      else text.strip_prefix("and the {wording} around that, ")
      else continue
    @close(wording)
    return @sentence(rest)
  }

  if blanks(text, "in each #, #") is some([noun, rest]) {
    expect @open_blocks[@open_blocks.size - 1].contains(noun)
    @sentence(rest)
  } else if blanks(text, "the # part takes one of the forms #") is some([_, tags]) {
    @facts.push("one of {tags.replace(" or", "").replace(",", "").replace("\"", "")}")
  } else if blanks(text, `in form "#", #`) is some([tag, rest]) {
    @open_forms.push((tag, @open_blocks.size))
    @sentence(rest)
  } else if blanks(text, `that ends form "#"`) is some([tag]) {
    @close_form(tag)
  } else if blanks(text, "each of the # # lines has one of these forms: #")
      is some([_, count, forms]) {
    @line_forms(count, forms)
  } else if blanks(text, "the # line has one of these forms: #") is some([_, forms]) {
    @line_forms("1", forms)
  } else if blanks(text.trim_prefix("then "), "there # #") is some([_, wording]) {
    count = filled(wording, ["# test case#", "# group#"])[0]
    @facts.push("{@value(count)} {if wording.contains("case") { "cases" } else { "times" }}")
    @open_blocks.push(wording)
  } else if blanks(text, "each of the # # lines contains #") is some([_, count, contents]) {
    @lines(count, contents)
  } else if blanks(text, "the # line contains #") is some([_, contents]) {
    @lines("1", contents)
  } else if blanks(text, "the edges are undirected, and form a # on # vert#")
      is some([sort, n, rest]) {
    is_simple = rest.ends_with(" with no self-loops or multiple edges")
    @facts.push("{sort} on {@value(n)}{if is_simple { ", simple" } else { "" }}")
  } else if blanks(text, `form "#"# appears at least once in the whole input`)
      is some([tag, which]) {
    @close_all()
    @facts.push("needs {tag} of choice {@choice_meant(tag, which)}")
  } else {
    found = filled(text, ["the # of # over # does not exceed #", "the # of # does not exceed #"])
    counted = counted_forms(blanks(text, "#, counting only #, does not exceed #")?.get(1) else "")
    @close_all()
    @facts.push("{found[0]} {@value(found[1])} <= {@value(found[found.size - 1])} {counted}")
  }
}

// Counts the lists of forms from 1. If the paragraph doesn't name one, just one may have the tag.
fn Contestant.choice_meant(self, tag: Str, which: Str) -> Text {
  if blanks(which, " from the # list of forms above") is some([ordinal]) {
    return ordinal[..ordinal.size - 2]
  }

  lists = @facts.filter(fact => fact.starts_with("one of "))
  expect which == "" and lists.count(list => list.words().has(tag)) == 1
  "{(lists.find_where(list => list.words().has(tag)) else panic("one has it")) + 1}"
}

// Reads `form "a" within form "1" and form "2"`.
fn counted_forms(text: Str) -> Text {
  if text.is_empty() { return "" }
  "{text} ".replace(",", " and").replace("within ", "").replace("form ", "").replace("\"", "")
}

fn Contestant.close_all(edit self) {
  while @open_blocks.pop() is not none { @facts.push("end") }
}

fn stated_facts(paragraph: Str, values: Map<Text, Int>) -> List<Text> {
  var contestant = Contestant { values }
  for sentence in paragraph.trim_suffix(".").split_text(". ") {
    contestant.sentence("{sentence[..1].lower_ascii()}{sentence[1..]}")
  }

  contestant.close_all()
  contestant.facts
}

fn without_latex(paragraph: Str) -> Text {
  var text: Text = paragraph
  for (command, fence) in [(`\mathit{`, ""), (`\texttt{`, "\"")] {
    while text.cut_text(command) is (before, some(rest)) {
      (inside, after) = rest.cut('}')
      text = "{before}{fence}{inside}{fence}{after else panic("a brace isn't closed")}"
    }
  }

  for (from, to) in [
    ("$", ""),
    (`\le`, "≤"),
    (`\cdot`, "·"),
    (`\lfloor`, "⌊"),
    (`\rfloor`, "⌋"),
    (`\m`, "m"),
    (`{`, "("),
    (`}`, ")"),
  ] {
    text = text.replace(from, to)
  }

  text
}

test "the paragraph gives each limit to the right name, on the right side, in the right block" {
  seed = each(40..48)
  (has_choices, is_marked) = each((false, false), (true, false), (true, true))
  var inventor = if has_choices { Inventor.with_choices(seed) } else { Inventor(seed) }
  var fact_count = 0
  for _ in 0..150 {
    var model = inventor.model()
    if is_marked { model = inventor.marked(model) }
    found = parse.parse(model.line()) catch _ { continue }
    plain = words.paragraph(found, Notation.plain)
    for paragraph in [plain, without_latex(words.paragraph(found, :latex))] {
      for _ in 0..2 {
        values = inventor.some_values()
        expected = model_facts(model, values)
        expect (model.line(), stated_facts(paragraph, values)) == (model.line(), expected)
        fact_count += expected.size
      }
    }
  }

  expect fact_count > 2000
}
