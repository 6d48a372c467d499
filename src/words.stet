// Writes the paragraph of a problem statement that gives the input and its constraints.
import ./expression { Expression, Range }
import ./formula { Notation }
import ./layout {
  Alternative, Array, Block, Choice, Field, Graph, Item, Layout, Required, Term, Total, Word,
  choices_in,
}

type Describer { layout: read Layout, notation: Notation, subscript: Text }

pub fn paragraph(layout: Layout, notation: Notation) -> Text {
  describer = Describer { layout, notation, subscript: subscript(layout) }
  var sentences =
    describer.items(layout.items, "") + layout.totals.map(total => describer.total(total))
  if layout.required is some(marked) { sentences.push(describer.requirement(marked)) }
  sentences.map(sentence => "{sentence[..1].upper_ascii()}{sentence[1..]}.").join(" ")
}

// Returns an index for the arrays that can't be mistaken for one of the line's own names.
fn subscript(layout: Layout) -> Text {
  numbers = layout.variables.map(variable => variable.name)
  names = numbers + sequence_names(layout.items)
  for letter in "ijklmnopqrstuvwxyz".chars {
    if not names.has("{letter}") { return "{letter}" }
  }

  var index = "i"
  while numbers.has(index) { index += "i" }
  if index.size == 1 { index } else { "\{{index}}" }
}

// Returns the names of the arrays and the strings.
fn sequence_names(items: [Item]) -> List<Text> {
  items.flat_map(item => match item {
    :row(fields) => fields.filter_map(field => match field {
      :array(array) => array.name
      :word(word) => word.name
      :number(_) => none
    })
    :block(block) => sequence_names(block.items)
    :choice(choice) => choice.alternatives.flat_map(each => sequence_names(each.items))
    :graph(_) => []
  })
}

// Returns sentences, without their capitals and periods. `opening` begins the first of them,
// and `tag` begins the first line.
fn Describer.items(self, items: [Item], opening: Str, tag: Str? = none) -> List<Text> {
  var sentences = List<Text>(), lead: Text = opening
  for index, item in items {
    place = if index == 0 { "first" } else { "next" }
    which = if items.size == 1 { "only" } else { place }
    start = replace(edit lead, "")
    match item {
      :row(fields) => {
        contents = if index == 0 and tag is some(word) {
          @tagged_row(word, fields)
        } else {
          @row(fields)
        }

        sentences.push("{start}the {which} line contains {contents}")
      }
      :graph(graph) => {
        sentences.push("{start}{@lines(place, graph.edges)} contains {@edge(graph)}")
        sentences.push(@graph_rule(graph))
      }
      :choice(choice) => if @line_forms(choice) is some(forms) {
        sentences.push("{start}the {which} line {forms}")
      } else {
        tags = listing(choice.alternatives.map(each => @notation.literal(each.tag)), "or")
        sentences.push("{start}the {place} part takes one of the forms {tags}")
        for alternative in choice.alternatives { sentences.append(@form(alternative)) }
      }
      :block(block) => if @only_line(block) is some(contents) {
        sentences.push("{start}{@lines(place, block.count)} {contents}")
      } else {
        verb = if block.count == :number(1) { "is" } else { "are" }
        sentences.push(
          "{start}{if index == 0 { "" } else { "then " }}there {verb} {@rounds(block)}"
        )
        sentences.append(@items(block.items, "in each {round_noun(block)}, "))
        lead = @ending(block)
      }
    }
  }

  sentences
}

// A block that only repeats one line takes a single sentence. Returns what that says of each line.
fn Describer.only_line(self, block: Block) -> Text? {
  if block.is_cases { return none }
  match block.items {
    [:row(fields)] => "contains {@row(fields)}"
    [:choice(choice)] => @line_forms(choice)
    else => none
  }
}

// Returns none unless each alternative is a single line.
fn Describer.line_forms(self, choice: Choice) -> Text? {
  var forms = List<Text>()
  for alternative in choice.alternatives {
    [:row(fields)] = alternative.items else return none
    forms.push(@tagged_row(alternative.tag, fields))
  }

  last = forms.size - 1
  "has one of these forms: {forms[..last].join("; ")}; or {forms[last]}"
}

fn Describer.tagged_row(self, tag: Str, fields: [Field]) -> Text {
  "{@notation.literal(tag)} {if fields.is_empty() { "alone" } else { "followed by {@row(fields)}" }}"
}

// Each form is closed in so many words, since one inside it may have the same tag.
fn Describer.form(self, alternative: Alternative) -> List<Text> {
  name = @form_name(alternative)
  @items(alternative.items, "in {name}, ", alternative.tag) + ["that ends {name}"]
}

fn Describer.form_name(self, alternative: Alternative) -> Text {
  "form {@notation.literal(alternative.tag)}"
}

fn round_noun(block: Block) -> Str {
  if block.is_cases { "test case" } else { "group" }
}

fn Describer.rounds(self, block: Block) -> Text {
  "{@counted(block.count, round_noun(block))}{if block.is_cases { "" } else { " of lines" }}"
}

// Says that a block is over. Any block that ends with it and has the same wording is named too,
// since a reader would take the words to mean only the innermost.
fn Describer.ending(self, block: Block) -> Text {
  wording = @rounds(block)
  outward = "and the {wording} around that, "
  "after the {wording}, {outward.repeat(@last_worded(block.items, wording))}"
}

// Counts the blocks with a wording that are still open at the end of some items.
fn Describer.last_worded(self, items: [Item], wording: Str) -> Size {
  [.., :block(block)] = items else return 0
  if @only_line(block) is not none { return 0 }
  Int(@rounds(block) == wording) + @last_worded(block.items, wording)
}

fn Describer.lines(self, place: Str, count: Expression) -> Text {
  if count == :number(1) { "the {place} line" } else { "each of the {place} {@math(count)} lines" }
}

fn Describer.row(self, fields: [Field]) -> Text {
  var phrases = List<Text>(), run = List<Size>()
  for index, field in fields {
    match field {
      :number(slot) => {
        run.push(slot)
        if fields.get(index + 1) is not some(:number(_)) {
          phrases.push(@numbers(replace(edit run, [])))
        }
      }
      :array(array) => phrases.push(@array(array))
      :word(word) => phrases.push(@word(word))
    }
  }

  phrases.join(", then ")
}

// Neighbors with the same range share one inequality.
fn Describer.numbers(self, slots: [Size]) -> Text {
  var limits = List<Text>(), sharing = List<Text>()
  for index, slot in slots {
    range = @layout.variables[slot].range
    sharing.push(@symbol(slot))
    if slots.get(index + 1) is some(next) and @layout.variables[next].range == range { continue }
    limits.push(@between(range, replace(edit sharing, []).join(", ")))
  }

  amounts = ["an integer", "two integers", "three integers", "four integers", "five integers"]
  amount = amounts.get(slots.size - 1) else "the integers"
  "{amount} {listing(slots.map(slot => @fenced(@symbol(slot))))} ({limits.join("; ")})"
}

fn Describer.array(self, array: Array) -> Text {
  name = @notation.symbol(array.name)
  element = "{name}_{@subscript}"
  contents = @counted(array.length, if array.is_distinct { "distinct integer" } else { "integer" })
  "an array {@fenced(name)} of {contents}{order(array.is_sorted, array.is_distinct)} ({@between(array.range, element)})"
}

table order(is_sorted: Bool, is_distinct: Bool) -> Str {
  false | _     => ""
  true  | false => " in non-decreasing order"
  true  | true  => " in increasing order"
}

fn Describer.word(self, word: Word) -> Text {
  range = @layout.variables[word.length_slot].range
  length = if range.low == range.high {
    "of length {@math(range.low)}"
  } else {
    "({@between(range, @symbol(word.length_slot))})"
  }

  runs = layout.runs(word.alphabet.written).map(run => match run {
    :range(first, last) if first < last => "{@notation.letter(first)} to {@notation.letter(last)}"
    :range(letter, _) | :single(letter) => @notation.letter(letter)
  })

  noun = if word.alphabet.letters.size == 1 { "character" } else { "characters" }
  "a string {@fenced(@notation.symbol(word.name))} {length} made of the {noun} {listing(runs)}"
}

fn Describer.edge(self, graph: Graph) -> Text {
  ends = "two integers from {@math(:number(1))} to {@math(graph.vertices)}, the ends of an edge"
  weights = graph.weights else return ends
  "{ends}, then its weight, an integer from {@math(weights.low)} to {@math(weights.high)}"
}

fn Describer.graph_rule(self, graph: Graph) -> Text {
  vertices =
    "{@math(graph.vertices)} {if graph.vertices == :number(1) { "vertex" } else { "vertices" }}"
  rule = "the edges are undirected, and form a {graph.kind.noun} on {vertices}"
  if graph.kind == :tree { rule } else { "{rule} with no self-loops or multiple edges" }
}

fn Describer.total(self, total: Total) -> Text {
  // The terms all have the same names, and the same outermost block or choice.
  Term { amount, last_slot } = total.terms[0]
  limit = "does not exceed {@math(:number(total.limit))}"
  forms = total.terms.filter_map(term => @form_with(@layout.items, term.last_slot))
  counting = if forms.is_empty() { "" } else { ", counting only {listing(forms)}," }
  for item in @layout.items {
    if item is :block(block) and block.has_slot(last_slot) {
      extent = if block.is_cases { "all test cases" } else { "the whole input" }
      return "the sum of {@math(amount)} over {extent}{counting} {limit}"
    }
  }

  if forms.is_empty() { return "the value of {@math(amount)} {limit}" }
  "the sum of {@math(amount)} over the whole input{counting} {limit}"
}

// Names the alternative that a variable is read in, and then each that's around it.
fn Describer.form_with(self, items: [Item], slot: Size) -> Text? {
  for item in items {
    if item is :block(block) and block.has_slot(slot) { return @form_with(block.items, slot) }
    :choice(choice) = item else continue
    alternative = choice.alternatives.first_where(each => each.has_slot(slot)) else continue
    inner = @form_with(alternative.items, slot) else return @form_name(alternative)
    return "{inner} within {@form_name(alternative)}"
  }

  none
}

// Each choice is one list of forms in the paragraph, and they begin in the order of their indexes.
fn Describer.requirement(self, marked: Required) -> Text {
  sharing = choices_in(@layout.items).count(choice => {
    choice.alternatives.any(alternative => alternative.tag == marked.tag)
  })

  which = if sharing == 1 {
    ""
  } else {
    " from the {ordinal(marked.choice + 1)} list of forms above"
  }

  "form {@notation.literal(marked.tag)}{which} appears at least once in the whole input"
}

fn ordinal(number: Int) -> Text {
  if number / 10 % 10 == 1 { return "{number}th" }
  match number % 10 {
    1 => "{number}st"
    2 => "{number}nd"
    3 => "{number}rd"
    else => "{number}th"
  }
}

fn Describer.between(self, range: Range, subject: Str) -> Text {
  low = @notation.write(range.low, @layout.variables)
  high = @notation.write(range.high, @layout.variables)
  sign = @notation.at_most
  @fenced(if low == high { "{subject} = {low}" } else { "{low} {sign} {subject} {sign} {high}" })
}

fn Describer.counted(self, count: Expression, noun: Str) -> Text {
  "{@math(count)} {noun}{if count == :number(1) { "" } else { "s" }}"
}

fn Describer.symbol(self, slot: Size) -> Text { @notation.symbol(@layout.variables[slot].name) }

fn Describer.math(self, shown: Expression) -> Text {
  @fenced(@notation.write(shown, @layout.variables))
}

fn Describer.fenced(self, text: Str) -> Text { "{@notation.fence}{text}{@notation.fence}" }

// Joins phrases as in "a, b and c".
fn listing(phrases: [Text], conjunction: Str = "and") -> Text {
  last = phrases.size - 1
  if last < 1 {
    phrases.join("")
  } else {
    "{phrases[..last].join(", ")} {conjunction} {phrases[last]}"
  }
}
