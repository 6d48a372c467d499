// Parses a line of shorthand. README.md describes the notation.
import scan { Scanner }
import ./bounds { check_bound, name_bytes, next_offset, parse_bound, parse_range, parse_term }
import ./expression { Expression, Range }
import ./layout {
  Alphabet, Alternative, Array, BadRange, Block, Choice, Field, Graph, GraphKind, Item, Layout,
  Required, Term, Total, Variable, Word,
}
import ./scope { Name, Scope }
import ./scoping {
  all_slots, alternative_slots, is_alternative_scoped, are_numbered, are_scoped, counts_up,
  field_slots, is_field_scoped, is_item_scoped, is_row_scoped, is_scoped, is_term_scoped,
  is_total_scoped, lasting_slots, row_slots,
}
import ./span { Span }
import ./terms { counted_terms, skips_an_alternative }

part proofs/parse

const reserved: List<Text> = [
  "in", "of", "sorted", "distinct", "cases", "times", "sum", "tree", "graph", "connected", "min",
  "max",
]

type Parser { input: Scanner, names: Scope, choice_count: Size = 0, required: Required? = none }

// This keeps the number of pairs of vertices within what a bound may reach.
const max_vertices: i128 = 1_000_000_000_000_000_000

const item_marks = ascii_set(";\{}[.")

pub fn parse(line: Str) -> Layout {
  // No variable's bounds mention itself or a later one.
  claim if succeeds {
    every slot, variable in result.variables { variable.range.is_before(slot) }
  }

  // Every bound, length, count and term mentions only variables that have a value where it's used.
  claim if succeeds { is_scoped(result) }

  var parser = Parser { input: scan.new(line), names: Scope() }
  found = parser.layout() catch TooDeep(_) { fail parser.input.error("this is nested too deeply") }
  if parser.input.skip_to_token() is not none {
    fail parser.input.error("expected a semicolon, a comma or the end of the line")
  }

  found
}

// Parses a number by itself, which may be written as any bound can, such as 10^9+7.
pub fn constant(text: Str) -> i128 {
  var input = scan.new(text)
  (_, values) = parse_bound(edit input, Scope())
  input.expect_end()
  values.low
}

fn Parser.layout(edit self) -> Layout {
  proved require @names.variables.is_empty() and @names.known.is_empty()
  claim if succeeds { is_scoped(result) and result.variables == @names.variables }

  var items = List<Item>(), totals = List<Total>()
  loop {
    invariant every total in totals { is_total_scoped(total, items) }

    if @eat_keyword("sum") {
      totals.push(@total(items))
    } else {
      spec (before, done) = (@names, items)
      item = @item()
      proof one_more_item(old @names, done, before, item, @names)
      prove every total in totals { is_total_scoped(total, done + [item]) }

      items.push(item)
    }

    if not @input.eat_token(";") {
      return Layout {
        variables: @names.variables,
        items,
        totals,
        choice_count: @choice_count,
        required: @required,
      }
    }
  }
}

// Parses the inside of a block, or what follows an alternative's tag.
fn Parser.items(edit self, follows_tag: Bool = false) -> List<Item> {
  claim if succeeds { has_items(old @names, result, @names) }

  var items = List<Item>()
  loop {
    // The scope holds just what the items so far have declared, and they mention nothing else.
    invariant has_items(old @names, items, @names)

    start = next_offset(edit @input)
    if @eat_keyword("sum") {
      fail @input.error_at(
        start,
        "a sum covers the whole file, so write it after the closing brace",
      )
    }

    spec before = @names
    item = if follows_tag and items.is_empty() { @rest_of_tagged_row() } else { @item() }
    proof one_more_item(old @names, items, before, item, @names)
    items.push(item)
    if not @input.eat_token(";") { return items }
  }
}

fn Parser.item(edit self) -> Item {
  claim if succeeds { has_item(old @names, result, @names) }

  if @graph_kind() is some(kind) { return :graph(@graph(kind)) }
  if @is_at_choice() { return :choice(@choice()) }
  if @is_at_block() { :block(@block()) } else { :row(@row()) }
}

// A block and a row can both begin with a name, but only a block reaches a brace before any range.
fn Parser.is_at_block(self) -> Bool {
  @input.rest.find_in(item_marks) is some(at) and @input.rest[at] == '{'
}

fn Parser.block(edit self) -> Block {
  max_depth 100
  claim if succeeds { has_item(old @names, :block(result), @names) }

  (count, _) = parse_bound(edit @input, @names)
  is_cases = @eat_keyword("cases")
  if not is_cases and not @eat_keyword("times") {
    fail @input.error("expected \"cases\" or \"times\"")
  }

  @input.expect_token("\{")
  first_slot = @names.variables.size
  known_before = @names.known.size
  items = @items()
  @names.leave_block(known_before)
  if not @input.eat_token("}") { fail @input.error("expected a semicolon, a comma or }") }
  Block { count, is_cases, items, first_slot, end_slot: @names.variables.size }
}

// Without a brace right after it, `either` is a name.
fn Parser.is_at_choice(self) -> Bool {
  var ahead = copy @input
  ahead.eat_keyword("either", name_bytes) and ahead.eat_token("\{")
}

fn Parser.choice(edit self) -> Choice {
  max_depth 100
  claim if succeeds { has_item(old @names, :choice(result), @names) }

  // No alternative is hidden behind another, which would have good tests refused.
  claim if succeeds { have_different_tags(result.alternatives) }

  index = @choice_count
  @choice_count += 1
  @expect_keyword("either")
  var alternatives = List<Alternative>(), names = List<Name>()
  loop {
    // Each alternative begins knowing just what was known before the choice.
    invariant has_alternatives(old @names, alternatives, @names)

    before = copy @names
    alternative = @alternative(alternatives)
    names.append(@names.leave_alternative(before))
    proof one_more_alternative(old @names, alternatives, before, alternative, @names)
    @mark(Required { choice: index, tag: alternative.tag })
    alternatives.push(alternative)
    if not @eat_keyword("or") { break }
  }

  if alternatives.size < 2 {
    fail @input.error("expected \"or\", and another alternative")
  }

  @names.leave_choice(names)
  Choice { index, alternatives }
}

// Parses `at least once`, if that follows an alternative.
fn Parser.mark(edit self, take alternative: Required) {
  start = next_offset(edit @input)
  if not @eat_keyword("at") { return }

  @expect_keyword("least")
  @expect_keyword("once")
  if @required is not none {
    fail @input.error_at(start, "a line can only say \"at least once\" of one alternative")
  }

  @required = alternative
}

spec fn have_different_tags(alternatives: [Alternative]) -> Bool {
  every at in 0..alternatives.size {
    every earlier in 0..at { alternatives[earlier].tag != alternatives[at].tag }
  }
}

// Parses `{ "1", x in 1..9 }`. `earlier` are the choice's alternatives before it.
fn Parser.alternative(edit self, earlier: [Alternative]) -> Alternative {
  claim if succeeds {
    every other in earlier { other.tag != result.tag }
  }

  claim if succeeds { has_items(old @names, result.items, @names) }
  claim if succeeds {
    result.first_slot == (old @names).variables.size and result.end_slot == @names.variables.size
  }

  @input.expect_token("\{")
  start = next_offset(edit @input)
  if not @input.rest.starts_with("\"") { fail @input.error("expected a tag in quotes") }
  tag = @quoted()
  if earlier.any(other => other.tag == tag) {
    fail @input.error_at(start, "this choice already has the tag \"{tag}\"")
  }

  first_slot = @names.variables.size
  items = @items(follows_tag: true)
  if not @input.eat_token("}") { fail @input.error("expected a semicolon, a comma or }") }
  Alternative { tag, items, first_slot, end_slot: @names.variables.size }
}

fn Parser.rest_of_tagged_row(edit self) -> Item {
  claim if succeeds { has_item(old @names, result, @names) }

  :row(if @input.eat_token(",") { @row() } else { [] })
}

fn Parser.graph_kind(edit self) -> GraphKind? {
  if @eat_keyword("tree") { return :tree }
  if @eat_keyword("graph") { return :simple }
  if not @eat_keyword("connected") { return none }
  @expect_keyword("graph")
  :connected
}

// Parses `on n with m edges weights 1..9`. A tree has no count of edges, and weights are optional.
fn Parser.graph(edit self, kind: GraphKind) -> Graph {
  claim if succeeds { has_item(old @names, :graph(result), @names) }

  @expect_keyword("on")
  start = next_offset(edit @input)
  (vertices, counts) = parse_bound(edit @input, @names)
  if counts.low < -max_vertices or counts.high > max_vertices {
    fail @input.error_at(start, "a count of vertices has to stay within 10^18")
  }

  var edges = Expression.binary(:subtract, vertices, :number(1))
  if kind != :tree {
    @expect_keyword("with")
    edges = parse_bound(edit @input, @names).0
    @expect_keyword("edges")
  }

  weights: Range? = if @eat_keyword("weights") { parse_range(edit @input, @names).0 } else { none }
  Graph { kind, vertices, edges, weights }
}

// Parses `n <= 9`, after the word sum. `items` are all those before it.
fn Parser.total(edit self, items: [Item]) -> Total {
  claim if succeeds { is_total_scoped(result, items) }

  term_start = next_offset(edit @input)
  amount = parse_term(edit @input, @names.for_sum())
  written = @input.text_since(term_start).trim()
  found = @terms(items, amount, term_start)

  @input.expect_token("<=")
  limit_start = next_offset(edit @input)
  (limit, values) = parse_bound(edit @input, @names)
  if not limit.slots().is_empty() or values.low < 0 {
    fail @input.error_at(limit_start, "the limit on a sum has to be a fixed number, from 0 up")
  }

  Total { terms: found, limit: values.low, written }
}

// Returns the terms of a sum whose amount was written at `start`.
fn Parser.terms(self, items: [Item], amount: Expression, start: Size) -> List<Term> {
  claim if succeeds {
    every term in result { is_term_scoped(term, items) }
  }

  found = counted_terms(items, @names.variables, amount)
  for term in found { _ = check_bound(@input, start, term.amount, @names) }
  if found.is_empty() {
    _ = check_bound(@input, start, amount, @names)
    problem = if amount.slots().is_empty() {
      "a sum has to mention a value"
    } else if amount.slots().any(slot => @names.alternative_slots.has(slot)) {
      "no one alternative has all of these values at once"
    } else {
      "this mixes values from different blocks"
    }

    fail @input.error_at(start, problem)
  }

  if skips_an_alternative(items, @names.variables, amount, found) {
    fail @input.error_at(
      start,
      "an alternative has all of these names, but not as numbers that it knows at once",
    )
  }

  found
}

fn Parser.row(edit self) -> List<Field> {
  claim if succeeds { has_fields(old @names, result, @names) }

  var fields = List<Field>()
  loop {
    spec before = @names
    name = @new_name([])
    more: List<Field> = if @input.eat_token("[") { [@sequence(name)] } else { @numbers(name) }
    proof more_fields(old @names, fields, before, more, @names)
    fields.append(more)
    if not @input.eat_token(",") { return fields }
  }
}

// Parses `n in 1..9`, or several names that share a range, as in `n, m in 1..9`.
fn Parser.numbers(edit self, first: Str) -> List<Field> {
  claim if succeeds { has_fields(old @names, result, @names) }

  var group: List<Text> = [first]
  while @input.eat_token(",") { group.push(@new_name(group)) }
  @expect_keyword("in")

  // The names are added after their range is parsed, so that it can't mention them.
  (range, span) = parse_range(edit @input, @names)
  var fields = List<Field>()
  for name in group {
    field = Field.number(@names.add_variable(Variable { name, range, span }))
    fields.push(field)
  }

  fields
}

// Parses an array or a word, from just after the bracket that follows its name.
fn Parser.sequence(edit self, name: Str) -> Field {
  claim if succeeds { has_fields(old @names, [result], @names) }

  start = next_offset(edit @input)
  (shortest, shortest_values) = parse_bound(edit @input, @names)
  is_ranged = @input.eat_token("..")
  (longest, longest_values) = if is_ranged {
    parse_bound(edit @input, @names)
  } else {
    (shortest, shortest_values)
  }

  @input.expect_token("]")

  lengths = Span { low: max(shortest_values.low, 0), high: longest_values.high }
  if lengths.is_empty() { fail @input.error_at(start, "nothing can have this length") }

  if @eat_keyword("of") {
    alphabet = @alphabet()
    length = Variable {
      name: "|{name}|",
      range: Range { low: shortest, high: longest },
      span: lengths,
    }

    @names.add_sequence(name)
    return :word(Word { name, length_slot: @names.add_variable(length), alphabet })
  }

  if is_ranged {
    fail @input.error_at(start, "only a string's length can be a range")
  }

  :array(@array(name, shortest))
}

fn Parser.array(edit self, name: Str, take length: Expression) -> Array {
  var is_sorted = @eat_keyword("sorted")
  is_distinct = @eat_keyword("distinct")
  if not is_sorted { is_sorted = @eat_keyword("sorted") }
  @expect_keyword("in")
  (range, _) = parse_range(edit @input, @names)
  @names.add_sequence(name)
  Array { name, length, range, is_sorted, is_distinct }
}

// Parses characters and ranges of them in quotes, such as "a-z?".
fn Parser.alphabet(edit self) -> Alphabet {
  start = next_offset(edit @input)
  Alphabet(@quoted()) catch BadRange(bad) { fail @input.error_at(start, bad.message) }
}

fn Parser.quoted(edit self) -> Text {
  start = next_offset(edit @input)
  @input.expect_token("\"")
  written = @input.eat_until('"')
  @input.expect_token("\"")
  if written.is_empty() or not written.bytes.all(byte => byte is '!'..='~') {
    fail @input.error_at(start, "expected some printable ASCII characters, without spaces")
  }

  written
}

// Parses a name that isn't in use, either in the scope or among those about to be added to it.
fn Parser.new_name(edit self, pending: [Text]) -> Text {
  start = next_offset(edit @input)
  name = @input.eat_while(name_bytes)
  if name.is_empty() or not name[0].is_letter() { fail @input.error_at(start, "expected a name") }
  if reserved.has(name) {
    fail @input.error_at(start, "{name} is a keyword, and can't be a name")
  }

  if @names.has_name(name) or pending.has(name) {
    fail @input.error_at(start, "the name {name} is already in use")
  }

  name
}

fn Parser.eat_keyword(edit self, keyword: Str) -> Bool { @input.eat_keyword(keyword, name_bytes) }

fn Parser.expect_keyword(edit self, keyword: Str) {
  if not @eat_keyword(keyword) { fail @input.error("expected \"{keyword}\"") }
}
