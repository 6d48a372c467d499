// Parses a line of shorthand. README.md describes the notation.
import scan { Scanner }
import ./bounds { name_bytes, next_offset, parse_range }
import ./layout { Field, Item, Layout, Variable }
import ./scope { Scope }

const reserved: List<Text> = ["in", "min", "max"]

type Parser { input: Scanner, names: Scope }

pub fn parse(line: Str) -> Layout {
  var parser = Parser { input: scan.new(line), names: Scope() }
  items = parser.items()
  if parser.input.skip_to_token() is not none {
    fail parser.input.error("expected a semicolon, a comma or the end of the line")
  }

  Layout { variables: parser.names.variables, items }
}

fn Parser.items(edit self) -> List<Item> {
  var items = List<Item>()
  loop {
    items.push(@row())
    if not @input.eat_token(";") { return items }
  }
}

fn Parser.row(edit self) -> Item {
  var fields = List<Field>()
  loop {
    fields.append(@numbers())
    if not @input.eat_token(",") { return :row(fields) }
  }
}

// Parses `n in 1..9`, or several names that share a range, as in `n, m in 1..9`.
fn Parser.numbers(edit self) -> List<Field> {
  var group: List<Text> = [@new_name([])]
  while @input.eat_token(",") { group.push(@new_name(group)) }
  @expect_keyword("in")

  // The names are added after their range is parsed, so that it can't mention them.
  (range, span) = parse_range(edit @input, @names)
  group.map(name => Field.number(@names.add_variable(Variable { name, range, span })))
}

// Parses a name that isn't in use, either in the scope or among those about to be added to it.
fn Parser.new_name(edit self, pending: [Text]) -> Text {
  start = next_offset(edit @input)
  name = @input.eat_while(name_bytes)
  if name.is_empty() or not name[0].is_letter() { fail @input.error_at(start, "expected a name") }
  if reserved.has(name) {
    fail @input.error_at(start, "{name} is a keyword, and can't be a name")
  }

  if @names.has_name(name) or pending.has(name) {
    fail @input.error_at(start, "the name {name} is already in use")
  }

  name
}

fn Parser.expect_keyword(edit self, keyword: Str) {
  if not @input.eat_keyword(keyword, name_bytes) { fail @input.error("expected \"{keyword}\"") }
}
