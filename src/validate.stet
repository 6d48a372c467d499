// Checks a test file against a layout.
import ./edges
import ./layout { Array, Block, Field, Graph, Item, Layout, Word }
import ./parts { Edge }
import ./reader { Reader, Violation, describe }
import ./sequences
import ./span { Span }
import ./tally { Tally }

type Checker {
  layout: read Layout,
  input: Reader,
  values: List<i128>,    // The latest value of each variable.
  tallies: List<Tally>,  // There is one for each of the layout's totals.
}

// Returns the first thing that's wrong with the file, or none if it's valid.
pub fn first_violation(layout: Layout, file: [u8]) -> Violation? {
  values = List.filled(layout.variables.size, i128(0))
  tallies = layout.totals.map(total => Tally(total.limit))
  var checker = Checker { layout, input: Reader(file), values, tallies }
  {
    checker.items(layout.items)
    checker.input.end_file()
    checker.check_totals()
  } catch violation {
    return violation
  }

  none
}

fn Checker.items(edit self, items: [Item]) {
  for item in items {
    match item {
      :row(fields) => {
        for field in fields { @field(field) }
        @input.end_line()
      }
      :block(block) => @block(block)
      :graph(graph) => @graph(graph)
    }
  }
}

fn Checker.block(edit self, block: Block) fails Violation {
  count = block.count.value(@values)
  if count < 0 {
    fail @input.violation_ahead("a block can't be repeated {count} times")
  }

  var done: i128 = 0
  while done < count {
    start = @input.at
    @items(block.items) catch violation {
      if not block.is_cases { fail violation }
      fail Violation { ..violation, message: "{violation.message} (in case {done + 1})" }
    }

    // A round that read nothing changed nothing, so the others would all be the same.
    if @input.at == start { return }
    done += 1
  }
}

fn Checker.graph(edit self, graph: Graph) {
  vertices = graph.vertices.value(@values)
  count = graph.edges.value(@values)
  if vertices < 0 or count < 0 {
    fail @input.violation_ahead(
      "a {graph.kind.noun} can't have {vertices} vertices and {count} edges"
    )
  }

  start = @input.at
  ends = Span { low: 1, high: vertices }
  weights = graph.weights.map(range => range.value(@values))
  var found = List<Edge>(), offsets = List<Size>()
  while found.size < count {
    offsets.push(@input.at)
    from = @input.number(ends, () => "the first end of edge {offsets.size}")
    to = @input.number(ends, () => "the second end of edge {offsets.size}")
    if weights is some(allowed) {
      _ = @input.number(allowed, () => "the weight of edge {offsets.size}")
    }

    @input.end_line()
    found.push((Int(from), Int(to)))
  }

  flaw = edges.first_flaw(graph.kind, Int(vertices), found) else return
  fail match flaw {
    :self_loop(at) => @input.violation_at(offsets[at], "edge {at + 1} joins a vertex to itself")
    :repeat(at, earlier) =>
      @input.violation_at(offsets[at], "edge {at + 1} repeats edge {earlier + 1}")
    :cycle(at) =>
      @input.violation_at(offsets[at], "edge {at + 1} closes a cycle, so this isn't a tree")
    :disconnected => @input.violation_at(start, "the graph isn't connected")
  }
}

fn Checker.set(edit self, slot: Size, value: i128) {
  @values[slot] = value
  for index, total in @layout.totals {
    if total.last_slot == slot {
      @tallies[index].add(total.term.value(@values), @input.token_start)
    }
  }
}

fn Checker.check_totals(self) {
  for index, tally in @tallies {
    if tally.passed_at is some(offset) {
      problem = "the sum of {@layout.totals[index].written} passes its limit of {tally.limit} here"
      fail @input.violation_at(offset, "{problem}, and is {tally.total} over the whole file")
    }
  }
}

fn Checker.field(edit self, field: Field) {
  match field {
    :number(slot) => {
      variable = @layout.variables[slot]
      @set(slot, @input.number(variable.range.value(@values), () => variable.name))
    }
    :array(array) => @array(array)
    :word(word) => @word(word)
  }
}

fn Checker.array(edit self, array: Array) {
  length = array.length.value(@values)
  if length < 0 {
    fail @input.violation_ahead("the length of {array.name} is {length}, which is negative")
  }

  // Nothing is reserved in advance, since the length comes from the file.
  allowed = array.range.value(@values)
  var numbers = List<i128>(), offsets = List<Size>()
  while numbers.size < length {
    numbers.push(@input.number(allowed, () => element(array.name, numbers.size)))
    offsets.push(@input.token_start)
  }

  if array.is_sorted and sequences.first_descent(numbers) is some(at) {
    problem = "{element(array.name, at)} is {numbers[at]}, after {numbers[at - 1]}"
    fail @input.violation_at(offsets[at], "{problem}, but {array.name} has to be sorted")
  }

  if array.is_distinct and sequences.first_repeat(numbers) is some((at, earlier)) {
    problem = "{element(array.name, at)} is {numbers[at]}, as is {element(array.name, earlier)}"
    fail @input.violation_at(offsets[at], "{problem}, but they have to be distinct")
  }
}

fn Checker.word(edit self, word: Word) {
  letters = @input.token(() => word.name)
  if letters.find_where(letter => not word.alphabet.letters.has(letter)) is some(at) {
    problem = "{element(word.name, at)} isn't one of \"{word.alphabet.written}\""
    fail @input.violation_at(@input.token_start + at, problem)
  }

  allowed = @layout.variables[word.length_slot].range.value(@values)
  if not allowed.has(letters.size) {
    fail @input.violation(
      "the length of {word.name} is {letters.size}, but has to be {describe(allowed)}"
    )
  }

  @set(word.length_slot, letters.size)
}

// Problem statements count from 1.
fn element(name: Str, index: Size) -> Text { "{name}[{index + 1}]" }
