// Checks a test file against a layout.
import ./edges
import ./expression { exact }
import ./layout { Array, Block, Choice, Field, Graph, Item, Layout, Word }
import ./parts { Edge, has_ends_within }
import ./reader { Reader, Violation, describe }
import ./sequences
import ./span { Span }
import ./tally { Tally }
import ./validity {
  Progress, added, after_array, after_block, after_choice, after_field, after_graph, after_items,
  after_rounds, after_row, after_word, beginning, is_valid, more_edges, more_numbers, with_value,
}

type Checker {
  layout: read Layout,
  input: Reader,
  values: List<i128>,    // The latest value of each variable.
  tallies: List<Tally>,  // There is one for each of the layout's totals.
  has_required: Bool = false,
}

spec fn Checker.progress(self) -> Progress {
  Progress {
    cursor: @input.cursor(),
    values: exact(@values),
    sums: @tallies.map(tally => tally.total.value()),
    has_required: @has_required,
  }
}

spec fn Checker.is_ready(self) -> Bool {
  @tallies.size == @layout.totals.size
    and every index, tally in @tallies { tally.limit == @layout.totals[index].limit }
}

// Says that the checker is still at work on the same file, for the same line.
spec fn Checker.continues(self, before: Checker) -> Bool {
  @is_ready() and @layout == before.layout and @input.bytes == before.input.bytes
}

// Says that a step ended where the definition of a valid file does, or failed where that does.
spec fn Checker.follows(self, before: Checker, has_passed: Bool, expected: Progress?) -> Bool {
  if has_passed { @continues(before) and expected == @progress() } else { expected is none }
}

// Returns the first thing that's wrong with the file, or none if it's valid.
pub fn first_violation(layout: Layout, file: [u8]) -> Violation? {
  claim (result is none) == is_valid(layout, file)

  // A file that doesn't even have the tag that's marked `at least once` is never called valid.
  claim if result is none and layout.required is some(marked) { file.contains(marked.tag.bytes) }

  values = List.filled(layout.variables.size, i128(0))
  tallies = layout.totals.map(total => Tally(total.limit))
  var checker = Checker { layout, input: Reader(file), values, tallies }
  prove checker.progress() == beginning(layout)
  {
    checker.items(layout.items)
    checker.input.end_file()
    checker.check_totals()
    checker.check_required()
  } catch violation {
    return violation
  }

  none
}

fn Checker.items(edit self, items: [Item]) {
  proved require @is_ready()
  claim @follows(
    old self,
    succeeds,
    after_items((old self).layout, old @input.bytes, items, (old self).progress()),
  )

  spec whole = after_items(@layout, @input.bytes, items, @progress())
  for at, item in items {
    // The definition ends the same way from here as it did from the start. The loops over rounds,
    // edges and numbers below keep the same fact.
    invariant @continues(old self)
      and whole == after_items(@layout, @input.bytes, items[at..], @progress())

    match item {
      :row(fields) => @row(fields)
      :block(block) => @block(block)
      :graph(graph) => @graph(graph)
      :choice(choice) => @choice(choice)
    }
  }
}

fn Checker.row(edit self, fields: [Field]) {
  proved require @is_ready()
  claim @follows(
    old self,
    succeeds,
    after_row((old self).layout, old @input.bytes, fields, (old self).progress()),
  )

  for field in fields { @field(field) }

  @input.end_line()
}

fn Checker.block(edit self, block: Block) fails Violation {
  proved require @is_ready()
  claim @follows(
    old self,
    succeeds,
    after_block((old self).layout, old @input.bytes, block, (old self).progress()),
  )

  count = block.count.value(@values)
  if count < 0 {
    fail @input.violation_ahead("a block can't be repeated {count} times")
  }

  spec whole = after_rounds(@layout, @input.bytes, block, Int(count), @progress())
  var done: i128 = 0
  while done < count {
    invariant whole == after_rounds(@layout, @input.bytes, block, Int(count - done), @progress())

    spec before = @progress()
    start = @input.at
    @items(block.items) catch violation {
      if not block.is_cases { fail violation }
      fail Violation { ..violation, message: "{violation.message} (in case {done + 1})" }
    }

    // A round that read nothing changed nothing, so the others would all be the same.
    if @input.at == start {
      proof idle_rounds(@layout, @input.bytes, block, Int(count - done), before)
      return
    }

    done += 1
  }
}

fn Checker.choice(edit self, choice: Choice) fails Violation {
  proved require @is_ready()
  claim @follows(
    old self,
    succeeds,
    after_choice((old self).layout, old @input.bytes, choice, (old self).progress()),
  )

  ahead = copy @input
  word = @input.token(() => any_tag(choice))
  at = choice.alternatives.find_where(alternative => alternative.tag.bytes == word)
    else fail ahead.unexpected(any_tag(choice))
  if @layout.requires(choice, choice.alternatives[at]) { @has_required = true }
  @items(choice.alternatives[at].items)
}

fn any_tag(choice: Choice) -> Text {
  tags = choice.alternatives.map(alternative => "\"{alternative.tag}\"")
  "{tags[..tags.size - 1].join(", ")} or {tags[tags.size - 1]}"
}

// If one round changes nothing, no number of them does.
proof fn idle_rounds(layout: Layout, file: [u8], block: Block, count: Int, start: Progress) {
  require after_items(layout, file, block.items, start) == start
  claim after_rounds(layout, file, block, count, start) == start
  decreases count

  if count > 0 { idle_rounds(layout, file, block, count - 1, start) }
}

fn Checker.graph(edit self, graph: Graph) {
  proved require @is_ready()
  claim @follows(old self, succeeds, after_graph(old @input.bytes, graph, (old self).progress()))

  vertices = graph.vertices.value(@values)
  count = graph.edges.value(@values)
  if vertices < 0 or count < 0 {
    fail @input.violation_ahead(
      "a {graph.kind.noun} can't have {vertices} vertices and {count} edges"
    )
  }

  start = @input.at
  ends = Span { low: 1, high: vertices }
  weights = graph.weights.map(range => range.value(@values))
  var found = List<Edge>(), offsets = List<Size>()
  spec whole = more_edges(@input.bytes, @input.cursor(), graph, exact(@values), [], Int(count))
  while found.size < count {
    invariant @input.bytes == old @input.bytes
      and found.size <= count
      and has_ends_within(found, Int(vertices))
    invariant whole == more_edges(
      @input.bytes,
      @input.cursor(),
      graph,
      exact(@values),
      found,
      Int(count) - found.size,
    )

    offsets.push(@input.at)
    from = @input.number(ends, () => "the first end of edge {offsets.size}")
    to = @input.number(ends, () => "the second end of edge {offsets.size}")
    if weights is some(allowed) {
      _ = @input.number(allowed, () => "the weight of edge {offsets.size}")
    }

    @input.end_line()
    found.push((Int(from), Int(to)))
  }

  flaw = edges.first_flaw(graph.kind, Int(vertices), found) else return
  fail match flaw {
    :self_loop(at) => @input.violation_at(offsets[at], "edge {at + 1} joins a vertex to itself")
    :repeat(at, earlier) =>
      @input.violation_at(offsets[at], "edge {at + 1} repeats edge {earlier + 1}")
    :cycle(at) =>
      @input.violation_at(offsets[at], "edge {at + 1} closes a cycle, so this isn't a tree")
    :disconnected => @input.violation_at(start, "the graph isn't connected")
  }
}

fn Checker.set(edit self, slot: Size, value: i128) {
  proved require @is_ready()
  claim @follows(
    old self,
    true,
    with_value((old self).layout, (old self).progress(), slot, Int(value)),
  )

  @values[slot] = value
  for index, total in @layout.totals {
    invariant every at, tally in @tallies {
      tally.total.value()
        == (old @tallies)[at].total.value()
          + if at < index { added(@layout, at, slot, exact(@values)) } else { 0 }
    }

    if total.term_at(slot) is some(term) {
      @tallies[index].add(term.amount.value(@values), @input.token_start)
    }
  }
}

fn Checker.check_totals(self) {
  claim succeeds == every tally in @tallies { tally.total.value() <= tally.limit }

  for index, tally in @tallies {
    if tally.passed_at is some(offset) {
      problem = "the sum of {@layout.totals[index].written} passes its limit of {tally.limit} here"
      fail @input.violation_at(offset, "{problem}, and is {tally.total} over the whole file")
    }
  }
}

fn Checker.check_required(self) {
  if @layout.required is some(marked) and not @has_required {
    fail @input.violation_ahead("form \"{marked.tag}\" has to appear at least once, but never does")
  }
}

fn Checker.field(edit self, field: Field) {
  proved require @is_ready()
  claim @follows(
    old self,
    succeeds,
    after_field((old self).layout, old @input.bytes, field, (old self).progress()),
  )

  match field {
    :number(slot) => {
      variable = @layout.variables[slot]
      @set(slot, @input.number(variable.range.value(@values), () => variable.name))
    }
    :array(array) => @array(array)
    :word(word) => @word(word)
  }
}

fn Checker.array(edit self, array: Array) {
  proved require @is_ready()
  claim @follows(old self, succeeds, after_array(old @input.bytes, array, (old self).progress()))

  length = array.length.value(@values)
  if length < 0 {
    fail @input.violation_ahead("the length of {array.name} is {length}, which is negative")
  }

  // Nothing is reserved in advance, since the length comes from the file.
  allowed = array.range.value(@values)
  var numbers = List<i128>(), offsets = List<Size>()
  spec whole =
    more_numbers(@input.bytes, @input.cursor(), array.range, exact(@values), [], Int(length))
  while numbers.size < length {
    invariant whole == more_numbers(
      @input.bytes,
      @input.cursor(),
      array.range,
      exact(@values),
      exact(numbers),
      Int(length) - numbers.size,
    )

    numbers.push(@input.number(allowed, () => element(array.name, numbers.size)))
    offsets.push(@input.token_start)
  }

  if array.is_sorted and sequences.first_descent(numbers) is some(at) {
    problem = "{element(array.name, at)} is {numbers[at]}, after {numbers[at - 1]}"
    fail @input.violation_at(offsets[at], "{problem}, but {array.name} has to be sorted")
  }

  if array.is_distinct and sequences.first_repeat(numbers) is some((at, earlier)) {
    problem = "{element(array.name, at)} is {numbers[at]}, as is {element(array.name, earlier)}"
    fail @input.violation_at(offsets[at], "{problem}, but they have to be distinct")
  }
}

fn Checker.word(edit self, word: Word) {
  proved require @is_ready()
  claim @follows(
    old self,
    succeeds,
    after_word((old self).layout, old @input.bytes, word, (old self).progress()),
  )

  letters = @input.token(() => word.name)
  if letters.find_where(letter => not word.alphabet.letters.has(letter)) is some(at) {
    problem = "{element(word.name, at)} isn't one of \"{word.alphabet.written}\""
    fail @input.violation_at(@input.token_start + at, problem)
  }

  allowed = @layout.variables[word.length_slot].range.value(@values)
  if not allowed.has(letters.size) {
    fail @input.violation(
      "the length of {word.name} is {letters.size}, but has to be {describe(allowed)}"
    )
  }

  @set(word.length_slot, letters.size)
}

// Problem statements count from 1.
fn element(name: Str, index: Size) -> Text { "{name}[{index + 1}]" }
