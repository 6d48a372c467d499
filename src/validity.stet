// What it means for a file to keep its line's limits. This is only for claims, and the checker is
// proved to agree with it.
//
// Each function reads one thing, and returns none if the file breaks a limit there.
import ./edges { is_simple }
import ./expression { Range }
import ./layout { Array, Block, Choice, Field, Graph, Item, Layout, Word }
import ./parts { Edge, is_connected }
import ./tokens { Cursor, next_line, next_number, next_token }

pub spec data Progress {
  cursor: Cursor,
  values: List<Int>,   // The latest value of each variable.
  sums: List<Int>,     // What each total has come to since the start of the file.
  has_required: Bool,  // The alternative that's marked `at least once` has been taken.
}

pub spec fn is_valid(layout: Layout, file: [u8]) -> Bool {
  end = after_items(layout, file, layout.items, beginning(layout)) else return false
  if layout.required is not none and not end.has_required { return false }
  end.cursor.at >= file.size and every index, total in layout.totals {
    end.sums.get(index) is some(sum) and sum <= total.limit
  }
}

pub spec fn beginning(layout: Layout) -> Progress {
  Progress {
    cursor: Cursor { at: 0, is_line_started: false },
    values: layout.variables.map(_ => 0),
    sums: layout.totals.map(_ => 0),
    has_required: false,
  }
}

// Says that nothing changes unless some of the file is read.
pub spec fn moves_on(start: Progress, end: Progress?) -> Bool {
  if end is some(reached) { reached.cursor.at > start.cursor.at or reached == start }
}

// Says that the required alternative only comes to count as taken if its tag is in the file.
pub spec fn is_earned(layout: Layout, file: [u8], start: Progress, end: Progress?) -> Bool {
  if end is some(reached) and reached.has_required and not start.has_required {
    layout.required is some(marked) and file.contains(marked.tag.bytes)
  }
}

pub spec fn after_items(layout: Layout, file: [u8], items: [Item], start: Progress) -> Progress? {
  claim moves_on(start, result) and is_earned(layout, file, start, result)

  item = items.first() else return start
  next = try match item {
    :row(fields) => after_row(layout, file, fields, start)
    :block(block) => after_block(layout, file, block, start)
    :graph(graph) => after_graph(file, graph, start)
    :choice(choice) => after_choice(layout, file, choice, start)
  }

  after_items(layout, file, items[1..], next)
}

pub spec fn after_block(layout: Layout, file: [u8], block: Block, start: Progress) -> Progress? {
  claim moves_on(start, result) and is_earned(layout, file, start, result)

  count = block.count.meaning(start.values)
  if count < 0 { none } else { after_rounds(layout, file, block, count, start) }
}

pub spec fn after_rounds(
  layout: Layout,
  file: [u8],
  block: Block,
  count: Int,
  start: Progress,
) -> Progress? {
  claim moves_on(start, result) and is_earned(layout, file, start, result)

  if count <= 0 { return start }
  after_rounds(layout, file, block, count - 1, try after_items(layout, file, block.items, start))
}

// The next word has to be one of the tags, and the rest is read as that alternative says.
pub spec fn after_choice(layout: Layout, file: [u8], choice: Choice, start: Progress) -> Progress? {
  claim moves_on(start, result) and is_earned(layout, file, start, result)

  (word, cursor) = try next_token(file, start.cursor)
  at = try choice.alternatives.find_where(alternative => alternative.tag.bytes == word)
  is_required =
    layout.required is some(marked) and marked.choice == choice.index and marked.tag.bytes == word
  tagged = Progress { ..start, cursor, has_required: start.has_required or is_required }
  after_items(layout, file, choice.alternatives[at].items, tagged)
}

pub spec fn after_row(layout: Layout, file: [u8], fields: [Field], start: Progress) -> Progress? {
  claim if result is some(end) {
    end.cursor.at > start.cursor.at and end.has_required == start.has_required
  }

  field = fields.first() else return Progress { ..start, cursor: try next_line(file, start.cursor) }
  after_row(layout, file, fields[1..], try after_field(layout, file, field, start))
}

pub spec fn after_field(layout: Layout, file: [u8], field: Field, start: Progress) -> Progress? {
  claim if result is some(end) { end.cursor.at >= start.cursor.at }

  match field {
    :number(slot) => {
      range = (try layout.variables.get(slot)).range
      (value, cursor) = try next_within(file, start.cursor, range, start.values)
      with_value(layout, Progress { ..start, cursor }, slot, value)
    }
    :word(word) => after_word(layout, file, word, start)
    :array(array) => after_array(file, array, start)
  }
}

pub spec fn next_within(file: [u8], cursor: Cursor, range: Range, values: [Int]) -> (Int, Cursor)? {
  next_number(file, cursor, range.low.meaning(values), range.high.meaning(values))
}

// Gives a variable its value, and adds each term that was waiting for it. Nothing resets a sum.
pub spec fn with_value(layout: Layout, start: Progress, slot: Int, value: Int) -> Progress? {
  if not (0 <= slot < start.values.size) { return none }
  values = start.values.with_item_at(slot, value)
  sums = range_list(0, start.sums.size).map(index => {
    (start.sums.get(index) else 0) + added(layout, index, slot, values)
  })

  Progress { ..start, values, sums }
}

pub spec fn added(layout: Layout, index: Int, slot: Int, values: [Int]) -> Int {
  total = layout.totals.get(index) else return 0
  at = total.terms.find_where(term => term.last_slot == slot) else return 0
  total.terms[at].amount.meaning(values)
}

pub spec fn after_word(layout: Layout, file: [u8], word: Word, start: Progress) -> Progress? {
  (letters, cursor) = try next_token(file, start.cursor)
  range = (try layout.variables.get(word.length_slot)).range
  is_allowed = range.low.meaning(start.values) <= letters.size <= range.high.meaning(start.values)
    and every letter in letters { word.alphabet.letters.has(letter) }
  if not is_allowed { return none }
  with_value(layout, Progress { ..start, cursor }, word.length_slot, letters.size)
}

pub spec fn after_array(file: [u8], array: Array, start: Progress) -> Progress? {
  length = array.length.meaning(start.values)
  (numbers, cursor) = try more_numbers(file, start.cursor, array.range, start.values, [], length)
  is_sorted = every at in 1..numbers.size { numbers[at - 1] <= numbers[at] }
  is_distinct = every at in 0..numbers.size {
    every earlier in 0..at { numbers[earlier] != numbers[at] }
  }

  if length < 0 or array.is_sorted and not is_sorted or array.is_distinct and not is_distinct {
    return none
  }

  Progress { ..start, cursor }
}

// Reads `count` numbers, and returns them after those that are `done`.
pub spec fn more_numbers(
  file: [u8],
  cursor: Cursor,
  range: Range,
  values: [Int],
  done: [Int],
  count: Int,
) -> ([Int], Cursor)? {
  decreases count
  claim if result is some((_, end)) { end.at >= cursor.at }

  if count <= 0 { return (done, cursor) }
  (value, next) = try next_within(file, cursor, range, values)
  more_numbers(file, next, range, values, done + [value], count - 1)
}

// A tree is a connected graph with one edge fewer than its vertices.
pub spec fn after_graph(file: [u8], graph: Graph, start: Progress) -> Progress? {
  claim moves_on(start, result)

  (vertices, count) = (graph.vertices.meaning(start.values), graph.edges.meaning(start.values))
  if vertices < 0 or count < 0 or graph.kind == :tree and count != vertices - 1 { return none }

  (found, cursor) = try more_edges(file, start.cursor, graph, start.values, [], count)
  if not is_simple(found) or graph.kind != :simple and not is_connected(found, vertices) {
    return none
  }

  Progress { ..start, cursor }
}

// Reads `count` edges, each on its own line, and returns them after those that are `done`.
pub spec fn more_edges(
  file: [u8],
  cursor: Cursor,
  graph: Graph,
  values: [Int],
  done: [Edge],
  count: Int,
) -> ([Edge], Cursor)? {
  decreases count
  claim if result is some((_, end)) { end.at > cursor.at or end == cursor }

  if count <= 0 { return (done, cursor) }
  (from, middle) = try next_number(file, cursor, 1, graph.vertices.meaning(values))
  (to, last) = try next_number(file, middle, 1, graph.vertices.meaning(values))
  end = if graph.weights is some(range) {
    (try next_within(file, last, range, values)).1
  } else {
    last
  }

  more_edges(file, try next_line(file, end), graph, values, done + [(from, to)], count - 1)
}
