// Compares the generator with a brute force, on random lines.
import ./invent { Inventor, generated }
import ./kind { Kind }
import ./model { Bound, Entry, Part, Sum }
import ./parse

type Search { sum: Sum?, pins: Map<Text, Int>, values: Map<Text, Int> = Map() }

fn Search.value(self, bound: Bound) -> Int { bound.value(@values) }

// Returns the least that any valid file adds to the sum, or none if no file is valid.
// It tries every value of every variable. Like the generator, it counts a negative value as 0.
fn Search.cheapest(edit self, parts: [Part]) -> Int? {
  part = parts.first() else return 0
  rest = parts[1..]
  match part {
    :row(entries) => {
      entry = entries.first() else return @cheapest(rest)
      @cheapest_from(entry, [Part.row(entries[1..])] + rest)
    }
    :network(sort, vertices, edges, weights) => {
      n = @value(vertices)
      m = if sort == "tree" { n - 1 } else { @value(edges) }
      if m > 0 and weights is some((low, high)) and @value(low) > @value(high) { return none }
      exists = n >= 0 and 0 <= m <= n * (n - 1) / 2 and (sort == "graph" or m >= n - 1)
      if exists { @cheapest(rest) } else { none }
    }
    :repeated(count, _, inner) => {
      rounds = @value(count)
      if rounds < 0 { return none }
      round_cost = if rounds == 0 { 0 } else { try @cheapest(inner) }
      rounds * round_cost + try @cheapest(rest)
    }
  }
}

fn Search.cheapest_from(edit self, entry: Entry, rest: [Part]) -> Int? {
  match entry {
    :scalar(name, low, high) => @cheapest_over(name, @value(low), @value(high), rest)
    :letters(name, low, high) => @cheapest_over("|{name}|", max(@value(low), 0), @value(high), rest)
    :list(_, length, low, high, rules) => {
      (count, room) = (@value(length), max(@value(high) - @value(low) + 1, 0))
      needed = if rules.contains("distinct") { count } else { min(count, 1) }
      if 0 <= needed <= room { @cheapest(rest) } else { none }
    }
  }
}

fn Search.cheapest_over(edit self, name: Str, low: Int, high: Int, rest: [Part]) -> Int? {
  var costs = List<Int>()
  for value in low..=high {
    if (@pins.get(name) else value) != value { continue }
    @values[name] = value
    added = if @sum is some(sum) and sum.last == name { max(@value(sum.term), 0) } else { 0 }
    if @cheapest(rest) is some(cost) { costs.push(cost + added) }
  }

  costs.min()
}

test "a test is found whenever one exists, and min and max reach the first value's true extremes" {
  var inventor = Inventor(each(10..18))
  var possible_lines = 0, impossible_lines = 0
  for seed in 0..150 {
    var model = inventor.model()
    model.sums.truncate(1)
    line = model.line()
    :row(opening) = model.parts[0] else panic("a model begins with a row")
    :scalar(name, low, high) = opening[0] else panic("a model begins with a number")
    rest = [Part.row(opening[1..])] + model.parts[1..]
    limit = model.sums.first()?.limit else 0
    var search = Search { sum: model.sums.first(), pins: model.pins }, possible = List<Int>()
    for value in search.value(low)..=search.value(high) {
      cost = search.cheapest_over(name, value, value, rest) else continue
      if cost <= limit { possible.push(value) }
    }

    // A line that's rejected for an empty range may have files that never reach that range.
    found = parse.parse(line) catch _ { continue }
    if possible.is_empty() { impossible_lines += 1 } else { possible_lines += 1 }
    for (kind, expected) in [(Kind.min, possible.min()), (Kind.max, possible.max())] {
      // Under a sum, max has few test cases on purpose.
      if kind == :max and model.sums.size > 0 and line.contains("{name} cases") { continue }

      first = generated(model, found, kind, seed)?.words().first()?.to_int()
      expect (line, model.pins, first) == (line, model.pins, expected)
    }
  }

  expect possible_lines > 50 and impossible_lines > 3
}
