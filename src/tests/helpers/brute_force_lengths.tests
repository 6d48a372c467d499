// A brute force for the lengths and counts that the smallest and the largest tests should have.
//
// They go to their extremes one at a time, in the order that their values are read. One in a block
// that's repeated 0 times is 0. In large, edge and max, one round of a block may have all of a
// sum's limit that the others can do without. In the other kinds, the rounds share it evenly.
import /src/kind { Kind }
import ./brute_force_totals { Search }
import ./model { Bound, Entry, Model, Part, Reading }

// A length or a count. `rank` is the position of the last value that it mentions.
data Measure { rank: Size, amount: Int }

pub type Ruler {
  kind: Kind,
  names: List<Text>,  // These are in the order that they're read.
  summed: Text?,      // This is the last value that the sum's term mentions.
}

pub fn Ruler.new(model: Model, kind: Kind) -> Ruler {
  Ruler { kind, names: names_in(model.parts), summed: model.sums.first()?.last }
}

pub fn names_in(parts: [Part]) -> List<Text> {
  parts.flat_map(part => match part {
    :row(entries) => entries.map(entry => entry.name())
    :repeated(_, _, inner) => names_in(inner)
    else => []
  })
}

// Returns the values of an entry that leave the best lengths and counts, from the least up.
pub fn Ruler.best_values(
  self,
  edit search: Search,
  entry: Entry,
  rest: [Part],
  budget: Int,
) -> List<Int> {
  choices = @choices(edit search, entry, rest, budget)
  best = @best(choices.values())
  choices.keys().filter(value => choices[value] == best)
}

fn Ruler.best(self, candidates: [List<Measure>]) -> List<Measure>? {
  sign = if @kind == :min { 1 } else { -1 }
  candidates.min_by(found => found.sorted_by(each => each.rank).map(each => sign * each.amount))
}

fn Ruler.choices(
  self,
  edit search: Search,
  entry: Entry,
  rest: [Part],
  budget: Int,
) -> Map<Int, List<Measure>> {
  var found = Map<Int, List<Measure>>()
  for value in search.allowed(entry) {
    if search.assign(entry.name(), value) > budget { continue }
    own = @measured(search, entry_sizes(entry))
    found[value] = own + (@measures(edit search, rest, budget) else continue)
  }

  found
}

// Returns the best that the parts can have, in the order they're written, or none if nothing fits.
fn Ruler.measures(self, edit search: Search, parts: [Part], budget: Int) -> List<Measure>? {
  if parts.is_empty() { return [] }

  var part = copy parts[0], rest = copy parts[1..]
  if parts[0] is :row(entries) and entries.first() is some(entry) {
    rest.insert(0, :row(entries[1..]))
    if entry is not :list(_, _, _, _, _) {
      return @best(@choices(edit search, entry, rest, budget).values())
    }

    part = :row([entry])
  }

  var found = @measured(search, @part_sizes(part))
  if part is :repeated(count, _, inner) {
    rounds = search.value(count)
    if rounds < 0 { return none }
    found += if rounds == 0 {
      @unread(inner)
    } else if @kind is :large | :edge | :max {
      others = (rounds - 1) * try search.outcome(inner).least()
      if others > budget { return none }
      try @measures(edit search, inner, budget - others)
    } else {
      try @measures(edit search, inner, budget / rounds)
    }
  } else if search.outcome([part]).least() is none {
    return none
  }

  found + try @measures(edit search, rest, budget)
}

fn Ruler.unread(self, parts: [Part]) -> List<Measure> {
  parts.flat_map(part => {
    own = @part_sizes(part).filter_map(size => Measure { rank: try @rank(size), amount: 0 })
    if part is :repeated(_, _, inner) { own + @unread(inner) } else { own }
  })
}

fn Ruler.measured(self, search: Search, sizes: [Bound]) -> List<Measure> {
  sizes.filter_map(size => Measure { rank: try @rank(size), amount: search.value(size) })
}

fn Ruler.rank(self, size: Bound) -> Size? {
  size.names().filter_map(name => @names.find(name)).max()
}

// A count of cases that share a sum is left out where the kind wants few of them.
fn Ruler.part_sizes(self, part: Part) -> List<Bound> {
  match part {
    :row(entries) => entries.flat_map(entry => entry_sizes(entry))
    :either(_) => panic("the ruler is for lines with no choice")
    :network(sort, vertices, edges, _) => if sort == "tree" {
      [vertices]
    } else {
      [vertices, edges]
    }
    :repeated(count, word, inner) => {
      shares_sum = word == "cases" and @summed is some(name) and names_in(inner).has(name)
      if shares_sum and @kind is :large | :edge | :max { [] } else { [count] }
    }
  }
}

fn entry_sizes(entry: Entry) -> List<Bound> {
  match entry {
    :scalar(_, _, _) => []
    :list(_, length, _, _, _) => [length]
    :letters(_, low, high) => [if low == high { low } else { :named(entry.name()) }]
  }
}

// Returns each value of the file in which every value, in turn, is the least or the greatest that
// leaves the best lengths and counts. It's for min and max, on a line with no sum.
pub fn Ruler.extreme_values(self, edit search: Search, parts: [Part]) -> List<(Text, Int)> {
  part = parts.first() else return []
  var rest = copy parts[1..], found = List<(Text, Int)>()
  if part is :repeated(count, _, inner) {
    for _ in 0..search.value(count) { found.append(@extreme_values(edit search, inner)) }
  }

  if part is :row(entries) and entries.first() is some(entry) {
    rest.insert(0, :row(entries[1..]))
    if entry is not :list(_, _, _, _, _) {
      best = @best_values(edit search, entry, rest, 0)
      value = best[if @kind == :max { best.size - 1 } else { 0 }]
      _ = search.assign(entry.name(), value)
      found.push((entry.name(), value))
    }
  }

  found + @extreme_values(edit search, rest)
}

// Returns true if some value can't both leave the best lengths and let the sum go highest.
pub fn Ruler.competes_with_sum(self, edit search: Search, parts: [Part]) -> Bool {
  part = parts.first() else return false
  if part is :repeated(count, _, inner)
      and search.value(count) > 0
      and @competes_with_sum(edit search, inner) {
    return true
  }

  entries: [Entry] = if part is :row(row) { row } else { [] }
  entry = entries.first() else return @competes_with_sum(edit search, parts[1..])
  rest = [Part.row(entries[1..])] + parts[1..]
  if entry is :list(_, _, _, _, _) { return @competes_with_sum(edit search, rest) }

  limit = search.limit
  outcomes = search.choices(entry, rest)
  best = @best_values(edit search, entry, rest, limit)
  most = outcomes.filter_map((_, outcome) => outcome.most()).max() else 0
  if best.all(value => (outcomes[value].most() else 0) < min(most, limit)) { return true }

  best.any(value => {
    _ = search.assign(entry.name(), value)
    @competes_with_sum(edit search, rest)
  })
}

// Returns the greatest lengths and counts that the sum allows, each given those before it.
pub fn Ruler.limits(self, edit search: Search, parts: [Part]) -> List<Int>? {
  found = try @measures(edit search, parts, search.limit)
  found.map(measure => measure.amount)
}

// Returns the greatest that each length and count is anywhere in a file, in the order of `limits`.
pub fn Ruler.greatest_in(
  self,
  edit search: Search,
  parts: [Part],
  readings: [Reading],
) -> List<Int> {
  var values = Deque<Int>()
  for reading in readings {
    if reading is :single(_, value) { values.push_back(value) }
  }

  @replay(edit search, parts, edit values)
}

fn Ruler.replay(self, edit search: Search, parts: [Part], edit values: Deque<Int>) -> List<Int> {
  var found = List<Int>()
  for part in parts {
    if part is :row(entries) {
      for entry in entries.filter(each => each is not :list(_, _, _, _, _)) {
        _ = search.assign(entry.name(), values.pop_front() else panic("the file has this value"))
      }
    }

    found += @measured(search, @part_sizes(part)).map(measure => measure.amount)
    :repeated(count, _, inner) = part else continue
    var greatest = @unread(inner).map(measure => measure.amount)
    for _ in 0..search.value(count) {
      for at, amount in @replay(edit search, inner, edit values) {
        greatest[at] = max(greatest[at], amount)
      }
    }

    found += greatest
  }

  found
}
