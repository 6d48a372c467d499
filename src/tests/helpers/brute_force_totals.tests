// A brute force over the files that a model allows. It tries every value of every variable.
import ./model { Bound, Entry, Form, Model, Part, Sum, has_mark }

// What the valid files add to a model's first sum, if its limit is ignored. Any amount above the
// limit counts as one above it, and a negative term counts as 0, as it does for the generator.
pub data Outcome {
  totals: Set<Int>,  // There are none if no file is valid.

  // No term is negative, no choice leaves totals with gaps between them, and no size has to be
  // smaller for the total to be larger. README.md only promises to use up such a sum.
  is_smooth: Bool = true,
}

pub type Search {
  pub readonly limit: Int,
  pub readonly sizes: Set<Text>,
  sum: Sum?,
  pins: Map<Text, Int>,
  pub values: Map<Text, Int> = Map(),
}

pub fn Search.new(model: Model) -> Search {
  var sizes = Set<Text>()
  add_sizes(model.parts, edit sizes)
  Search {
    limit: model.sums.first()?.limit else 0,
    sizes,
    sum: model.sums.first(),
    pins: model.pins,
  }
}

// Returns the names in a bound that aren't subtracted or divided by.
pub fn rising_names(bound: Bound) -> List<Text> {
  :joined(sign, left, right) = bound else return bound.names()
  if sign is "-" | "/" { rising_names(left) } else { rising_names(left) + rising_names(right) }
}

// A size is a value that a length or a count rises with, or that makes room for one.
fn add_sizes(parts: [Part], edit sizes: Set<Text>) {
  for part in reverse parts {
    match part {
      :row(entries) => for entry in reverse entries {
        match entry {
          :scalar(name, _, high) => if sizes.has(name) { sizes.extend(rising_names(high)) }
          :letters(name, _, high) => sizes.extend(rising_names(high) + ["|{name}|"])
          :list(_, length, _, high, rules) => {
            sizes.extend(rising_names(length))
            if rules.contains("distinct") { sizes.extend(rising_names(high)) }
          }
        }
      }
      :network(sort, vertices, edges, _) => {
        sizes.extend(rising_names(vertices))
        if sort != "tree" { sizes.extend(rising_names(edges)) }
      }
      :repeated(count, _, inner) => {
        sizes.extend(rising_names(count))
        add_sizes(inner, edit sizes)
      }
      :either(forms) => for form in forms { add_sizes(form.parts, edit sizes) }
    }
  }
}

fn nothing() -> Outcome { Outcome { totals: Set() } }
fn just(total: Int) -> Outcome { Outcome { totals: Set.of([total]) } }

pub fn Outcome.least(self) -> Int? { @totals.keys().min() }
pub fn Outcome.most(self) -> Int? { @totals.keys().max() }

pub fn Search.value(self, bound: Bound) -> Int { bound.value(@values) }

fn Search.added(self, first: Outcome, second: Outcome) -> Outcome {
  var totals = Set<Int>()
  for a in first.totals {
    for b in second.totals { totals.add(min(a + b, @limit + 1)) }
  }

  Outcome { totals, is_smooth: first.is_smooth and second.is_smooth }
}

pub fn Search.outcome(edit self, parts: [Part]) -> Outcome {
  part = parts.first() else return just(0)
  rest = parts[1..]
  match part {
    :row(entries) => {
      entry = entries.first() else return @outcome(rest)
      @entry_outcome(entry, [Part.row(entries[1..])] + rest)
    }
    :network(sort, vertices, edges, weights) => {
      n = @value(vertices)
      m = if sort == "tree" { n - 1 } else { @value(edges) }
      if m > 0 and weights is some((low, high)) and @value(low) > @value(high) { return nothing() }
      exists = n >= 0 and 0 <= m <= n * (n - 1) / 2 and (sort == "graph" or m >= n - 1)
      if exists { @outcome(rest) } else { nothing() }
    }
    :repeated(count, _, inner) => {
      rounds = @value(count)
      if rounds < 0 { return nothing() }

      var whole = @outcome(rest)
      round = if rounds == 0 { just(0) } else { @outcome(inner) }
      for _ in 0..rounds { whole = @added(whole, round) }
      whole
    }
    :either(forms) => {
      var taken = nothing()
      for form in forms { taken.totals.add_all(@form_outcome(form).totals) }
      @added(taken, @outcome(rest))
    }
  }
}

// Returns parts whose files add the same to a sum as those that take the marked form do. The order
// of a block's rounds doesn't matter to that, so one that takes it is put first.
pub fn taking_mark(parts: [Part]) -> List<Part> {
  parts.flat_map(part => match part {
    :repeated(count, word, inner) if has_mark(inner) => [
      Part.repeated(:fixed(1), word, taking_mark(inner)),
      Part.repeated(:joined("-", count, :fixed(1)), word, inner),
    ]
    :either(forms) if has_mark([part]) => {
      leading = forms.filter(form => form.is_marked or has_mark(form.parts))
      [Part.either(leading.map(form => Form { ..form, parts: taking_mark(form.parts) }))]
    }
    else => [part]
  })
}

// An alternative's values are forgotten after it, so that a sum can't take them for another's.
pub fn Search.form_outcome(edit self, form: Form) -> Outcome {
  before = copy @values
  outcome = @outcome(form.parts)
  @values = before
  outcome
}

fn Search.entry_outcome(edit self, entry: Entry, rest: [Part]) -> Outcome {
  if entry is :list(_, length, low, high, rules) {
    (count, room) = (@value(length), max(@value(high) - @value(low) + 1, 0))
    needed = if rules.contains("distinct") { count } else { min(count, 1) }
    return if 0 <= needed <= room { @outcome(rest) } else { nothing() }
  }

  var whole = nothing()
  for _, outcome in @choices(entry, rest) {
    is_falling = (outcome.most() else 0) < (whole.most() else 0)
    if not outcome.is_smooth or is_falling and @sizes.has(entry.name()) { whole.is_smooth = false }
    whole.totals.add_all(outcome.totals)
  }

  if whole.least() is some(least) and whole.most() != least + whole.totals.size - 1 {
    whole.is_smooth = false
  }

  whole
}

// Returns the values that a number or a string's length may have, from the least up.
pub fn Search.allowed(self, entry: Entry) -> List<Int> {
  (low, high) = match entry {
    :scalar(_, from, to) => (@value(from), @value(to))
    :letters(_, from, to) => (max(@value(from), 0), @value(to))
    :list(_, _, _, _, _) => panic("a list has no one value")
  }

  List
    .filled_by(max(high - low + 1, 0), step => low + step)
    .filter(value => (@pins.get(entry.name()) else value) == value)
}

// Gives a name its value, and returns what that adds to the sum.
pub fn Search.assign(edit self, name: Str, value: Int) -> Int {
  @values[name] = value
  sum = @sum else return 0
  if sum.last == name and sum.term.names().all(each => @values.has(each)) {
    @value(sum.term)
  } else {
    0
  }
}

// Returns the outcome of each value of a number or a string's length that leaves a valid file, from
// the least up.
pub fn Search.choices(edit self, entry: Entry, rest: [Part]) -> Map<Int, Outcome> {
  var found = Map<Int, Outcome>()
  for value in @allowed(entry) {
    term = @assign(entry.name(), value)
    after = @outcome(rest)
    outcome = @added(Outcome { totals: Set.of([max(term, 0)]), is_smooth: term >= 0 }, after)
    if outcome.totals.size == 0 { continue }

    has_gaps = (outcome.most() else 0) - (outcome.least() else 0) >= outcome.totals.size
    found[value] = Outcome { ..outcome, is_smooth: outcome.is_smooth and not has_gaps }
  }

  found
}
