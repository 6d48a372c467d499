// Tries the tool on random lines, against a plain model of the notation. The model has its own
// types, and shares no code with the parser, the checker or the generator.
import random { Rng }
import ./generate { NoTestFits, Request }
import ./kind { Kind }
import ./parse
import ./validate

// A bound is `offset`, plus `factor` times a variable if it names one.
type Bound { offset: Int, factor: Int = 0, name: Text = "" }

type Part =
  | scalar(name: Text, low: Bound, high: Bound)
  | list(name: Text, length: Bound, low: Bound, high: Bound, rules: Text)
  | letters(name: Text, low: Bound, high: Bound)
  | network(sort: Text, vertices: Bound, edges: Bound)
  | repeated(count: Bound, word: Text, parts: List<Part>)

type Model { parts: List<Part>, sums: List<(Text, Int)> }

fn Bound.written(self) -> Text {
  if @name.is_empty() { "{@offset}" } else { "{@factor}*{@name}+{@offset}" }
}

fn written(parts: [Part]) -> Text {
  parts
    .map(part => match part {
      :scalar(name, low, high) => "{name} in {low.written()}..{high.written()}"
      :list(name, length, low, high, rules) =>
        "{name}[{length.written()}] {rules} in {low.written()}..{high.written()}"
      :letters(name, low, high) => "{name}[{low.written()}..{high.written()}] of \"0-2\""
      :network("tree", vertices, _) => "tree on {vertices.written()}"
      :network(sort, vertices, edges) =>
        "{sort} on {vertices.written()} with {edges.written()} edges"
      :repeated(count, word, inner) => "{count.written()} {word} \{ {written(inner)} }"
    })
    .join("; ")
}

fn Model.line(self) -> Text {
  written(@parts) + @sums.map(((name, limit)) => "; sum {name} <= {limit}").join("")
}

// Makes up models.
type Inventor { rng: Rng, name_count: Int = 0, scalars: List<Text> = [] }

fn Inventor.one_of(edit self, choices: [Str]) -> Text { choices[@rng.below(choices.size)] }

fn Inventor.bound(edit self, known: [Text], low: Int, high: Int) -> Bound {
  if known.is_empty() or @rng.below(2) == 0 { return Bound { offset: @rng.between(low, high) } }
  name = known[@rng.below(known.size)]
  if @rng.below(5) == 0 { return Bound { offset: 4, factor: -1, name } }
  Bound { offset: @rng.between(-1, 1), factor: 1, name }
}

fn Inventor.parts(edit self, around: [Text], depth: Int) -> List<Part> {
  var parts = List<Part>(), known = copy around
  for index in 0..@rng.between(1, 4) {
    @name_count += 1
    name = "v{@name_count}"
    (low, high, size) = (@bound(known, 0, 2), @bound(known, 2, 5), @bound(known, 0, 4))
    match if index == 0 {
      0
    } else {
      @rng.below(if depth < 2 { 7 } else { 5 })
    } {
      0 | 1 => {
        parts.push(:scalar(name, low, high))
        known.push(name)
        @scalars.push(name)
      }
      2 => parts.push(:list(name, size, low, high, @one_of([
        "", "sorted", "distinct", "sorted distinct",
      ])))
      3 => {
        parts.push(:letters(name, low, high))
        known.push("|{name}|")
      }
      4 => parts.push(:network(@one_of(["tree", "graph", "connected graph"]), high, size))
      else => parts.push(:repeated(size, @one_of(["cases", "times"]), @parts(known, depth + 1)))
    }
  }

  parts
}

fn Inventor.model(edit self) -> Model {
  @scalars.clear()
  parts = @parts([], 0)
  sums = List.filled_by(@rng.below(3), _ => (@scalars[@rng.below(@scalars.size)], @rng.below(12)))
  Model { parts, sums }
}

// Reads a file a line at a time. Each method returns none if the file is invalid.
type Judge { lines: Deque<Text>, values: Map<Text, Int> = Map(), sums: Map<Text, Int> = Map() }

fn Judge.value(self, bound: Bound) -> Int {
  bound.offset + if bound.name.is_empty() { 0 } else { bound.factor * @values[bound.name] }
}

fn Judge.numbers(edit self, count: Int, low: Int, high: Int) -> List<Int>? {
  line = try @lines.pop_front()
  numbers = line.words().filter_map(word => word.to_int())
  if numbers.map(number => "{number}").join(" ") != line or numbers.size != count { return none }
  if numbers.all(number => low <= number <= high) { numbers } else { none }
}

fn Judge.accepts(edit self, part: Part) -> Bool {
  match part {
    :scalar(name, low, high) => {
      numbers = @numbers(1, @value(low), @value(high)) else return false
      @values[name] = numbers[0]
      @sums.get_or_insert(name, 0) += numbers[0]
      true
    }
    :list(_, length, low, high, rules) => {
      numbers = @numbers(@value(length), @value(low), @value(high)) else return false
      (not rules.contains("sorted") or numbers.sorted() == numbers)
        and (not rules.contains("distinct") or Set.of(numbers).size == numbers.size)
    }
    :letters(name, low, high) => {
      line = @lines.pop_front() else return false
      @values["|{name}|"] = line.size
      @value(low) <= line.size <= @value(high) and line.bytes.all(byte => "012".has(byte))
    }
    :network(sort, vertices, edges) => {
      n = @value(vertices)
      @accepts_edges(n, if sort == "tree" { n - 1 } else { @value(edges) }, sort != "graph")
    }
    :repeated(count, _, inner) => {
      rounds = @value(count)
      rounds >= 0 and rounds.all_below(_ => inner.all(each => @accepts(each)))
    }
  }
}

fn Judge.accepts_edges(edit self, vertices: Int, count: Int, is_connected: Bool) -> Bool {
  if vertices < 0 or count < 0 { return false }

  var seen = List<List<Int>>(), colors = List.filled_by(vertices, index => index)
  for _ in 0..count {
    ends = @numbers(2, 1, vertices) else return false
    if ends[0] == ends[1] or seen.has(ends.sorted()) { return false }
    seen.push(ends.sorted())
    (kept, merged) = (colors[ends[0] - 1], colors[ends[1] - 1])
    colors = colors.map(color => if color == merged { kept } else { color })
  }

  not is_connected or Set.of(colors).size <= 1
}

fn Model.accepts(self, file: Str) -> Bool {
  var judge = Judge { lines: Deque() }
  for line in file.split_inclusive('\n') {
    judge.lines.push_back(line.strip_suffix("\n") else return false)
  }

  @parts.all(part => judge.accepts(part))
    and judge.lines.size == 0
    and @sums.all(((name, limit)) => (judge.sums.get(name) else 0) <= limit)
}

// Replaces, adds or drops one character. Most often it changes a digit, which keeps the layout.
fn damaged(file: Str, edit rng: Rng) -> Text {
  at = rng.below(file.size + 1)
  others = if rng.below(3) == 0 { "- \n0" } else { "0123456" }
  choice = rng.below(others.size)
  added = if rng.below(8) == 0 { "" } else { others[choice..choice + 1] }
  "{file[..at]}{added}{file[min(at + min(rng.below(8), 1), file.size)..]}"
}

test "generated tests satisfy the model, and the checker judges damaged ones as it does" {
  var inventor = Inventor { rng: random.new(each(0..8)) }
  var made = 0, still_valid = 0, broken = 0
  for seed in 0..150 {
    model = inventor.model()
    line = model.line()
    found = parse.parse(line) catch e {
      expect e.message is "this range is always empty" | "nothing can have this length"
      continue
    }

    for kind in Kind.all {
      bytes = generate.generate(found, Request {
        kind,
        seed,
        max_bytes: 1_000_000,
      }) catch NoTestFits(_) {
        continue
      }

      file = bytes.utf8_lossy()
      expect (line, file, model.accepts(file)) == (line, file, true)
      made += 1

      for _ in 0..8 {
        other = damaged(file, edit inventor.rng)
        is_valid = validate.first_violation(found, other) is none
        expect (line, other, is_valid) == (line, other, model.accepts(other))
        if is_valid { still_valid += 1 } else { broken += 1 }
      }
    }
  }

  // The test would show little if most lines were skipped, or the verdicts were all alike.
  expect made > 600 and still_valid > 200 and broken > 2000
}

// Returns the least that any valid file adds to the sum of `summed`, or none if no file is valid.
// It tries every value of every variable. Like the generator, it counts a negative value as 0.
fn Judge.cheapest(edit self, parts: [Part], summed: Str) -> Int? {
  part = parts.first() else return 0
  rest = parts[1..]
  match part {
    :scalar(name, low, high) => @cheapest_over(name, @value(low), @value(high), rest, summed)
    :letters(name, low, high) =>
      @cheapest_over("|{name}|", max(@value(low), 0), @value(high), rest, summed)
    :list(_, length, low, high, rules) => {
      (count, room) = (@value(length), max(@value(high) - @value(low) + 1, 0))
      needed = if rules.contains("distinct") { count } else { min(count, 1) }
      if 0 <= needed <= room { @cheapest(rest, summed) } else { none }
    }
    :network(sort, vertices, edges) => {
      n = @value(vertices)
      m = if sort == "tree" { n - 1 } else { @value(edges) }
      exists = n >= 0 and 0 <= m <= n * (n - 1) / 2 and (sort == "graph" or m >= n - 1)
      if exists { @cheapest(rest, summed) } else { none }
    }
    :repeated(count, _, inner) => {
      rounds = @value(count)
      if rounds < 0 { return none }
      round_cost = if rounds == 0 { 0 } else { try @cheapest(inner, summed) }
      rounds * round_cost + try @cheapest(rest, summed)
    }
  }
}

fn Judge.cheapest_over(
  edit self,
  name: Str,
  low: Int,
  high: Int,
  rest: [Part],
  summed: Str,
) -> Int? {
  var costs = List<Int>()
  for value in low..=high {
    @values[name] = value
    if @cheapest(rest, summed) is some(cost) {
      costs.push(cost + if name == summed { max(value, 0) } else { 0 })
    }
  }

  costs.min()
}

test "a test is found whenever one exists, and min and max reach the first value's true extremes" {
  var inventor = Inventor { rng: random.new(each(10..18)) }
  var possible_lines = 0, impossible_lines = 0
  for seed in 0..150 {
    var model = inventor.model()
    model.sums.truncate(1)
    line = model.line()
    :scalar(name, low, high) = model.parts[0] else panic("a model begins with a number")
    (summed, limit) = model.sums.first() else ("", 0)
    var judge = Judge { lines: Deque() }, possible = List<Int>()
    for value in low.offset..=high.offset {
      cost = judge.cheapest_over(name, value, value, model.parts[1..], summed) else continue
      if cost <= limit { possible.push(value) }
    }

    // A line that's rejected for an empty range may have files that never reach that range.
    found = parse.parse(line) catch _ { continue }
    if possible.is_empty() { impossible_lines += 1 } else { possible_lines += 1 }
    for (kind, expected) in [(Kind.min, possible.min()), (Kind.max, possible.max())] {
      // Under a sum, max has few test cases on purpose.
      if kind == :max and summed != "" and line.contains("1*{name}+0 cases") { continue }

      file = generate.generate(found, Request {
        kind,
        seed,
        max_bytes: 1_000_000,
      }) catch NoTestFits(_) {
        []
      }

      expect (line, file.cut('\n').0.to_int()) == (line, expected)
    }
  }

  expect possible_lines > 50 and impossible_lines > 3
}
