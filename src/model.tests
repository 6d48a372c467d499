// A plain model of the notation. It has its own types, and shares no code with the parser, the
// checker or the generator.

// A sign is one of + - * / ^ min max.
pub type Bound = fixed(Int) | named(Text) | joined(sign: Text, Bound, Bound)

pub type Part =
  | scalar(name: Text, low: Bound, high: Bound)
  | list(name: Text, length: Bound, low: Bound, high: Bound, rules: Text)
  | letters(name: Text, low: Bound, high: Bound)
  | network(sort: Text, vertices: Bound, edges: Bound)
  | repeated(count: Bound, word: Text, parts: List<Part>)

// The term is added each time that the value named `last` is read.
pub data Sum { term: Bound, last: Text, limit: Int }

pub data Model { parts: List<Part>, sums: List<Sum> }

pub fn Bound.value(self, values: Map<Text, Int>) -> Int {
  match self {
    :fixed(number) => number
    :named(name) => values[name]
    :joined(sign, left, right) => {
      (a, b) = (left.value(values), right.value(values))
      match sign {
        "+" => a + b
        "-" => a - b
        "*" => a * b
        "/" => a.floor_div(b)
        "^" => a.pow(b)
        "min" => min(a, b)
        else => max(a, b)
      }
    }
  }
}

pub fn Bound.names(self) -> List<Text> {
  match self {
    :fixed(_) => []
    :named(name) => [name]
    :joined(_, left, right) => left.names() + right.names()
  }
}

table tightness(sign: Str) -> Int {
  "+" or "-" => 1
  "*" or "/" => 2
  else       => 3
}

// Writes only the parentheses that school arithmetic needs, in a place of the given tightness.
fn Bound.written(self, place: Int = 0) -> Text {
  match self {
    :fixed(number) => if number < 0 and place > 3 { "({number})" } else { "{number}" }
    :named(name) => name
    :joined(sign, left, right) => {
      if sign is "min" | "max" { return "{sign}({left.written()}, {right.written()})" }
      own = tightness(sign)
      text = "{left.written(if sign == "^" { 4 } else { own })}{sign}{right.written(own + 1)}"
      if own < place { "({text})" } else { text }
    }
  }
}

fn written(parts: [Part]) -> Text {
  parts
    .map(part => match part {
      :scalar(name, low, high) => "{name} in {low.written()}..{high.written()}"
      :list(name, length, low, high, rules) =>
        "{name}[{length.written()}] {rules} in {low.written()}..{high.written()}"
      :letters(name, low, high) => "{name}[{low.written()}..{high.written()}] of \"0-2\""
      :network("tree", vertices, _) => "tree on {vertices.written()}"
      :network(sort, vertices, edges) =>
        "{sort} on {vertices.written()} with {edges.written()} edges"
      :repeated(count, word, inner) => "{count.written()} {word} \{ {written(inner)} }"
    })
    .join("; ")
}

pub fn Model.line(self) -> Text {
  written(@parts) + @sums.map(sum => "; sum {sum.term.written()} <= {sum.limit}").join("")
}

// Reads a file a line at a time. Each method returns none or false if the file is invalid.
type Judge {
  sums: List<Sum>,
  totals: List<Int>,
  lines: Deque<Text> = Deque(),
  values: Map<Text, Int> = Map(),
}

fn Judge.value(self, bound: Bound) -> Int { bound.value(@values) }

fn Judge.record(edit self, name: Str, value: Int) {
  @values[name] = value
  for index, sum in @sums {
    if sum.last == name { @totals[index] += sum.term.value(@values) }
  }
}

fn Judge.numbers(edit self, count: Int, low: Int, high: Int) -> List<Int>? {
  line = try @lines.pop_front()
  numbers = line.words().filter_map(word => word.to_int())
  if numbers.map(number => "{number}").join(" ") != line or numbers.size != count { return none }
  if numbers.all(number => low <= number <= high) { numbers } else { none }
}

fn Judge.accepts(edit self, part: Part) -> Bool {
  match part {
    :scalar(name, low, high) => {
      numbers = @numbers(1, @value(low), @value(high)) else return false
      @record(name, numbers[0])
      true
    }
    :list(_, length, low, high, rules) => {
      numbers = @numbers(@value(length), @value(low), @value(high)) else return false
      (not rules.contains("sorted") or numbers.sorted() == numbers)
        and (not rules.contains("distinct") or Set.of(numbers).size == numbers.size)
    }
    :letters(name, low, high) => {
      line = @lines.pop_front() else return false
      if not (@value(low) <= line.size <= @value(high)) { return false }
      @record("|{name}|", line.size)
      line.bytes.all(byte => "012".has(byte))
    }
    :network(sort, vertices, edges) => {
      n = @value(vertices)
      @accepts_edges(n, if sort == "tree" { n - 1 } else { @value(edges) }, sort != "graph")
    }
    :repeated(count, _, inner) => {
      rounds = @value(count)
      rounds >= 0 and rounds.all_below(_ => inner.all(each => @accepts(each)))
    }
  }
}

fn Judge.accepts_edges(edit self, vertices: Int, count: Int, is_connected: Bool) -> Bool {
  if vertices < 0 or count < 0 { return false }

  var seen = List<List<Int>>(), colors = List.filled_by(vertices, index => index)
  for _ in 0..count {
    ends = @numbers(2, 1, vertices) else return false
    if ends[0] == ends[1] or seen.has(ends.sorted()) { return false }
    seen.push(ends.sorted())
    (kept, merged) = (colors[ends[0] - 1], colors[ends[1] - 1])
    colors = colors.map(color => if color == merged { kept } else { color })
  }

  not is_connected or Set.of(colors).size <= 1
}

pub fn Model.accepts(self, file: Str) -> Bool {
  var judge = Judge { sums: @sums, totals: @sums.map(_ => 0) }
  for line in file.split_inclusive('\n') {
    judge.lines.push_back(line.strip_suffix("\n") else return false)
  }

  @parts.all(part => judge.accepts(part))
    and judge.lines.size == 0
    and @sums.size.all_below(index => judge.totals[index] <= @sums[index].limit)
}
