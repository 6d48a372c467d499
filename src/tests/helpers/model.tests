// A plain model of the notation. It has its own types, and shares no code with the parser, the
// checker or the generator.

// A sign is one of + - * / ^ min max.
pub type Bound = fixed(Int) | named(Text) | joined(sign: Text, Bound, Bound)

// Something on a line of the file.
pub type Entry =
  | scalar(name: Text, low: Bound, high: Bound)
  | list(name: Text, length: Bound, low: Bound, high: Bound, rules: Text)
  | letters(name: Text, low: Bound, high: Bound)

// Returns the name that a bound would use.
pub fn Entry.name(self) -> Text {
  match self {
    :scalar(name, _, _) | :list(name, _, _, _, _) => name
    :letters(name, _, _) => "|{name}|"
  }
}

pub type Part =
  | row(List<Entry>)
  | network(sort: Text, vertices: Bound, edges: Bound, weights: (Bound, Bound)?)
  | repeated(count: Bound, word: Text, parts: List<Part>)
  | either(List<Form>)

// The first part is the row that follows the tag on its line.
pub data Form { tag: Text, parts: List<Part>, is_marked: Bool = false }

// Returns the forms of each choice, in the order that the choices begin.
pub fn form_lists(parts: [Part]) -> List<List<Form>> {
  parts.flat_map(part => match part {
    :repeated(_, _, inner) => form_lists(inner)
    :either(forms) => [forms] + forms.flat_map(form => form_lists(form.parts))
    else => []
  })
}

pub fn has_mark(parts: [Part]) -> Bool {
  form_lists(parts).any(forms => forms.any(form => form.is_marked))
}

// The term is added each time that the value named `last` is read, if the others have been.
pub data Sum { term: Bound, last: Text, limit: Int }

// The pins are what --set gives.
pub data Model { parts: List<Part>, sums: List<Sum>, pins: Map<Text, Int> = Map() }

pub fn Bound.value(self, values: Map<Text, Int>) -> Int {
  match self {
    :fixed(number) => number
    :named(name) => values[name]
    :joined(sign, left, right) => {
      (a, b) = (left.value(values), right.value(values))
      match sign {
        "+" => a + b
        "-" => a - b
        "*" => a * b
        "/" => a.floor_div(b)
        "^" => a.pow(b)
        "min" => min(a, b)
        else => max(a, b)
      }
    }
  }
}

pub fn Bound.names(self) -> List<Text> {
  match self {
    :fixed(_) => []
    :named(name) => [name]
    :joined(_, left, right) => left.names() + right.names()
  }
}

table tightness(sign: Str) -> Int {
  "+" or "-" => 1
  "*" or "/" => 2
  else       => 3
}

// Writes only the parentheses that school arithmetic needs, in a place of the given tightness.
fn Bound.written(self, place: Int = 0) -> Text {
  match self {
    :fixed(number) => if number < 0 and place > 3 { "({number})" } else { "{number}" }
    :named(name) => name
    :joined(sign, left, right) => {
      if sign is "min" | "max" { return "{sign}({left.written()}, {right.written()})" }
      own = tightness(sign)
      text = "{left.written(if sign == "^" { 4 } else { own })}{sign}{right.written(own + 1)}"
      if own < place { "({text})" } else { text }
    }
  }
}

fn written_range(low: Bound, high: Bound) -> Text { "{low.written()}..{high.written()}" }

fn Entry.written(self, next: Entry?) -> Text {
  match self {
    :scalar(name, low, high) => {
      is_shared = next is some(:scalar(_, from, to)) and from == low and to == high
      if is_shared { name } else { "{name} in {written_range(low, high)}" }
    }
    :list(name, length, low, high, rules) =>
      "{name}[{length.written()}] {rules} in {written_range(low, high)}"
    :letters(name, low, high) => {
      length = if low == high { low.written() } else { written_range(low, high) }
      "{name}[{length}] of \"0-2\""
    }
  }
}

fn Part.written(self) -> Text {
  match self {
    :row(entries) =>
      List.filled_by(entries.size, at => entries[at].written(entries.get(at + 1))).join(", ")
    :network(sort, vertices, edges, weights) => {
      var text = "{sort} on {vertices.written()}"
      if sort != "tree" { text += " with {edges.written()} edges" }
      if weights is some((low, high)) { text += " weights {written_range(low, high)}" }
      text
    }
    :repeated(count, word, inner) => "{count.written()} {word} \{ {written(inner)} }"
    :either(forms) => "either {forms.map(form => form.written()).join(" or ")}"
  }
}

fn Form.written(self) -> Text {
  mark = if @is_marked { " at least once" } else { "" }
  "\{ \"{@tag}\"{if @parts[0] == :row([]) { "" } else { ", " }}{written(@parts)} }{mark}"
}

fn written(parts: [Part]) -> Text { parts.map(part => part.written()).join("; ") }

pub fn Model.line(self) -> Text {
  written(@parts) + @sums.map(sum => "; sum {sum.term.written()} <= {sum.limit}").join("")
}

// A number, a string's length, or all the items of a list, a string or an edge's weight.
pub type Reading = single(name: Text, value: Int) | items(has_lowest: Bool, has_highest: Bool)

// An alternative that was taken outside any other, and the values and totals before it.
pub data Pick { tag: Text, values: Map<Text, Int>, totals: List<Int> }

// Reads a file a line at a time. Each method returns none or false if the file is invalid.
pub type Judge {
  sums: List<Sum>,
  pub readonly totals: List<Int>,
  pub readonly readings: List<Reading> = [],
  pub readonly picks: List<Pick> = [],
  pins: Map<Text, Int>,
  lines: Deque<Text> = Deque(),
  words: Deque<Text> = Deque(),  // What's left of the current line.
  taken: List<Text> = [],
  has_seen_mark: Bool = false,
  is_tagged: Bool = false,  // The next line begins with a tag.
  values: Map<Text, Int> = Map(),
}

fn Judge.value(self, bound: Bound) -> Int { bound.value(@values) }

fn Judge.accepts_value(edit self, name: Str, value: Int) -> Bool {
  @values[name] = value
  @readings.push(:single(name, value))
  for index, sum in @sums {
    if sum.last == name and sum.term.names().all(each => @values.has(each)) {
      @totals[index] += sum.term.value(@values)
    }
  }

  (@pins.get(name) else value) == value
}

fn Judge.word(edit self) -> Text? {
  word = try @words.pop_front()
  @taken.push(word)
  word
}

// Has `read_all` take the words of the next line. Those that it takes have to be the whole line.
fn Judge.accepts_line(edit self, read_all: fn(edit Judge) -> Bool) -> Bool {
  line = @lines.pop_front() else return false
  @words.clear()
  @taken.clear()
  for word in line.split(' ') { @words.push_back(word) }
  if replace(edit @is_tagged, false) { _ = @word() }
  read_all(edit self) and @taken.join(" ") == line
}

fn Judge.numbers(edit self, count: Int, low: Bound, high: Bound) -> List<Int>? {
  if count < 0 { return none }

  var numbers = List<Int>()
  for _ in 0..count {
    word = try @word()
    number = try word.to_int()
    if "{number}" != word or not (@value(low) <= number <= @value(high)) { return none }
    numbers.push(number)
  }

  numbers
}

// Like `numbers`, for those that no bound can mention.
fn Judge.items(edit self, count: Int, low: Bound, high: Bound) -> List<Int>? {
  numbers = try @numbers(count, low, high)
  if count > 0 {
    @readings.push(:items(numbers.has(@value(low)), numbers.has(@value(high))))
  }

  numbers
}

fn Judge.accepts_entry(edit self, entry: Entry) -> Bool {
  match entry {
    :scalar(name, low, high) => {
      numbers = @numbers(1, low, high) else return false
      @accepts_value(name, numbers[0])
    }
    :list(_, length, low, high, rules) => {
      numbers = @items(@value(length), low, high) else return false
      (not rules.contains("sorted") or numbers.sorted() == numbers)
        and (not rules.contains("distinct") or Set.of(numbers).size == numbers.size)
    }
    :letters(name, low, high) => {
      word = @word() else return false
      if not (@value(low) <= word.size <= @value(high)) { return false }
      if word.size > 0 { @readings.push(:items(word.has('0'), word.has('2'))) }
      @accepts_value("|{name}|", word.size) and word.bytes.all(byte => "012".has(byte))
    }
  }
}

fn Judge.accepts(edit self, part: Part) -> Bool {
  match part {
    :row(entries) => @accepts_line((edit judge) => entries.all(entry => judge.accepts_entry(entry)))
    :network(sort, vertices, edges, weights) => {
      count = if sort == "tree" { @value(vertices) - 1 } else { @value(edges) }
      @accepts_edges(vertices, count, weights, sort != "graph")
    }
    :repeated(count, _, inner) => {
      rounds = @value(count)
      rounds >= 0 and rounds.all_below(_ => inner.all(each => @accepts(each)))
    }
    :either(forms) => {
      line = @lines.first() else return false
      form = forms.first_where(each => each.tag == line.cut(' ').0) else return false
      before = copy @values
      @picks.push(Pick { tag: form.tag, values: before, totals: @totals })
      outer_picks = @picks.size
      @is_tagged = true
      if form.is_marked { @has_seen_mark = true }
      is_valid = form.parts.all(each => @accepts(each))
      @values = before
      @picks.truncate(outer_picks)
      is_valid
    }
  }
}

fn Judge.accepts_edges(
  edit self,
  vertices: Bound,
  count: Int,
  weights: (Bound, Bound)?,
  is_connected: Bool,
) -> Bool {
  if @value(vertices) < 0 or count < 0 { return false }

  var seen = List<List<Int>>(), colors = List.filled_by(@value(vertices), index => index)
  for _ in 0..count {
    var ends = List<Int>()
    is_edge = @accepts_line((edit judge) => {
      ends = judge.numbers(2, :fixed(1), vertices) else return false
      (low, high) = weights else return true
      judge.items(1, low, high) is not none
    })

    if not is_edge or ends[0] == ends[1] or seen.has(ends.sorted()) { return false }
    seen.push(ends.sorted())
    (kept, merged) = (colors[ends[0] - 1], colors[ends[1] - 1])
    colors = colors.map(color => if color == merged { kept } else { color })
  }

  not is_connected or Set.of(colors).size <= 1
}

// Returns the judge after it has read a file, or none if the file is invalid.
pub fn Model.judged(self, file: Str) -> Judge? {
  var judge = Judge { sums: @sums, totals: @sums.map(_ => 0), pins: @pins }
  for line in file.split_inclusive('\n') { judge.lines.push_back(try line.strip_suffix("\n")) }

  is_valid = @parts.all(part => judge.accepts(part))
    and judge.lines.size == 0
    and judge.has_seen_mark == has_mark(@parts)
    and @sums.size.all_below(index => judge.totals[index] <= @sums[index].limit)
  if is_valid { judge } else { none }
}

pub fn Model.accepts(self, file: Str) -> Bool { @judged(file) is not none }
