// Tries the large kinds on random lines that are built around a value, x, which the sizes and the
// sum leave free over nearly all of its range.
import random { Rng }
import /src/kind { Kind }
import ../helpers/generating { made }
import ../helpers/model { Bound, Entry, Form, Model, Part, Sum }

const top = 1_000_000_000

// Only this close to an end of its range can x hold back a size or the sum.
const margin = 1000

// The bounds of a later value, y, an amount that it sets, and the most that the amount can be.
data Tie { low: Bound, high: Bound, amount: Bound, most: Int }

fn invented_tie(edit rng: Rng) -> Tie {
  (x, y, one, n) = (Bound.named("x"), Bound.named("y"), Bound.fixed(1), Bound.named("n"))
  gap = rng.between(3, 20)
  (above, below) = (Bound.joined("+", x, :fixed(gap)), Bound.joined("-", x, :fixed(gap)))
  up = Bound.joined("+", :joined("-", y, x), one)
  down = Bound.joined("+", :joined("-", x, y), one)
  match rng.below(8) {
    0 => Tie { low: x, high: :joined("min", above, n), amount: up, most: gap + 1 }
    1 => Tie { low: x, high: above, amount: :joined("-", y, x), most: gap }
    2 => Tie { low: :joined("max", below, one), high: x, amount: down, most: gap + 1 }
    3 => Tie { low: one, high: :joined("min", x, :fixed(gap)), amount: y, most: gap }
    4 => Tie { low: one, high: x, amount: down, most: top }
    5 => Tie { low: one, high: x, amount: y, most: top }
    6 => Tie { low: x, high: :joined("min", :joined("+", x, x), n), amount: up, most: top / 2 + 1 }
    else => Tie { low: x, high: n, amount: up, most: top }
  }
}

// A line, and the most that one of its rounds can add to its sum.
data Invented { model: Model, is_cases: Bool, most: Int }

const most_rounds = 20

// The amount is summed, and may be a length too. If y's range is narrow wherever x is, then y may
// be in a block of its own.
fn invented(edit rng: Rng) -> Invented {
  tie = invented_tie(edit rng)
  var inner: List<Part> = [:row([:scalar("y", tie.low, tie.high)])], most = tie.most
  if rng.below(3) == 0 {
    inner.push(:row([:list("a", tie.amount, :fixed(1), :fixed(9), "")]))
  }

  if most < margin and rng.below(3) == 0 {
    inner = [:repeated(:fixed(3), "times", inner)]
    most *= 3
  }

  is_cases = rng.below(2) == 0
  round = [Part.row([:scalar("x", :fixed(1), :named("n"))])] + inner
  parts: List<Part> = [
    :row([:scalar("n", :fixed(1), :fixed(top)), :scalar("t", :fixed(1), :fixed(most_rounds))]),
    :repeated(:named("t"), if is_cases { "cases" } else { "times" }, round),
  ]

  sum = Sum { term: tie.amount, last: "y", limit: rng.between(100, 500) }
  Invented { model: Model { parts, sums: [sum] }, is_cases, most }
}

// Returns the n, the t and the sum that a kind should have.
fn Invented.sizes(self, kind: Kind) -> List<Int> {
  total = min(@model.sums[0].limit, most_rounds * @most)
  [top, if @is_cases and kind != :many { total.ceil_div(@most) } else { most_rounds }, total]
}

// Returns a generated test's n, t and sum, and then each x.
fn Invented.sizes_and_free_values(self, kind: Kind, seed: Int) -> (List<Int>, List<Int>) {
  file = made(@model.line(), kind, seed, max_bytes: 100_000)
  judge = @model.judged(file) else panic("the test is invalid")
  var sizes = List<Int>(), free = List<Int>()
  for reading in judge.readings {
    if reading is :single("n" | "t", value) { sizes.push(value) }
    if reading is :single("x", value) { free.push(value) }
  }

  (sizes + judge.totals, free)
}

fn Invented.expect_spread(self) {
  for kind in [Kind.large, :many, :edge] {
    about = (@model.line(), kind)
    var values = List<Int>(), seed = 0
    while values.size < 60 {
      seed += 1
      (sizes, free) = @sizes_and_free_values(kind, seed)
      expect (about, sizes) == (about, @sizes(kind))
      values.extend(free)
    }

    if kind == :edge {
      (low, high) = (values.count(x => x <= margin), values.count(x => x > top - margin))
      expect (about, low > 0, high > 0, low + high) == (about, true, true, values.size)
    } else {
      quarters = Set.of(values.map(x => (x - 1) * 4 / top))
      expect (about, quarters.size, Set.of(values).size) == (about, 4, values.size)
    }
  }
}

test "a free value is spread over its range, at no cost to the sizes or the sum" {
  var rng = random.new(each(0..8))
  for _ in 0..8 { invented(edit rng).expect_spread() }
}

// Returns a block of values whose ranges depend on x, and which no length or sum depends on.
fn bystanders(edit rng: Rng) -> Part {
  (x, u, one, n) = (Bound.named("x"), Bound.named("u"), Bound.fixed(1), Bound.named("n"))
  ranges = [(one, x), (x, n), (Bound.joined("-", one, x), x)]
  (low, high) = ranges[rng.below(ranges.size)]
  var entries: List<Entry> = [:scalar("u", low, high)]
  if rng.below(2) == 0 { entries.push(:scalar("v", u, high)) }
  if rng.below(2) == 0 { entries.push(:list("b", :fixed(2), low, u, "")) }
  row = Part.row(entries)
  inner: Part = match rng.below(3) {
    0 => row
    1 => :repeated(:fixed(2), "times", [row])
    else => :either([Form { tag: "1", parts: [row] }, Form { tag: "2", parts: [:row([])] }])
  }

  :repeated(:fixed(2), "times", [inner])
}

test "a value stays free beside any block that leads to no length or sum" {
  var rng = random.new(each(8..12))
  for _ in 0..4 {
    var line = invented(edit rng)
    :repeated(_, _, round) = edit line.model.parts[1] else panic("the rounds come second")
    round.insert(rng.between(1, round.size), bystanders(edit rng))
    line.expect_spread()
  }
}
