// Tries the generator on rectangles and boxes under a limit on their total size, with their corners
// read in any order.
import random { Rng }
import /src/kind { Kind }
import /src/parse
import /src/plan { Plan }
import /src/slots { widest_spans }
import /src/solver
import /src/span
import ../helpers/generating { made }
import ../helpers/model { Bound, Entry, Model, Part, Sum }

// Returns a box's fields and its size. Each side is read from either end, among the other sides.
fn invented_box(grid: Int, edit rng: Rng) -> (List<Entry>, Bound) {
  (one, top) = (Bound.fixed(1), Bound.fixed(grid))
  var entries = List<Entry>(), size: Bound? = none
  for axis in ["x", "y", "z"][..rng.between(2, 3)] {
    (near, far) = ("{axis}1", "{axis}2")
    (first, second) = if rng.below(2) == 0 {
      (Entry.scalar(near, one, top), Entry.scalar(far, :named(near), top))
    } else {
      (Entry.scalar(far, one, top), Entry.scalar(near, one, :named(far)))
    }

    at = rng.between(0, entries.size)
    entries.insert(at, first)
    entries.insert(rng.between(at + 1, entries.size), second)
    side = Bound.joined("+", :joined("-", :named(far), :named(near)), one)
    size = if size is some(others) { Bound.joined("*", others, side) } else { side }
  }

  (entries, size else panic("a box has sides"))
}

fn boxes(count: Int, grid: Int, limit: Int, edit rng: Rng) -> Model {
  (entries, term) = invented_box(grid, edit rng)
  Model {
    parts: [:repeated(:fixed(count), "times", [Part.row(entries)])],
    sums: [Sum { term, last: entries[entries.size - 1].name(), limit }],
  }
}

test "each corner's least and greatest are found in a few steps, however wide the grid" {
  var rng = random.new(each(0..4))
  for _ in 0..25 {
    line =
      boxes(1, [1000, 100_000, 1_000_000_000][rng.below(3)], rng.between(1, 999), edit rng).line()
    found = parse.parse(line)
    rules = Plan(found, found.items).rules
    var spans = widest_spans(found, found.variables.map(variable => variable.span))
    for slot in 0..found.variables.size {
      expect solver.narrow(rules, edit spans)
      ends = [spans[slot].low, spans[slot].high].filter_map(
        end => solver.nearest(rules, spans, slot, end, max_steps: 20) catch _ { none }
      )
      expect (line, ends.size) == (line, 2)
      spans[slot] = span.point(rng.between(Int(ends[0]), Int(ends[1])))
    }
  }
}

test "the large kinds use up a limit that one side could, whichever end of it is read first" {
  var rng = random.new(each(0..4))
  for seed in 0..10 {
    limit = rng.between(100, 999)
    model = boxes(rng.between(1, 4), 1_000_000_000, limit, edit rng)
    for kind in [Kind.large, :many, :edge, :max] {
      file = made(model.line(), kind, seed, max_bytes: 1000)
      total = model.judged(file)?.totals[0]
      expect (model.line(), kind, total) == (model.line(), kind, limit)
    }
  }
}
