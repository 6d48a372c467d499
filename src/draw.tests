import ./edges
import ./expression { largest }

fn drawn(aim: Aim, allowed: Span) -> List<i128> {
  var rng = random.new(1)
  Set.of(List.filled_by(2000, _ => number(aim, allowed, edit rng))).into_list().sorted()
}

test "each aim reaches all of its numbers, and no others" {
  wide = Span { low: -largest, high: largest }
  expect drawn(:lowest, wide) == [-largest] and drawn(:highest, wide) == [largest]
  expect drawn(:near_ends, wide) == [-largest, 1 - largest, largest - 1, largest]
  expect drawn(:near_zero, wide) == List.filled_by(17, step => i128(step - 8))
  expect drawn(:near_zero, Span { low: 100, high: 999 })
    == List.filled_by(9, step => i128(step + 100))
  expect drawn(:anywhere, Span { low: -1, high: 2 }) == [-1, 0, 1, 2]
  expect drawn(each(Aim.all), span.point(7)) == [7]

  spread = drawn(:anywhere, wide)
  expect spread.size == 2000 and spread[0] < -largest / 10 * 9 and spread[1999] > largest / 10 * 9
}

test "distinct numbers can fill their span" {
  var rng = random.new(each(0..3))
  allowed =
    each(Span { low: -20, high: 9 }, Span { low: -40, high: -11 }, Span { low: 1, high: 30 })
  count = each(0, 1, 7, 29, 30)
  numbers = distinct(each(Aim.all), allowed, count, edit rng)
  expect numbers.size == count and Set.of(numbers).size == count
  expect numbers.all(value => allowed.has(value))
}

test "a graph can have any number of edges, up to every pair" {
  var rng = random.new(5)
  (aim, is_connected) = (each(Aim.all), each(false, true))
  for vertices in 0..=8 {
    for count in (if is_connected { max(vertices - 1, 0) } else { 0 })
        ..=vertices * (vertices - 1) / 2 {
      found = graph(aim, vertices, count, is_connected, edit rng)
      expect found.size == count
      expect found.all(((from, to)) => 1 <= min(from, to) and max(from, to) <= vertices)
      expect edges.first_flaw(if is_connected { :connected } else { :simple }, vertices, found)
        is none
    }
  }
}

fn degree(found: [Edge], vertex: Int) -> Int {
  found.count(((from, to)) => from == vertex or to == vertex)
}

test "the extreme trees are a star and a path from vertex 1" {
  var rng = random.new(5)
  expect degree(graph(:lowest, 50, 49, true, edit rng), 1) == 49

  path = graph(:highest, 50, 49, true, edit rng)
  expect degree(path, 1) == 1 and 50.all_below(index => degree(path, index + 1) <= 2)
}

test "a draw outside some gaps gives every other number, and none of theirs" {
  var rng = random.new(1)
  gaps = [Span { low: 4, high: 6 }, Span { low: -2, high: -2 }, Span { low: 0, high: 2 }]
  drawn = List.filled_by(200, _ => outside(gaps, Span { low: -3, high: 8 }, edit rng))
  expect Set.of(drawn).keys().sorted() == [-3, -1, 3, 7, 8]
}
