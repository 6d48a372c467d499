// Draws numbers, lists and edges from a seeded generator.
import random { Rng }
import ./parts { Edge }
import ./span { Span }

// Where in its span a value should fall.
pub type Aim = lowest | highest | near_zero | near_ends | anywhere

pub fn Aim.is_extreme(self) -> Bool { self is :lowest | :highest }

// How many values count as near zero, on each side of it.
const near_zero_reach = 8

pub fn number(aim: Aim, allowed: Span, edit rng: Rng) -> i128 {
  require not allowed.is_empty()
  claim allowed.low <= result <= allowed.high

  match aim {
    :lowest => allowed.low
    :highest => allowed.high
    :near_zero => uniform(around_zero(allowed, near_zero_reach), edit rng)
    :near_ends => {
      step = min(i128(rng.below(2)), allowed.high - allowed.low)
      if rng.below(2) == 0 { allowed.low + step } else { allowed.high - step }
    }
    :anywhere => uniform(allowed, edit rng)
  }
}

// Returns any number of a span that's in none of its gaps, which don't overlap.
pub fn outside(gaps: [Span], whole: Span, edit rng: Rng) -> i128 {
  missing = gaps.sum(gap => gap.high - gap.low + 1)
  var drawn = uniform(Span { low: whole.low, high: whole.high - missing }, edit rng)
  for gap in gaps.sorted_by(gap => gap.low) {
    if drawn >= gap.low { drawn += gap.high - gap.low + 1 }
  }

  drawn
}

// Returns different numbers in a random order.
pub fn distinct(aim: Aim, allowed: Span, count: Size, edit rng: Rng) -> List<i128> {
  require count <= allowed.high - allowed.low + 1

  var numbers = match aim {
    :lowest => from_ends(allowed, count, 0)
    :highest => from_ends(allowed, 0, count)
    :near_zero => sample(around_zero(allowed, near_zero_reach + count), count, edit rng)
    :near_ends => from_ends(allowed, count / 2, count - count / 2)
    :anywhere => sample(allowed, count, edit rng)
  }

  rng.shuffle(edit numbers)
  numbers
}

// Returns `count` edges, with no loop or repeat. The first of them make a tree if `is_connected`,
// and they're all shuffled afterward, so that a solution can't lean on their order.
pub fn graph(
  aim: Aim,
  vertices: Int,
  count: Size,
  is_connected: Bool,
  edit rng: Rng,
) -> List<Edge> {
  pairs = i128(vertices) * (vertices - 1) / 2
  var chosen = Set<Edge>()
  if is_connected { chosen.extend(tree(aim, vertices, edit rng)) }

  // Guessing would be slow where most pairs are taken, so a dense graph lists them all.
  if count > chosen.size and count > pairs / 2 {
    var every_pair = List<Edge>()
    for to in 1..=vertices {
      for from in 1..to { every_pair.push((from, to)) }
    }

    rng.shuffle(edit every_pair)
    for pair in every_pair {
      if chosen.size < count { chosen.add(pair) }
    }
  }

  while chosen.size < count {
    (from, to) = (rng.between(1, vertices), rng.between(1, vertices))
    if from != to { chosen.add((min(from, to), max(from, to))) }
  }

  var found = chosen.into_list()
  rng.shuffle(edit found)
  found.map(((from, to)) => if rng.below(2) == 0 { (from, to) } else { (to, from) })
}

type Shape = star | path | caterpillar | binary | deep | bushy

// Returns edges that each have their lesser end first.
fn tree(aim: Aim, vertices: Int, edit rng: Rng) -> List<Edge> {
  shape: Shape = match aim {
    :lowest => :star
    :highest => :path
    :near_ends => [Shape.star, :path, :caterpillar, :binary][rng.below(4)]
    :near_zero => :bushy
    :anywhere => [Shape.deep, :bushy][rng.below(2)]
  }

  // Vertex 1 stays at the root, since most solutions start there, and a path is then at its
  // deepest.
  var labels = List.filled_by(vertices, index => index + 1)
  if vertices > 1 { rng.shuffle(edit labels[1..]) }

  var found = List<Edge>()
  for child in 1..vertices {
    parent = match shape {
      :star => 0
      :path => child - 1
      :caterpillar => (child - 1) / 2 * 2
      :binary => (child - 1) / 2
      :deep => rng.between(max(child - 5, 0), child - 1)
      :bushy => rng.below(child)
    }

    found.push((min(labels[parent], labels[child]), max(labels[parent], labels[child])))
  }

  found
}

// Returns the part of a span that's within `reach` of its nearest number to zero.
fn around_zero(allowed: Span, reach: Int) -> Span {
  middle = max(allowed.low, min(0, allowed.high))
  allowed.overlap(Span { low: middle - reach, high: middle + reach })
}

fn from_ends(allowed: Span, low_count: Size, high_count: Size) -> List<i128> {
  List.filled_by(low_count, step => allowed.low + step)
    + List.filled_by(high_count, step => allowed.high - step)
}

// This is Floyd's algorithm, which takes one draw for each number, however full the span gets.
fn sample(allowed: Span, count: Size, edit rng: Rng) -> List<i128> {
  var chosen = Set<i128>()
  for left in reverse 0..count {
    top = allowed.high - left
    if not chosen.add(uniform(Span { low: allowed.low, high: top }, edit rng)) { chosen.add(top) }
  }

  chosen.into_list()
}

fn uniform(allowed: Span, edit rng: Rng) -> i128 {
  require not allowed.is_empty()
  claim allowed.low <= result <= allowed.high

  width = allowed.high - allowed.low + 1
  if width <= Int.max_value() { return allowed.low + rng.below(Int(width)) }

  // This draws 124 bits, and tries again if they fall in the last, partial multiple of the width.
  half: Int = 1 << 62
  whole = i128(half) * half
  loop {
    bits = i128(rng.below(half)) * half + rng.below(half)
    if bits < whole - whole % width { return allowed.low + bits % width }
  }
}
