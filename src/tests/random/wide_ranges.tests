// Tries the generator on ranges that are far too wide to try each value, where a brute force can't
// give the answer.
import random { Rng }
import /src/kind { Kind }
import ../helpers/generating { made, numbers }

const top = 1_000_000_000

// Returns a sum or a difference of the values before `count`, with its value in the known file.
fn tie(known: [Int], count: Size, edit rng: Rng) -> (Text, Int) {
  (a, b) = (rng.below(count), rng.below(count))
  match rng.below(5) {
    0 => ("v{a}+v{b}", known[a] + known[b])
    1 => ("v{a}-v{b}", known[a] - known[b])
    2 => ("v{a}/2", known[a] / 2)
    else => ("v{a}", known[a])
  }
}

test "a line that's built closely around a valid file gets a test of every kind" {
  var rng = random.new(each(0..4))
  for _ in 0..25 {
    known = List.filled_by(rng.between(2, 5), _ => rng.between(1, top))
    var line = "v0 in 1..{top}"
    for at in 1..known.size {
      if rng.below(3) == 0 {
        line += ", v{at} in 1..{top}"
        continue
      }

      // Both bounds move with one value, so that no single bound shows whether they meet.
      base = rng.below(at)
      (low, low_value) = tie(known, at, edit rng)
      (high, high_value) = tie(known, at, edit rng)
      from = "v{base}+{low}+{known[at] - known[base] - low_value - rng.below(5)}"
      to = "v{base}+{high}+{known[at] - known[base] - high_value + rng.below(5)}"
      line += ", v{at} in max({from}, 1)..min({to}, {top})"
    }

    for kind in Kind.all {
      file: Text? = made(line, kind, max_bytes: 1000) catch _ { none }
      expect (line, kind, file.map(text => numbers(text).size)) == (line, kind, known.size)
    }
  }
}

// Says that one value is at most `most` above another.
data Gap { over: Size, under: Size, most: Int }

// Returns the greatest that each value can be, by Bellman and Ford's method, or none if the gaps
// conflict.
fn greatest_values(count: Size, gaps: [Gap]) -> List<Int>? {
  var values = List.filled(count, top)
  for _ in 0..count {
    for gap in gaps {
      values[gap.over] = min(values[gap.over], values[gap.under] + gap.most)
    }
  }

  is_settled = gaps.all(gap => values[gap.over] <= values[gap.under] + gap.most)
  if is_settled { values } else { none }
}

test "max goes exactly as far as the gaps between wide values allow" {
  var rng = random.new(each(0..4))
  for _ in 0..25 {
    // The first value is how far the last has to be above the second.
    count = rng.between(2, 4)
    var line = "d in 0..{top}, v0 in 1..{top}", gaps = List<Gap>()
    for at in 1..count {
      (below, above) = (rng.below(at), rng.below(at))
      (down, up) = (rng.below(9), rng.below(9))
      line += ", v{at} in max(v{below}-{down}, 1)..min(v{above}+{up}, {top})"
      gaps.push(Gap { over: below, under: at, most: down })
      gaps.push(Gap { over: at, under: above, most: up })
    }

    line += ", last in v0+d..v{count - 1}"
    var expected: List<Int>? = none
    for d in 0..40 {
      values =
        greatest_values(count, gaps + [Gap { over: 0, under: count - 1, most: -d }]) else break
      expected = [d] + values + [values[count - 1]]
    }

    found: List<Int>? = numbers(made(line, :max, max_bytes: 1000)) catch _ { none }
    expect (line, found) == (line, expected)
  }
}
