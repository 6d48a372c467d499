import random

// Returns true if some counts of the alternatives from `at` on, each `least` or more, fill the
// rounds and fit.
fn can_fill(costs: [List<i128>], rounds: Int, left: [i128], least: Int) -> Bool {
  if left.any(amount => amount < 0) { return false }
  cost = costs.first() else return rounds == 0
  for count in least..=rounds {
    rest = List.filled_by(left.size, total => left[total] - count * cost[total])
    if can_fill(costs[1..], rounds - count, rest, least) { return true }
  }

  false
}

test "under several sums, every alternative gets a round if there's any way to fit them all" {
  var rng = random.new(each(0..4)), roomy = 0
  for _ in 0..1000 {
    costs = List.filled_by(
      rng.between(2, 4),
      _ => List.filled_by(3, _ => i128(max(rng.between(-2, 4), 0))),
    )
    rounds = rng.between(costs.size, 9)
    var left = costs[0].map(cost => cost * rounds + rng.below(8))
    has_room = can_fill(costs, rounds, left, 1)
    prices: List<Price?> = costs.map(least => {
      if can_fill([least], 1, left, 1) { Price { least, most: left } } else { none }
    })

    var roster = Roster(prices, rounds, left, edit rng), taken = Set<Size>()
    while roster.rounds > 0 {
      at = roster.draw(edit rng)
      most = roster.book(at, left, edit rng) else continue
      for total, cost in costs[at] {
        expect cost <= most[total] <= left[total]
        left[total] -= if rng.below(2) == 0 { cost } else { most[total] }
      }

      taken.add(at)
    }

    expect not has_room or taken.size == costs.size
    roomy += Int(has_room)
  }

  expect roomy > 200
}
