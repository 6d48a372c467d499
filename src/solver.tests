import random { Rng }
import ./span { Operator }

fn any_expression(edit rng: Rng, depth: Int) -> Expression {
  if depth == 0 or rng.below(3) == 0 {
    return if rng.below(3) == 0 { :number(rng.between(-3, 9)) } else { :variable(rng.below(3)) }
  }

  operator = Operator.all[rng.below(Operator.all.size)]
  :binary(operator, any_expression(edit rng, depth - 1), any_expression(edit rng, depth - 1))
}

// Returns an expression that the parser would accept.
fn safe_expression(edit rng: Rng, spans: [Span]) -> Expression {
  loop {
    found = any_expression(edit rng, 2)
    _ = found.checked_span(spans) catch _ { continue }
    return found
  }
}

fn holds(rules: [Rule], values: [i128]) -> Bool {
  rules.all(
    rule => rule.guards.any(guard => guard.value(values) < 1)
      or rule.lesser.value(values) <= rule.greater.value(values)
  )
}

test "the search agrees with trying every value" {
  spans = [Span { low: -4, high: 4 }, Span { low: 0, high: 6 }, Span { low: 1, high: 7 }]
  var rng = random.new(each(0..20))
  for _ in 0..100 {
    rules = List.filled_by(rng.between(1, 4), _ => Rule {
      guards: List.filled_by(rng.below(2), _ => safe_expression(edit rng, spans)),
      lesser: safe_expression(edit rng, spans),
      greater: safe_expression(edit rng, spans),
    })

    slot = rng.below(3)
    var possible = List<i128>()
    for x in -4..=4 {
      for y in 0..=6 {
        for z in 1..=7 {
          values: [i128; 3] = [x, y, z]
          if holds(rules, values) { possible.push(values[slot]) }
        }
      }
    }

    target = rng.between(Int(spans[slot].low), Int(spans[slot].high))
    expected = possible.filter(value => value >= target).min() else possible.max()
    expect nearest(rules, spans, slot, target) == expected

    // The search only combines the rules after a wrong turn, so that's tried here every time.
    combined = narrowed_together(rules, spans, slot)
    expect possible.all(value => combined?.has(value) == true)

    if solve(rules, spans) is some(values) {
      expect holds(rules, values)
    } else {
      expect possible.is_empty()
    }
  }
}

fn wide() -> Span { Span { low: 1, high: 1_000_000_000_000_000_000 } }

test "a wide span takes few steps" {
  square = Rule {
    lesser: :binary(:power, :variable(1), :number(2)),
    greater: :number(1_000_000_000_000),
  }

  below = Rule { lesser: :variable(0), greater: :variable(1) }
  expect nearest([square, below], [wide(), wide()], 0, wide().high) == 1_000_000
}

test "rules that contradict each other are seen to, however wide the spans" {
  below = Rule { lesser: :binary(:add, :variable(0), :number(1)), greater: :variable(1) }
  above = Rule { lesser: :variable(1), greater: :variable(0) }
  expect solve([below, above], [wide(), wide()]) is none
}

test "a hopeless search gives up" {
  product = Expression.binary(:multiply, :variable(0), :variable(1))
  reversed = Expression.binary(:multiply, :variable(1), :variable(0))
  above = Rule { lesser: :binary(:add, product, :number(1)), greater: reversed }
  expect solve([above], [wide(), wide()], 1000) fails GaveUp {}
}

test "a wide variable is narrowed to what one of a selector's values allows" {
  (x, y) = (Expression.variable(0), Expression.variable(1))
  rules: List<Rule> = [
    selecting(2, 3),
    Rule { guards: [selects(2, 0)], lesser: :number(700_000_000), greater: x },
    Rule { guards: [selects(2, 1)], lesser: :number(5_000_000), greater: x },
    Rule { guards: [selects(2, 1)], lesser: x, greater: :number(6_000_000) },
    Rule { guards: [selects(2, 2)], lesser: :binary(:add, x, :number(1)), greater: y },
    Rule { guards: [selects(2, 2)], lesser: y, greater: x },
  ]

  wide = Span { low: 1, high: 1_000_000_000 }
  spans = [wide, wide, Span { low: 0, high: 2 }]
  expect nearest(rules, spans, 0, 1, 200) == 5_000_000
  expect nearest(rules, spans, 0, 6_000_001, 200) == 700_000_000
}
