import ./parse

test "each slot of a marked line with a sum is where the layout says" {
  found = parse.parse(
    `q in 1..4; q times { either { "a", k in 2..3 } or { "b" } at least once }; sum k <= 9`
  )
  widest = widest_spans(found, found.variables.map(variable => variable.span))
  ends = widest.map(each => (Int(each.low), Int(each.high)))
  expect ends[..7] == [(1, 4), (2, 3), (0, 1), (0, 1), (0, 2), (0, 9), (9, 9)]
  expect ends[7..] == ends[..6] + [(0, 9)]

  expect selector_slot(found, choices_in(found.items)[0]) == 2
  expect split_slots(found, 0) == SplitSlots { is_used: 3, filler: 4, rounds: 5 }
  expect (budget_slot(found, 0), last_round_budget_slot(found, 0)) == (6, 13)
  expect [1, 8, 15, 22, 29].map(slot => without_first_round(found, slot)) == [1, 8, 1, 8, 1]
  expect target_slot(found, widest_first_rounds(found, [1, 29], widest), 1) == 43
  expect goal_slot(found, 1) == 21
}
