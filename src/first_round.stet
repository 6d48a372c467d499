// The rules for the lengths in a summed block, in the kinds that pack a sum.
//
// There the first round gets all that the others can do without, so its lengths go further than
// they could if the rounds were alike. It has its own copy of the block's slots and budgets, and
// the slots themselves stand for the other rounds.
//
// These rules can be kept whenever the plan's own can, by a first round that's like the others.
part of plan

// Each level adds copies of all those inside it, so 90 would take minutes. A block with this many
// levels inside it is planned as if its rounds were alike.
const max_levels = 8

// Rounds that may be split among totals aren't alike, so the block's slots can't stand for them.
fn has_own_first_round(block: Block, round: Plan) -> Bool {
  is_summed = not round.charges.is_empty() and not round.can_split
  is_summed and not round.lengths.is_empty() and levels(block.items) < max_levels
}

fn levels(items: [Item]) -> Int {
  each_item = items.map(item => match item {
    :block(block) => 1 + levels(block.items)
    :choice(choice) => choice.alternatives.map(each => levels(each.items)).max() else 0
    :row(_) | :graph(_) => 0
  })

  each_item.max() else 0
}

// `round` is the plan of one of the block's rounds.
fn Plan.add_first_round(edit self, layout: Layout, block: Block, round: Plan) {
  offset = first_round_offset(layout)
  for rule in round.rules + round.first_round_rules {
    @first_round_rules.push(rule.shifted(block.first_slot, offset).under(block.count))
  }

  @add_later_rounds(layout, block.count, round, [offset])
  for length in round.lengths {
    @lengths.push(length.shifted(block.first_slot, offset).in_block(block.count))
  }
}

// The rounds after the first have to manage with what the copies at some offsets leave of a budget.
fn Plan.add_later_rounds(
  edit self,
  layout: Layout,
  count: Expression,
  round: Plan,
  offsets: [Size],
) {
  later = Expression.binary(:subtract, count, :number(1))
  var others = Plan { charges: round.charges.map(charge => charge.in_block(later)) }
  others.add_budgets(layout, offsets)
  @first_round_rules.extend(others.rules)
}
