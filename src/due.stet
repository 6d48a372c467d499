// The rules for items in which the required alternative is due, because there's no later chance.
//
// That's so of the whole file, and then of the last round of each block around the alternative. The
// last round needn't be like the others, so it has its own copy of the block's slots and budgets.
part of plan

// Returns the position of the alternative that's the required one, or has it inside.
pub fn due_alternative(layout: Layout, choice: Choice) -> Size {
  choice.alternatives.find_where(each => {
    layout.requires(choice, each) or layout.required_depth(each.items) is not none
  }) else panic("the choice leads to the required alternative")
}

// Nothing is left to choose, so the alternative's items are planned as if they stood in its place.
fn Plan.add_due_choice(edit self, layout: Layout, index: Size, choice: Choice, packs: Bool) {
  items = choice.alternatives[due_alternative(layout, choice)].items
  var inner = limits_of(layout, items, packs, is_due: true)
  @rules.extend(inner.rules)
  @first_round_rules.extend(inner.first_round_rules)
  @charges.extend(inner.charges)
  @lengths.extend(inner.lengths)
  @widths.extend(inner.widths)
  inner.add_budgets(layout)
  @due[index] = inner
}

fn Plan.add_due_block(edit self, layout: Layout, index: Size, block: Block, packs: Bool) {
  @add_at_least(block.count, 1)
  last = Plan(layout, block.items, packs)
  offset = last_round_offset(layout)
  @rules.append(last.rules.map(rule => rule.shifted(block.first_slot, offset)))

  // The other rounds are like a block of their own, with what the last one leaves of each budget.
  count = Expression.binary(:subtract, block.count, :number(1))
  var others = limits_of(layout, [:block(Block { ..block, count })], packs)
  others.add_budgets(layout, kept_offsets: [offset])

  // Earlier values leave room to use up a sum as if every round were free, even if there's just
  // one.
  free = limits_of(layout, block.items, packs: false)
  @rules.extend(free.rules + others.rules)
  for charge in free.charges {
    @charges.push(Charge { ..charge.in_block(block.count), is_due: true })
  }

  for width in free.widths { @widths.push(width.in_block(block.count)) }
  if not others.first_round_rules.is_empty() {
    @first_round_rules.extend(others.first_round_rules)
    @add_later_rounds(layout, count, others.blocks[0], [first_round_offset(layout), offset])
  }

  @first_round_rules.append(
    last.first_round_rules.map(rule => rule.shifted(block.first_slot, offset))
  )
  @lengths.extend(others.lengths)
  @lengths.append(last.lengths.map(length => length.shifted(block.first_slot, offset)))

  // What any round can add to a total now depends on which of them takes the alternative.
  @blocks[index] = Plan { ..others.blocks[0], chosen_totals: others.totals }
  @due[index] = last
}

fn Length.shifted(self, first: Size, offset: Size) -> Length {
  Length {
    ..self,
    amount: @amount.shifted(first, offset),
    counts: @counts.map(count => count.shifted(first, offset)),
    needs: @needs.map(rule => rule.shifted(first, offset)),
  }
}

// Returns an amount for each of the layout's totals: as little as a block can keep for its last
// round. The plan is of the items that the block is among, at `index`.
pub fn Plan.least_kept(self, layout: Layout, index: Size, spans: [Span]) -> List<i128> {
  totals = @blocks[index].totals
  least = with_least_budgets(
    @rules,
    spans,
    totals,
    total => last_round_budget_slot(layout, total),
    (total, lowered) => (try solver.solve(@rules, lowered))[last_round_budget_slot(layout, total)],
  ) else panic("earlier values leave room for the last round")

  var kept = List.filled(layout.totals.size, i128(0))
  for total in totals {
    kept[total] = least[last_round_budget_slot(layout, total)].low
  }

  kept
}
