// The rules for a block of queries whose alternatives add to different totals.
//
// No one alternative may be able to fill all the rounds, though each total can pay for some. So the
// rounds are either alike, as in any block, or split among the totals, each with one alternative.
part of plan

// `round` is the plan of one of the block's rounds.
fn can_split(block: Block, round: Plan) -> Bool {
  block.items is [:choice(_)] and split_groups(round.choices[0]).size > 1
}

// Returns the positions of the alternatives that add to just one total, by that total.
fn split_groups(alternatives: [Plan]) -> Map<Size, List<Size>> {
  var groups = Map<Size, List<Size>>()
  for at, alternative in alternatives {
    if alternative.totals is [total] { groups.get_or_insert(total, []).push(at) }
  }

  groups
}

fn Charge.selected_by(self, guards: [Expression]) -> Charge {
  Charge { ..self, selections: guards + @selections }
}

// `round` is the plan of one round, which has just a choice.
fn Plan.add_split_rounds(edit self, layout: Layout, count: Expression, round: Plan) {
  groups = split_groups(round.choices[0])
  is_used = split_slots(layout, groups.keys()[0]).is_used
  (alike, split) = (solver.selects(is_used, 0), solver.selects(is_used, 1))
  @rules.push(solver.selecting(is_used, 2).under(count))
  for rule in round.rules { @rules.push(rule.under(alike).under(count)) }
  for charge in round.charges {
    @charges.push(charge.selected_by([copy alike]).in_block(count))
  }

  var filled = Expression.number(0), is_next = Expression.number(1)
  for total, members in groups {
    SplitSlots { filler, rounds, .. } = split_slots(layout, total)
    var rules: List<Rule> = [
      solver.selecting(filler, members.size + 1).under(is_next),
      Rule { guards: [:variable(filler)], lesser: :number(1), greater: :variable(rounds) },
      Rule { guards: [solver.selects(filler, 0)], lesser: :variable(rounds), greater: :number(0) },
    ]

    for position, at in members {
      selection = solver.selects(filler, position + 1)
      rules.append(round.choices[0][at].rules.map(rule => rule.under(selection)))
      for charge in round.choices[0][at].charges {
        selected =
          charge.selected_by([copy count, copy split, copy selection]).in_block(:variable(rounds))
        @charges.push(Charge { ..selected, is_split: true })
      }
    }

    for rule in rules { @rules.push(rule.under(split).under(count)) }
    filled = :binary(:add, filled, :variable(rounds))

    // This is always 1, but the solver can only tell once this filler is settled. So it tries the
    // next one's values within each of this one's, and sees how many rounds they fill together.
    is_next = :binary(:add, :binary(:subtract, :variable(filler), :variable(filler)), :number(1))
  }

  @rules.push(Rule { guards: [count, split], lesser: count, greater: filled })
}
