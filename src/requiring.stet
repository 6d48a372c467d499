// How the generator takes the required alternative, on a line whose usual test lacks it.
//
// The rounds of a block around it go as usual, but keep room for the last one to take it.
part of generate

// In a block that holds only a choice, the due round is one that takes the alternative `at`, which
// is the required one or has it inside. `kept` is what its plan needs of each total.
type DueQuery { at: Size, plan: read Plan, kept: List<i128> }

// `outer_plan` is for the items that the block is among, at `index`.
fn Generator.due_block(edit self, index: Size, block: Block, outer_plan: Plan, outer: [Span]) {
  count = block.count.value(@values)
  plan = outer_plan.blocks[index]
  last = outer_plan.due[index]
  kept = outer_plan.least_kept(@layout, index, outer)
  var spans = @begin_block(block, @reopened(outer, last_round_offset(@layout), outer.size))
  if block.items is [:choice(choice)] {
    due = DueQuery { at: due_alternative(@layout, choice), plan: last.due[0], kept }
    return @queries(choice, plan, spans, @out.room_for(count, 2), due)
  }

  budgets = @budgets_beside(kept, plan, spans, count)

  // If it needs less of some total than the other rounds, the last may be unable to be like them.
  is_dearer = count > 1 and budgets.all(budget => kept[budget.total] >= budget.reserve)
  needs_extra = budgets.any(budget => kept[budget.total] > budget.reserve)
  for rounds in reverse 1..=@out.room_for(count, 1) {
    // A round that takes the required alternative needn't keep room for it, so that's tried first.
    if is_dearer and (@has_required or needs_extra and rounds > 1) {
      for budget in budgets {
        spans[budget_slot(@layout, budget.total)] = span.point(@allot(budget, rounds))
      }

      @try_round(block.items, plan, spans)
      if @has_required { continue }
    }

    for budget in budgets {
      share = @allot_keeping(budget, rounds, kept[budget.total])
      spans[budget_slot(@layout, budget.total)] = span.point(share)
    }

    if rounds > 1 {
      @round(block.items, plan, spans)
    } else {
      // The last round has a plan of its own, so it shares no methods with the others.
      @methods.clear()
      @round(block.items, last, spans)
      @methods.clear()
    }
  }
}

// Generates a round, and takes it back if the required alternative is still missing.
fn Generator.try_round(edit self, items: [Item], plan: Plan, spans: [Span]) {
  (size, spent, turns, paces) = (@out.bytes.size, copy @spent, copy @turns, copy @paces)
  @round(items, plan, spans)
  if @has_required { return }

  @out.rewind(size)
  @spent = spent
  @turns = turns
  @paces = paces
}

// Returns a block's budgets, with reserves that its other rounds can afford beside what's `kept`.
fn Generator.budgets_beside(
  self,
  kept: [i128],
  plan: Plan,
  spans: [Span],
  count: i128,
) -> List<Budget> {
  if count == 1 {
    return plan.totals.map(total => Budget {
      total,
      ceiling: @spent[total] + spans[budget_slot(@layout, total)].low,
      reserve: 0,
      final_ceiling: @ceilings[total],
    })
  }

  var rest = copy spans
  for total in plan.totals {
    slot = budget_slot(@layout, total)
    rest[slot] = span.point(spans[slot].low - kept[total])
  }

  @budgets(plan, rest, count - 1)
    .map(budget => Budget { ..budget, ceiling: budget.ceiling + kept[budget.total] })
}

// Like `allot`, if the last round needs `kept`. The others leave it an even share, if that's more.
fn Generator.allot_keeping(edit self, budget: Budget, rounds: i128, kept: i128) -> i128 {
  if rounds == 1 { return @allot(Budget { ..budget, reserve: kept }, 1) }

  even = budget.share(@spent[budget.total], rounds, packs: false)
  others = Budget {
    ..budget,
    ceiling: budget.ceiling - max(kept, even),
    final_ceiling: budget.final_ceiling.map(ceiling => ceiling - kept),
  }

  @allot(others, rounds - 1)
}

// Returns how much more of each total the due round needs than its alternative's price.
fn DueQuery.surcharge(self, prices: [Price?]) -> List<i128> {
  // Under several sums, it can lack a price if it only fits with rounds that aren't all alike.
  price = prices[@at] else fail NoTestFits {}
  List.filled_by(@kept.size, total => @kept[total] - price.least[total])
}

// What a query has to do about the required alternative.
type Duty =
  | nothing
  | put_off  // It may take it, further in, but a later round is still kept in case it doesn't.
  | due

// If the required alternative is further in, it's left to take its turn while it has another
// chance.
inline fn QueryBlock.duty(self, layout: Layout, at: Size, left: [i128]) -> Duty {
  if @due?.at != at { return :nothing }

  is_further_in = not layout.requires(@choice, @choice.alternatives[at])
  if is_further_in and @roster.has_room_for_two(at, left, @surcharge) { :put_off } else { :due }
}

// Like `Roster.book`, but a due round may spend the surcharge too.
inline fn QueryBlock.book(
  edit self,
  at: Size,
  duty: Duty,
  left: [i128],
  edit rng: Rng,
) -> List<i128>? {
  var most = try @roster.book(at, left, edit rng, needs_another: duty == :put_off)
  if duty == :due {
    for total, amount in @surcharge { most[total] += amount }
  }

  most
}

// Returns true if no round has to be kept after this query. A surcharge below 0 lent the other
// rounds room, which they may be counting on, so then the due round still has to come.
fn QueryBlock.is_done_with_due(self, duty: Duty, has_required: Bool) -> Bool {
  match duty {
    :nothing => false
    :put_off => has_required and @surcharge.all(amount => amount >= 0)
    :due => true
  }
}

fn QueryBlock.release_due(edit self, at: Size) {
  for total, amount in @surcharge { @ceilings[total] += amount }
  @roster.release(at)
  @due = none
}

// The round's shares are raised to what it needs. It has its own plan, and so its own methods.
fn Generator.take_due(edit self, choice: Choice, due: DueQuery, shares: [Span]) {
  var spans = copy shares
  for total in due.plan.totals {
    slot = budget_slot(@layout, total)
    spans[slot] = span.point(max(spans[slot].low, due.kept[total]))
  }

  @methods.clear()
  @take_alternative(choice, due.at, due.plan, spans)
  @methods.clear()
}
