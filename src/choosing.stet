// How the generator takes a choice's alternatives.
part of generate

// Takes the first alternative that fits, in the kind's order. `plans` has one for each.
fn Generator.choice(edit self, choice: Choice, plans: [Plan], outer: [Span]) {
  order = if @kind.takes_turns() {
    @turns[choice.index].in_order(plans.size)
  } else {
    @turns[choice.index].at_random(plans.size, edit @choice_rng)
  }

  if plans.any(plan => not plan.totals.is_empty()) { @chances += 1 }
  for at in order {
    var spans = @alternative_spans(choice.alternatives[at], outer)
    for total in plans[at].totals {
      charging = plans.count(plan => plan.totals.has(total))
      slot = budget_slot(@layout, total)
      share = scaled(spans[slot].low, plans.size, charging, @left(total))
      spans[slot] = span.point(if @packs(total) { @left(total) } else { share })
    }

    if not @makes_fit(plans[at], edit spans) { continue }

    left = List.filled_by(@spent.size, total => @left(total))
    awaited = @awaited(choice, at, plans, outer, left, _ => @reserves)
    @leave_for(awaited, choice, at, plans[at], edit spans)
    return @take_alternative(choice, at, plans[at], spans)
  }

  panic("earlier values leave room for one alternative")
}

fn Generator.take_alternative(
  edit self,
  choice: Choice,
  at: Size,
  plan: Plan,
  take spans: List<Span>,
) {
  if @kind.packs and @turns[choice.index].is_new(at) {
    @note_room(choice.alternatives[at], plan, spans)
  }

  @turns[choice.index].record(at)
  if @layout.requires(choice, choice.alternatives[at]) { @has_required = true }
  @out.token(choice.alternatives[at].tag)
  @items(choice.alternatives[at].items, plan, spans)
}

// The outer spans may have been narrowed to the round's share, which an alternative can go over.
fn Generator.alternative_spans(self, alternative: Alternative, outer: [Span]) -> List<Span> {
  @reopened(outer, alternative.first_slot, alternative.end_slot)
}

fn Generator.left(self, total: Size) -> i128 { @ceilings[total] - @spent[total] }

// If only some of the ways to go on add to a total, each needs that much more than an even share.
fn scaled(share: i128, ways: Size, charging: Size, most: i128) -> i128 {
  min((share.checked_mul(ways) else return most) / charging, most)
}

// Raises the budgets as far as an alternative needs. Returns false if what's left isn't enough, or
// it doesn't fit the values so far.
fn Generator.makes_fit(self, plan: Plan, edit spans: List<Span>) -> Bool {
  if solver.solve(plan.rules, spans) is not none { return true }

  var most = copy spans
  for total in plan.totals { most[budget_slot(@layout, total)] = span.point(@left(total)) }
  if most == spans { return false }

  least = plan.cheapest(@layout, most, plan.totals) else return false
  for total in plan.totals {
    slot = budget_slot(@layout, total)
    spans[slot] = span.point(max(spans[slot].low, least[slot].low))
  }

  true
}

// Generates a block that holds only a choice, and has a round for each alternative, or rounds that
// may have to be split among them, or a round that's due.
fn Generator.queries(
  edit self,
  choice: Choice,
  plan: Plan,
  spans: [Span],
  count: Size,
  due: DueQuery? = none,
) {
  plans = plan.choices[0]
  goals =
    List.filled_by(@spent.size, total => @spent[total] + spans[budget_slot(@layout, total)].low)
  prices = plans.map(each => @price(each, spans, count, due))

  // The roster doesn't see what the due round needs beyond its price.
  extra = due?.extra(prices) else []
  var ceilings = copy @ceilings
  for total, amount in extra { ceilings[total] -= amount }
  var roster = Roster(prices, count, @left_under(ceilings, plan), edit @choice_rng, due?.at)
  var owed = due?.at
  if not plan.totals.is_empty() { @chances += count }
  while roster.rounds > 0 {
    left = @left_under(ceilings, plan)
    at = if @kind.takes_turns() {
      roster.in_turn(@turns[choice.index].next)
    } else {
      @drawn_or_awaited(roster.draw(edit @choice_rng), choice, plans, spans, roster, left)
    }

    is_first = not @turns[choice.index].has_taken(at)

    // If the required alternative is further in, it's left to take its turn while it has another
    // chance.
    is_put_off = owed == at
      and not @layout.requires(choice, choice.alternatives[at])
      and roster.has_room_for_two(at, left, extra)
    is_due = owed == at and not is_put_off
    var most = roster.book(at, left, edit @choice_rng, is_put_off) else continue
    if is_due {
      for total, amount in extra { most[total] += amount }
    }

    // Once an alternative has been as large as it can, it leaves room for the rest of the mix.
    keeps_mix = @kind.packs and not @kind.takes_turns() and not is_first
    spare = if keeps_mix { roster.spare(at, left) } else { none }
    var own = copy spans
    for total in plans[at].totals {
      share = if @packs(total) {
        spare?.get(total) else most[total]
      } else {
        roster.even_share(at, total, goals[total] - @spent[total])
      }

      own[budget_slot(@layout, total)] = span.point(min(share, most[total]))
      @ceilings[total] = @spent[total] + most[total]
    }

    before = plans[at].totals.map(total => (total, @spent[total]))
    if is_due and due is some(query) {
      @take_due(choice, query, own)
    } else {
      awaited = @awaited(choice, at, plans, spans, left, other => roster.least(other))
      @leave_for(awaited, choice, at, plans[at], edit own)
      @take_alternative(choice, at, plans[at], own)
    }

    if is_due or is_put_off and @has_required and extra.all(amount => amount >= 0) {
      for total, amount in extra { ceilings[total] += amount }
      roster.release(at)
      owed = none
    }

    for (total, spent) in before {
      could_add = min(most[total], roster.prices[at].most[total])
      @paces[total].note(@spent[total] - spent, own[budget_slot(@layout, total)].low, could_add)
    }
  }
}

// Returns an amount for each of the layout's totals, which is 0 unless the plan adds to it.
fn Generator.left_under(self, ceilings: [i128], plan: Plan) -> List<i128> {
  var left = List.filled(ceilings.size, i128(0))
  for total in plan.totals { left[total] = ceilings[total] - @spent[total] }
  left
}

// Returns none if an alternative doesn't fit even once. Where it can trade one total for another,
// its price is one that all the rounds could pay, or all but a due one, if there is one.
fn Generator.price(self, plan: Plan, outer: [Span], rounds: Size, due: DueQuery?) -> Price? {
  var whole = copy outer, even = copy outer
  for total in plan.totals {
    whole[budget_slot(@layout, total)] = span.point(@left(total))
    even[budget_slot(@layout, total)] = span.point(
      if due is some(query) {
        (@left(total) - query.kept[total]) / max(rounds - 1, 1)
      } else {
        @left(total) / rounds
      }
    )
  }

  cheapest =
    try (plan.cheapest(@layout, even, plan.totals) else plan.cheapest(@layout, whole, plan.totals))
  _ = solver.narrow(plan.rules, edit whole)
  var price = Price { least: @spent.map(_ => 0), most: @spent.map(_ => 0) }
  for total in plan.totals {
    price.least[total] = cheapest[budget_slot(@layout, total)].low
    price.most[total] = plan.most(total, whole, @left(total))
  }

  price
}
