// How the generator takes a choice's alternatives.
//
// There are four ways in which one can have a claim on the rounds that are left:
//
//   required       It's the one that's marked `at least once`, so some round of the file has to
//                  take it. This comes from the line, and is the only one that `check` enforces.
//   due            It's the required one, or has that inside, and a round has to take it because
//                  there's no later chance. That round is called due too (requiring.stet).
//   needs a round  It fits, and this block of queries hasn't had it yet. So the block keeps a round
//                  for it, at its least price (roster.stet).
//   awaited        The file hasn't had it yet, and its lengths need more of a sum than its least
//                  price. So in a kind that packs, the others leave it that much (awaiting.stet).
part of generate

// Takes the first alternative that fits, in the kind's order. `plans` has one for each.
fn Generator.choice(edit self, choice: Choice, plans: [Plan], outer: [Span]) {
  order = if @kind.takes_turns() {
    @turns[choice.index].in_order(plans.size)
  } else {
    @turns[choice.index].at_random(plans.size, edit @choice_rng)
  }

  if plans.any(plan => not plan.totals.is_empty()) { @chances += 1 }
  for at in order {
    var spans = @alternative_spans(choice.alternatives[at], outer)
    for total in plans[at].totals {
      charging = plans.count(plan => plan.totals.has(total))
      slot = budget_slot(@layout, total)
      share = scaled(spans[slot].low, plans.size, charging, @left(total))
      spans[slot] = span.point(if @may_take_all(total) { @left(total) } else { share })
    }

    if not @makes_fit(plans[at], edit spans) { continue }

    left = List.filled_by(@spent.size, total => @left(total))
    awaited = @awaited(choice, at, plans, outer, left, _ => @reserves)
    @leave_for(awaited, choice, at, plans[at], edit spans)
    return @take_alternative(choice, at, plans[at], spans)
  }

  panic("earlier values leave room for one alternative")
}

fn Generator.take_alternative(
  edit self,
  choice: Choice,
  at: Size,
  plan: Plan,
  take spans: List<Span>,
) {
  if @kind.packs and @turns[choice.index].is_new(at) {
    @note_room(choice.alternatives[at], plan, spans)
  }

  @turns[choice.index].record(at)
  if @layout.requires(choice, choice.alternatives[at]) { @has_required = true }
  @out.token(choice.alternatives[at].tag)
  @items(choice.alternatives[at].items, plan, spans)
}

// The outer spans may have been narrowed to the round's share, which an alternative can go over.
fn Generator.alternative_spans(self, alternative: Alternative, outer: [Span]) -> List<Span> {
  @reopened(outer, alternative.first_slot, alternative.end_slot)
}

fn Generator.left(self, total: Size) -> i128 { @ceilings[total] - @spent[total] }

// Returns an amount for each of the layout's totals, which is 0 unless the plan adds to it.
fn Generator.left_under(self, ceilings: [i128], plan: Plan) -> List<i128> {
  var left = List.filled(ceilings.size, i128(0))
  for total in plan.totals { left[total] = ceilings[total] - @spent[total] }
  left
}

// If only some of the ways to go on add to a total, each needs that much more than an even share.
fn scaled(share: i128, ways: Size, charging: Size, most: i128) -> i128 {
  min((share.checked_mul(ways) else return most) / charging, most)
}

// Raises the budgets as far as an alternative needs. Returns false if what's left isn't enough, or
// it doesn't fit the values so far.
fn Generator.makes_fit(self, plan: Plan, edit spans: List<Span>) -> Bool {
  if solver.solve(plan.rules, spans) is not none { return true }

  var most = copy spans
  for total in plan.totals { most[budget_slot(@layout, total)] = span.point(@left(total)) }
  if most == spans { return false }

  least = plan.cheapest(@layout, most, plan.totals) else return false
  for total in plan.totals {
    slot = budget_slot(@layout, total)
    spans[slot] = span.point(max(spans[slot].low, least[slot].low))
  }

  true
}
