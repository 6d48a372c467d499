// Keeps one alternative from using up a sum before another has had its lengths at their limits.
part of generate

// The alternatives that the file is yet to have, and how much more of each total they need than is
// kept for their rounds anyway. `first` is one that needs more.
type Awaited { first: Size, extra: List<i128> }

// Returns none unless taking an alternative could hold back a length in one that's still to come.
// `kept` gives what's kept for an alternative's round, or none if it will have no round.
fn Generator.awaited(
  self,
  choice: Choice,
  taking: Size,
  plans: [Plan],
  spans: [Span],
  left: [i128],
  kept: fn(Size) -> List<i128>?,
) -> Awaited? {
  if not @kind.packs or plans[taking].totals.is_empty() { return none }

  rivals = @turns[choice.index].awaited(plans.size, taking)
    .filter(at => plans[at].totals.any(total => plans[taking].totals.has(total)))
  if not rivals.any(at => has_open_length(choice.alternatives[at], plans[at])) { return none }

  var extra = @spent.map(_ => i128(0)), first: Size? = none
  for at in rivals {
    reserve = kept(at) else continue
    cost = @longest_cost(choice.alternatives[at], plans[at], spans, left) else continue
    for total, amount in cost {
      if amount <= reserve[total] { continue }
      extra[total] += amount - reserve[total]
      if has_open_length(choice.alternatives[at], plans[at]) { first = first else at }
    }
  }

  Awaited { first: try first, extra }
}

fn has_open_length(alternative: Alternative, plan: Plan) -> Bool {
  plan.lengths.any(length => length.is_open_at(alternative.first_slot))
}

// Lowers the budgets of the alternative that's about to be taken. It keeps enough to fit, and the
// first time, enough for its own lengths.
fn Generator.leave_for(
  edit self,
  awaited: Awaited?,
  choice: Choice,
  at: Size,
  plan: Plan,
  edit spans: List<Span>,
) {
  extra = awaited?.extra else return
  cheapest = plan.cheapest(@layout, spans, plan.totals) else panic("the alternative fits")
  is_new = @turns[choice.index].is_new(at)
  longest = if is_new {
    @longest_cost(choice.alternatives[at], plan, spans, @left_under(@ceilings, plan))
  } else {
    none
  }

  for total in plan.totals {
    slot = budget_slot(@layout, total)
    least = max(cheapest[slot].low, longest?.get(total) else 0)
    spans[slot] = span.point(lowered(spans[slot].low, extra[total], least))
    @ceilings[total] = @spent[total] + lowered(@left(total), extra[total], least)
  }
}

fn lowered(budget: i128, by: i128, least: i128) -> i128 { min(max(budget - by, least), budget) }

fn Generator.note_room(edit self, alternative: Alternative, plan: Plan, spans: [Span]) {
  if plan.totals.is_empty() or not has_open_length(alternative, plan) { return }

  limits = @layout.totals.map(total => total.limit)
  cost = @longest_cost(alternative, plan, spans, limits) else return
  @had_room.push(plan.totals.all(total => cost[total] <= spans[budget_slot(@layout, total)].low))
}

// Returns what an alternative needs of each total for its lengths to go as far as what's `left`
// allows, or none if it doesn't fit.
fn Generator.longest_cost(
  self,
  alternative: Alternative,
  plan: Plan,
  outer: [Span],
  left: [i128],
) -> List<i128>? {
  var spans = @alternative_spans(alternative, outer), cost = @spent.map(_ => i128(0))
  for total in plan.totals { spans[budget_slot(@layout, total)] = span.point(left[total]) }

  least = try room.cheapest_longest(@layout, plan, @widest, alternative.first_slot, spans)
  for total in plan.totals { cost[total] = least[budget_slot(@layout, total)].low }
  cost
}
