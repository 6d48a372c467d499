// Generates a block that holds only a choice, and has a round for each alternative, or rounds that
// may have to be split among them, or a round that's due. Each round is a query.
part of generate

// Such a block, while it's under way. Each list of amounts has one for each of the layout's totals.
type QueryBlock {
  choice: read Choice,
  plan: read Plan,
  spans: [Span],
  roster: Roster,
  goals: List<i128>,     // The totals come to these if the block uses up its budgets.
  ceilings: List<i128>,  // The roster can't take the totals above these.
  due: DueQuery?,        // This is none once no round has to be kept for it.

  // The roster only sees prices, so what the due round needs beyond its price is held back from
  // the ceilings.
  surcharge: List<i128>,
}

fn Generator.queries(
  edit self,
  choice: Choice,
  plan: Plan,
  spans: [Span],
  count: Size,
  due: DueQuery? = none,
) {
  goals =
    List.filled_by(@spent.size, total => @spent[total] + spans[budget_slot(@layout, total)].low)
  prices = plan.choices[0].map(each => @price(each, spans, count, due))
  surcharge = due?.surcharge(prices) else []
  var ceilings = copy @ceilings
  for total, amount in surcharge { ceilings[total] -= amount }
  roster = Roster(prices, count, @left_under(ceilings, plan), edit @choice_rng, due?.at)
  if not plan.totals.is_empty() { @chances += count }

  var block = QueryBlock { choice, plan, spans, roster, goals, ceilings, due, surcharge }
  while block.roster.rounds > 0 { @query(edit block) }
}

// Generates the next round, unless the alternative that it picks has to be passed over. It and its
// steps are inline, since they run for each line of a file.
inline fn Generator.query(edit self, edit block: QueryBlock) {
  from constants  // The generator keeps nothing that the block has borrowed.

  left = @left_under(block.ceilings, block.plan)
  at = @pick(block, left)
  duty = block.duty(@layout, at, left)
  most = block.book(at, duty, left, edit @choice_rng) else return
  var shares = @query_shares(block, at, left, most)

  plans = block.plan.choices[0]
  if duty != :due {
    awaited =
      @awaited(block.choice, at, plans, block.spans, left, other => block.roster.least(other))
    @leave_for(awaited, block.choice, at, plans[at], edit shares)
  }

  before =
    plans[at].totals.map(total => (total, @spent[total], shares[budget_slot(@layout, total)].low))
  if duty == :due and block.due is some(due) {
    @take_due(block.choice, due, shares)
  } else {
    @take_alternative(block.choice, at, plans[at], shares)
  }

  for (total, spent, share) in before {
    could_add = min(most[total], block.roster.prices[at].most[total])
    @paces[total].note(@spent[total] - spent, share, could_add)
  }

  if block.is_done_with_due(duty, @has_required) { block.release_due(at) }
}

// Returns the alternative to try next. Where the order is random, an awaited one comes early sooner
// than be held back.
inline fn Generator.pick(edit self, block: QueryBlock, left: [i128]) -> Size {
  (choice, plans, roster) = (block.choice, block.plan.choices[0], block.roster)
  if @kind.takes_turns() { return roster.in_turn(@turns[choice.index].next) }

  drawn = roster.draw(edit @choice_rng)
  awaited =
    @awaited(choice, drawn, plans, block.spans, left, at => roster.least(at)) else return drawn
  is_awaited_too =
    @turns[choice.index].is_new(drawn) and has_open_length(choice.alternatives[drawn], plans[drawn])
  if is_awaited_too or roster.can_spare(drawn, left, awaited.extra) { drawn } else { awaited.first }
}

// Returns the spans for the round that was just booked, with its share of each total as its budget.
// The choices inside it may go over that, but can't add more than `most`.
inline fn Generator.query_shares(
  edit self,
  block: QueryBlock,
  at: Size,
  left: [i128],
  most: [i128],
) -> List<Span> {
  // Once an alternative has been as large as it can, it leaves room for the rest of the mix.
  keeps_mix = @kind.packs and not @kind.takes_turns() and @turns[block.choice.index].has_taken(at)
  spare = if keeps_mix { block.roster.spare(at, left) } else { none }
  var shares = copy block.spans
  for total in block.plan.choices[0][at].totals {
    share = if @may_take_all(total) {
      spare?.get(total) else most[total]
    } else {
      block.roster.even_share(at, total, block.goals[total] - @spent[total])
    }

    shares[budget_slot(@layout, total)] = span.point(min(share, most[total]))
    @ceilings[total] = @spent[total] + most[total]
  }

  shares
}

// Returns none if an alternative doesn't fit even once. Where it can trade one total for another,
// its price is one that all the rounds could pay, or all but a due one, if there is one.
fn Generator.price(self, plan: Plan, outer: [Span], rounds: Size, due: DueQuery?) -> Price? {
  var whole = copy outer, even = copy outer
  for total in plan.totals {
    whole[budget_slot(@layout, total)] = span.point(@left(total))
    even[budget_slot(@layout, total)] = span.point(
      if due is some(query) {
        (@left(total) - query.kept[total]) / max(rounds - 1, 1)
      } else {
        @left(total) / rounds
      }
    )
  }

  cheapest =
    try (plan.cheapest(@layout, even, plan.totals) else plan.cheapest(@layout, whole, plan.totals))
  _ = solver.narrow(plan.rules, edit whole)
  var price = Price { least: @spent.map(_ => 0), most: @spent.map(_ => 0) }
  for total in plan.totals {
    price.least[total] = cheapest[budget_slot(@layout, total)].low
    price.most[total] = plan.most(total, whole, @left(total))
  }

  price
}
