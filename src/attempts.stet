// Uses up a sum whose term is in an alternative.
//
// What later rounds will add to it isn't known until their alternatives are taken. So if a test
// falls short, it's made again from the same seed, with what the first attempt showed.
part of generate

// An alternative that hasn't added to a total after this many times its usual wait never will.
const misses_per_chance = 32

// How long `many` goes on sharing a total evenly, before each round takes as much as it can.
type Pace {
  held_rounds: Int = 0,   // These took all of their share, and might have taken more.
  patience: Int? = none,  // This is how many may be held.
}

fn Pace.note(edit self, added: i128, share: i128, most: i128) {
  if added >= share and share < most { @held_rounds += 1 }
}

// Returns true if the next round may take all that the later ones can spare of a total, and not
// just an even share. That's always so in a kind that packs, and in `many` once its patience ends.
fn Generator.may_take_all(self, total: Size) -> Bool {
  @kind.packs or @paces[total].patience is some(most) and @paces[total].held_rounds >= most
}

// Returns a generator that has written the test. This one hasn't begun.
fn Generator.best_attempt(self, whole: Plan) -> Generator {
  var best = @attempt(whole, @paces)
  if best.had_room.has(false) { return @with_a_case_less(best, whole) }
  if @kind != :many { return best }

  // A share that was kept for the last rounds is lost if they can't use it, so ever more of the
  // rounds before them are let off. It starts with too few to notice, but enough to save attempts.
  for total in whole.chosen_totals {
    held = best.paces[total].held_rounds
    var paces = best.paces.map(pace => Pace { ..pace, held_rounds: 0 }), let_off = 0
    while let_off < held and not best.has_used_up(total) {
      let_off = min(max(4 * let_off, held.ceil_div(256)), held)
      paces[total].patience = held - let_off
      next = @attempt(copy whole, paces)
      if next.spent > best.spent { best = next }
    }
  }

  best
}

// The count of cases leaves room for each alternative's lengths, but not for them all together. One
// case less can't reach the sum's limit, so nothing holds its lengths back.
fn Generator.with_a_case_less(self, take usual: Generator, whole: Plan) -> Generator {
  for index, item in @layout.items {
    :block(block) = item else continue
    sets_length = whole.lengths.any(length => {
      not length.counts_summed_cases
        and length.amount.slots().any(slot => block.count.slots().has(slot))
    })

    if not block.is_cases or whole.blocks[index].chosen_totals.is_empty() or sets_length {
      continue
    }

    var plan = copy whole
    plan.rules.push(Rule {
      lesser: block.count,
      greater: :number(block.count.value(usual.values) - 1),
    })

    // The usual test is valid, so it stands if this one can't be made.
    fewer = {
      if solver.solve(plan.rules, @widest, quick_max_steps) is none { continue }
      @attempt(plan, @paces)
    } catch _ {
      continue
    }

    if fewer.had_room.count(had => had) > usual.had_room.count(had => had) { return fewer }
  }

  usual
}

// The fewest cases are worked out as if every round took the alternative that adds the most. If
// that's too few, it begins again with a rule that asks for more.
fn Generator.attempt(self, take whole: Plan, paces: [Pace]) -> Generator {
  var plan = whole
  loop {
    var generator = Generator { ..self, paces }
    plan.rules.push(generator.write_all(plan) else return generator)
  }
}

// Stops early, and returns a rule, if a block needs more cases.
fn Generator.write_all(edit self, whole: Plan) -> Rule? {
  var spans = copy @widest
  for index, item in @layout.items {
    @item(index, item, whole, edit spans)
    :block(block) = item else continue
    plan = whole.blocks[index]
    is_short =
      not plan.chosen_totals.is_empty() and not plan.totals.any(total => @has_used_up(total))
    if not (@kind.packs and block.is_cases and is_short) { continue }

    more = @rehearse(block, plan, spans, @spare_cases(block, whole, spans))
    if more > 0 { return @more_cases(block, more) }
  }

  none
}

fn Generator.more_cases(self, block: Block, more: i128) -> Rule {
  Rule { lesser: :number(block.count.value(@values) + more), greater: block.count }
}

// Returns how many more cases a block could have had, given the values before its count's.
fn Generator.spare_cases(self, block: Block, whole: Plan, chosen: [Span]) -> i128 {
  first = block.count.slots().min() else return 0
  spans = @reopened(chosen, first, chosen.size)
  solver.longest_run(block.count.span(spans).high - block.count.value(@values), more => {
    rules = whole.rules + [@more_cases(block, more)]
    (solver.solve(rules, spans, quick_max_steps) catch _ { none }) is not none
  })
}

// Goes on with up to `spare` cases, until a sum is used up. Returns how many more are needed to
// get as far as they do. If that's 0, the test is left as it was.
fn Generator.rehearse(edit self, block: Block, plan: Plan, outer: [Span], spare: i128) -> i128 {
  var spans = @reopened(outer, block.first_slot, block.end_slot)
  rarity = plan.charges.map(charge => charge.rarity).max() else 1

  // A block of just a choice deals its alternatives evenly, but in a new order for each count.
  dealt: Choice? = if block.items is [:choice(only)] and not @kind.takes_turns() {
    copy only
  } else {
    none
  }

  var cases: i128 = 0, useful: i128 = 0, size = @out.bytes.size, misses = 0
  while cases < spare and misses / misses_per_chance < rarity {
    for total in plan.totals {
      @ceilings[total] = @layout.totals[total].limit
      spans[budget_slot(@layout, total)] = span.point(@left(total))
    }

    if solver.solve(plan.rules, spans) is none { break }
    if dealt is some(choice) and cases % choice.alternatives.size == 0 {
      @turns[choice.index].begin_block(choice.alternatives.size)
    }

    (spent, chances) = (copy @spent, @chances)
    @items(block.items, plan, spans)
    cases += 1
    if plan.chosen_totals.any(total => @spent[total] > spent[total]) {
      (useful, size, misses) = (cases, @out.bytes.size, 0)
    } else {
      @out.rewind(size)
      misses += max(@chances - chances, 1)
    }

    if plan.totals.any(total => @has_used_up(total)) { break }
  }

  // The last deal may come in a better order.
  if dealt is some(choice) and useful > 0 {
    max(useful - choice.alternatives.size + 1, 1)
  } else {
    useful
  }
}

fn Generator.has_used_up(self, total: Size) -> Bool { @spent[total] == @layout.totals[total].limit }
