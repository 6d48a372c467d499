// Finds the values of a variable that let the lengths and counts after it go to their extremes.
//
// A variable's own extreme can be the wrong one, as the greatest l is for an array of r-l+1
// numbers. So each length gets a target, in a slot of its own. The targets are pushed as far as
// they go, one at a time, in the order that their lengths' values are read.
//
// A length in an alternative counts whichever is selected, since the rounds mix them.
import ./expression { Expression }
import ./kind { Kind }
import ./layout { Layout }
import ./linear
import ./plan { Length, Plan, presence, with_least_budgets }
import ./slots { budget_slot, target_slot, widest_first_rounds, without_first_round }
import ./solver { Rule, quick_max_steps }
import ./span { Span }

// Which way the lengths are pushed.
type Extreme = shortest | longest

pub type Room {
  slot: Size,
  wanted: Extreme,
  // The variable wants its own extreme, and won't leave it to make an alternative fit.
  is_firm: Bool,
  rules: List<Rule>,
  first_rounds: List<Span>,  // These are the widest spans of the first rounds' copies.
  lengths: List<Length>,
  targets: List<Size>,  // There is a slot for each length.
  reachable: Size,      // The search has never given up on this many of the first lengths.

  // The rounds of a block often begin alike, so the latest spans are kept, with what they gave.
  latest: (List<Span>, List<Span>)? = none,
}

// Returns none if the kind's usual value for the variable can't hold back any length.
pub fn Room.of(
  layout: Layout,
  plan: Plan,
  widest: [Span],
  slot: Size,
  kind: Kind,
  is_firm: Bool,
) -> Room? {
  if kind.sizes is not :lowest | :highest { return none }

  lengths = open_in_order(layout, plan.lengths, slot, kind)
  first = try lengths.first()

  // If the first length to be pushed is the variable itself, give or take earlier values, it sends
  // the variable to the extreme that it would take anyway, and the later lengths have no say.
  if is_firm and first.counts.is_empty() and first.amount.last_sign(slot) == 1 { return none }

  is_tied = lengths.any(length => length.slots().has(slot)) or plan.rules.any(rule => {
    rule.slots().has(slot) and rule.slots().any(other => slot < other < layout.variables.size)
  })

  if not is_tied { return none }

  wanted: Extreme = if kind.sizes == :highest { :longest } else { :shortest }
  Room(layout, plan, widest, slot, lengths, wanted, is_firm)
}

// Returns a room for all that a large test can gain by raising a variable: the lengths, then each
// factor of a sum's term, and then the width of each range in a later block that leads to one of
// those. Returns none if the variable is plainly one of them itself.
pub fn Room.of_gains(layout: Layout, plan: Plan, widest: [Span], slot: Size, kind: Kind) -> Room? {
  var gains = open_in_order(layout, plan.lengths, slot, kind), hints = List<Rule>()
  for charge in plan.charges_ahead(slot) {
    parts = charge.term.amount.factors()
    measured = parts.map(amount => Length { amount, counts: charge.counts, needs: charge.needs })
    gains.append(open_in_order(layout, measured, slot, kind))

    // This follows from the other rules, but saves the solver from trying every value to see it.
    if parts.size > 1 and parts.all(part => (linear.floor(part, layout.variables) else 0) >= 1) {
      budget = Expression.variable(budget_slot(layout, charge.total))
      hints.append(parts.map(part => Rule {
        guards: charge.guards(),
        lesser: part,
        greater: budget,
      }))
    }
  }

  gains.append(
    open_in_order(layout, plan.widths.filter(width => not width.counts.is_empty()), slot, kind)
  )
  if gains.any(gain => gain.amount.last_sign(slot) == 1) { return none }
  Room(layout, plan, widest, slot, gains, :longest, hints: hints)
}

// Returns the spans of an alternative's plan, with each budget as low as it can go without holding
// back a length. Returns none if it doesn't fit.
pub fn cheapest_longest(
  layout: Layout,
  plan: Plan,
  widest: [Span],
  first_slot: Size,
  spans: [Span],
) -> List<Span>? {
  lengths = open_in_order(layout, plan.lengths, first_slot, :max)
  if solver.solve(plan.rules, spans) is none { return none }

  var room = Room(layout, plan, widest, first_slot, lengths, :longest)
  held = room.with_targets(spans + room.first_rounds)
  with_least_budgets(
    room.rules,
    held,
    plan.totals,
    total => budget_slot(layout, total),
    (total, lowered) => lowered[budget_slot(layout, total)].high,
  )
}

// `hints` are rules that follow from the plan's, and only make the search quicker.
fn Room.new(
  layout: Layout,
  plan: Plan,
  widest: [Span],
  slot: Size,
  lengths: [Length],
  wanted: Extreme,
  is_firm: Bool = false,
  hints: [Rule] = [],
) -> Room {
  var rules = plan.rules + plan.first_round_rules + hints
  needs = lengths.flat_map(length => length.needs)
  first_rounds = widest_first_rounds(layout, (rules + needs).flat_map(rule => rule.slots()), widest)
  targets = List.filled_by(lengths.size, index => target_slot(layout, first_rounds, index))
  for index, length in lengths {
    rules.append(target_rules(:variable(targets[index]), length, wanted))
  }

  Room { slot, wanted, is_firm, rules, first_rounds, reachable: lengths.size, lengths, targets }
}

fn open_in_order(layout: Layout, lengths: [Length], slot: Size, kind: Kind) -> List<Length> {
  lengths
    .filter(length => length.is_open_at(slot) and not (kind.packs and length.counts_summed_cases))
    .sorted_by(
      length => length.amount.slots().map(each => without_first_round(layout, each)).max() else 0
    )
}

// A length in a block that's repeated 0 times counts as 0.
fn target_rules(target: Expression, length: Length, wanted: Extreme) -> List<Rule> {
  if wanted == :shortest {
    is_set = Expression.binary(:subtract, :number(expression.largest), target)
    return [Rule { guards: length.counts, lesser: length.amount, greater: target }]
      + length.needs.map(rule => rule.under(is_set))
  }

  length.counts.map(count => Rule { guards: [target], lesser: :number(1), greater: count })
    + [Rule { guards: [target], lesser: target, greater: length.amount }]
    + length.needs.map(rule => rule.under(target))
}

// Returns the spans, with the variable's cut down to the least and the greatest value that suit,
// and then the first rounds' copies and the targets. Once the search has given up on every length,
// any value suits.
pub fn Room.hold(edit self, spans: [Span]) -> List<Span> { @hold_to(spans, spans[@slot]) }

// Like `hold`, but a value suits if it does as well as `rival`. Returns none once the search has
// given up on any length.
pub fn Room.hold_as_well_as(edit self, spans: [Span], rival: i128) -> List<Span>? {
  held = @hold_to(spans, span.point(rival))
  if @reachable == @lengths.size { held } else { none }
}

// The targets are the best that any of the `rivals` leaves.
fn Room.hold_to(edit self, spans: [Span], rivals: Span) -> List<Span> {
  if @reachable == 0 { return spans }
  if @latest is some((before, held)) and before == spans { return held }

  var held = spans + @first_rounds
  held[@slot] = rivals
  held = @with_targets(held)
  held[@slot] = spans[@slot]
  Span { low, high } = spans[@slot]
  {
    held[@slot] = Span { low: @closest(held, low), high: @closest(held, high) }
  } catch _ {
    @reachable = 0
  }

  @latest = (spans, held)
  held
}

// Returns the nearest value that suits, given what `hold` returned. They needn't all be together,
// as they aren't for a product.
pub fn Room.nearest(self, held: [Span], value: i128) -> i128 {
  if @reachable == 0 or value == held[@slot].low or value == held[@slot].high { return value }
  @closest(held, value) catch _ { held[@slot].low }
}

fn Room.closest(self, held: [Span], value: i128) -> i128 {
  solver.nearest(@rules, held, @slot, value, quick_max_steps)
    else panic("the targets have been reached")
}

// Each target starts where it asks for nothing, and stays there if it can't do better.
fn Room.with_targets(edit self, spans: [Span]) -> List<Span> {
  is_rising = @wanted == :longest
  longest = @lengths.map(length => max(length.amount.span(spans).high, 0))
  var held = spans + longest.map(_ => span.point(if is_rising { 0 } else { expression.largest }))
  for index in 0..@reachable {
    target = @targets[index]
    var open = copy held
    open[target] = Span { low: i128(Int(is_rising)), high: longest[index] }
    if open[target].is_empty() { continue }

    extreme = if is_rising { longest[index] } else { 0 }
    found = {
      if @is_passed_over(@lengths[index], held) { continue }
      solver.nearest(@rules, open, target, extreme, quick_max_steps)
    } catch _ {
      @reachable = index
      break
    }

    if found is some(amount) { held[target] = span.point(amount) }
  }

  held
}

// Returns true if a length's alternative doesn't fit the value that a firm variable would take.
fn Room.is_passed_over(self, length: Length, held: [Span]) -> Bool {
  if not @is_firm or length.needs.is_empty() { return false }

  var taken = copy held
  taken[@slot] =
    span.point(@closest(held, if @wanted == :longest { held[@slot].high } else { held[@slot].low }))
  solver.solve(@rules + presence(length.counts, length.needs), taken, quick_max_steps) is none
}
