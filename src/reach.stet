// Chooses a value so that the values after it can still use up each sum.
//
// The plan's rules only keep a sum from going over its budget. Beside them, each later variable
// gets an unbudgeted copy, and each charge gets a goal, which those copies have to reach.
import ./expression { Expression }
import ./layout { Layout }
import ./plan { Charge, Plan, greatest_product, presence }
import ./slots { budget_slot, first_budget_slot, goal_slot, unbudgeted_offset }
import ./solver { Rule }
import ./span { Span }

// Many of these searches can run for each line of a file, so they give up even sooner than others.
const max_steps = 200

// How often a goal may turn out to be too high before the later ones are lowered to match.
const max_misses = 32

pub type Reach {
  slot: Size,
  rules: List<Rule>,
  goals: List<Goal>,
  is_tangled: Bool = false,  // The search for the nearest value has given up before.
}

type Goal {
  budget_slot: Size,
  slot: Size,
  factors: List<Expression>,  // The unbudgeted counts and term, whose product is the sum.
  cap: i128 = expression.largest,
  misses: Int = 0,
  has_given_up: Bool = false,  // A search for it has run out of steps.
  presence: List<Rule>?,  // If its term is in an alternative, these say that the alternative fits.
  is_passed_over: Bool = false,
}

// Returns none if the variable can't affect any of the charges. The earlier of those come first.
pub fn Reach.of(layout: Layout, plan: Plan, slot: Size, charges: [Charge]) -> Reach? {
  offset = unbudgeted_offset(layout)
  var added = unbudgeted_rules(layout, plan.rules, slot), goals = List<Goal>(), needs = List<Rule>()
  for index, charge in charges {
    goal = goal_slot(layout, index)
    counts = charge.counts.map(count => count.shifted(slot + 1, offset))
    term = charge.term.amount.shifted(slot + 1, offset)
    added.append(goal_rules(:variable(goal), counts, term))
    for rule in unbudgeted_rules(layout, charge.needs, slot) {
      added.push(rule.under(:variable(goal)))
    }

    for rule in charge.needs { needs.push(rule.under(:variable(goal))) }
    goals.push(Goal {
      budget_slot: budget_slot(layout, charge.total),
      slot: goal,
      factors: counts + [term],
      presence: if charge.needs.is_empty() {
        none
      } else {
        plan.rules + presence(charge.counts, charge.needs)
      },
    })
  }

  if goals.is_empty() or not added.any(rule => rule.slots().has(slot)) { return none }
  Reach { slot, rules: plan.rules + added + needs, goals }
}

// Returns the rules on the variables after `slot`, but for their copies, and without the budgets.
fn unbudgeted_rules(layout: Layout, rules: [Rule], slot: Size) -> List<Rule> {
  offset = unbudgeted_offset(layout)
  rules
    .filter(rule => rule.slots().max() is some(last) and slot < last < first_budget_slot(layout))
    .map(rule => rule.shifted(slot + 1, offset))
}

// The goal is divided by the counts, rounding up, since multiplying by them could overflow.
fn goal_rules(goal: Expression, counts: [Expression], term: Expression) -> List<Rule> {
  var short = Expression.binary(:subtract, goal, :number(1))
  for count in counts {
    short = :binary(:divide, short, :binary(:greatest, count, :number(1)))
  }

  counts.map(count => Rule { guards: [goal], lesser: :number(1), greater: count })
    + [Rule { guards: [goal], lesser: :binary(:add, short, :number(1)), greater: term }]
}

// Gives up on the alternatives that don't fit a value, until the next call.
pub fn Reach.pass_over_unfit(edit self, value: i128, spans: [Span]) {
  for edit goal in @goals {
    rules = goal.presence else continue
    var taken = copy spans
    taken[@slot] = span.point(value)
    goal.is_passed_over = (solver.solve(rules, taken, max_steps) catch _ { none }) is none
  }
}

// Returns the spans of the plan's slots, the unbudgeted copy and the goals.
fn Reach.opened(self, spans: [Span], widest: [Span]) -> List<Span> {
  var open = spans + widest
  open.grow_to(@goals[@goals.size - 1].slot + 1, span.point(0))
  open
}

// Returns true if a value plainly lets every sum go as high as any other would. Most values do, and
// this is quicker than `choose`.
pub fn Reach.suits(self, value: i128, spans: [Span], widest: [Span]) -> Bool {
  var open = @opened(spans, widest)
  for goal in @goals { open[goal.slot] = span.point(goal.ceiling(open)) }
  open[@slot] = span.point(value)
  (solver.solve(@rules, open, max_steps) catch _ { none }) is not none
}

// Of the values that let the sums come closest to their budgets, returns the nearest to a target,
// which is given their span. Returns none if no sum can rise above 0.
pub fn Reach.choose(edit self, spans: [Span], widest: [Span], target: fn(Span) -> i128) -> i128? {
  var open = @opened(spans, widest)
  for goal in @goals { open[goal.slot] = span.point(0) }

  var fallback: i128? = none
  for edit goal in @goals {
    fallback = goal.raise(@rules, @slot, edit open) else fallback
  }

  known = try fallback
  if @is_tangled or not solver.narrow(@rules, edit open) { return known }
  solver.nearest(@rules, open, @slot, target(open[@slot]), max_steps) catch _ {
    @is_tangled = true
    known
  }
}

// Sets the goal in `spans` as high as it can be found to go, up to its budget. If that's above 0,
// returns a value of the variable in `slot` that reaches it.
fn Goal.raise(edit self, rules: [Rule], slot: Size, edit spans: List<Span>) -> i128? {
  if not solver.narrow(rules, edit spans) { return none }

  ceiling = @ceiling(spans)
  if ceiling == 0 { return none }
  spans[@slot] = span.point(ceiling)
  if @attempt(rules, slot, spans) is some(value) { return value }

  var found: i128? = none
  reached = solver.longest_run(ceiling - 1, goal => {
    spans[@slot] = span.point(goal)
    value = @attempt(rules, slot, spans) else return false
    found = value
    true
  })

  spans[@slot] = span.point(reached)
  @misses += 1

  // Once a search has given up, a miss is too slow to repeat for even a few more rounds.
  if @has_given_up or @misses >= max_misses { @cap = reached }
  found
}

// Returns an amount that the goal can't go above.
fn Goal.ceiling(self, spans: [Span]) -> i128 {
  if @is_passed_over { return 0 }
  greatest_product(@factors, spans, min(spans[@budget_slot].low, @cap))
}

// A search can get stuck ruling out one end of the variable's span, so each end gets a try.
fn Goal.attempt(edit self, rules: [Rule], slot: Size, spans: [Span]) -> i128? {
  for start in [spans[slot].high, spans[slot].low] {
    return solver.nearest(rules, spans, slot, start, max_steps) catch _ {
      @has_given_up = true
      continue
    }
  }

  none
}
