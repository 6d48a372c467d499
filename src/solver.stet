// Finds values that satisfy a set of inequalities, without trying them one by one.
//
// The state is a span for each variable. Each rule narrows the spans to what it might allow, and
// when that isn't enough to decide, one span is split and each part is tried in turn.
import ./elimination
import ./expression { Expression }
import ./span { Span }

// Says that lesser <= greater, provided that every guard is at least 1. The guards are the counts
// of the blocks and lists around a value, since nothing is asked of one that's never read.
pub data Rule {
  guards: List<Expression> = [],
  lesser: Expression,
  greater: Expression,
  is_selecting: Bool = false,  // `lesser` is a selector, whose few values each guard other rules.
}

// Tells the search about a selector, whose values count from 0.
pub fn selecting(selector: Size, count: Size) -> Rule {
  Rule { lesser: :variable(selector), greater: :number(count - 1), is_selecting: true }
}

// Returns a guard that's 1 if a selector has a certain value, and less if it has another.
pub fn selects(selector: Size, value: Size) -> Expression {
  from_below = Expression.binary(:subtract, :variable(selector), :number(value - 1))
  from_above = Expression.binary(:subtract, :number(value + 1), :variable(selector))
  :binary(:least, from_below, from_above)
}

// The search took too many steps to say whether there's a solution.
pub data GaveUp {}

const usual_max_steps = 200_000

// This is for a search that only improves a valid test, or can run for every line of a file.
pub const quick_max_steps = 500

// Narrowing can creep along by one at a time, and then splitting is quicker.
const max_rounds = 8

// Returns a value for each variable, preferring low ones, or none if there's no solution.
pub fn solve(rules: [Rule], spans: [Span], max_steps: Int = usual_max_steps) -> List<i128>? {
  found = try search(rules, spans, none, max_steps)
  found.map(each => each.low)
}

// Returns the least value from `target` up that the variable has in any solution, or else the
// greatest below it. Returns none if there's no solution.
pub fn nearest(
  rules: [Rule],
  spans: [Span],
  slot: Size,
  target: i128,
  max_steps: Int = usual_max_steps,
) -> i128? {
  require spans[slot].has(target)

  var part = copy spans
  part[slot].low = target
  if search(rules, part, Lead { slot, is_rising: true }, max_steps) is some(found) {
    return found[slot].low
  }

  if target == spans[slot].low { return none }

  part[slot] = Span { low: spans[slot].low, high: target - 1 }
  found = try search(rules, part, Lead { slot, is_rising: false }, max_steps)
  found[slot].low
}

// Narrows the spans, and loses no solution. Returns false if it finds that there are none.
pub fn narrow(rules: [Rule], edit spans: List<Span>) -> Bool {
  for _ in 0..max_rounds {
    before = copy spans
    for rule in rules {
      if not rule.is_undecided(spans) { continue }
      if rule.is_broken(spans) { return false }

      for slot in rule.slots() {
        if not rule.trim(slot, edit spans) { return false }
      }
    }

    if spans == before { break }
  }

  true
}

// A variable to split, and which end of its span to try first.
type Lead { slot: Size, is_rising: Bool }

// Returns spans within which every rule holds. The lead's is the first value that has a solution.
fn search(rules: [Rule], start: [Span], lead: Lead?, max_steps: Int) -> List<Span>? {
  var pending: List<List<Span>> = [copy start], has_backtracked = false
  for _ in 0..max_steps {
    var spans = try pending.pop()
    if not narrow(rules, edit spans) {
      has_backtracked = true
      continue
    }

    next = next_to_split(rules, spans, lead) else return spans

    // Combining the rules is slow, and most searches end without a wrong turn.
    if has_backtracked {
      spans[next.slot] = narrowed_together(rules, spans, next.slot) else continue
    }

    split(spans, next, edit pending)
  }

  fail GaveUp {}
}

// Returns none if the search is over.
fn next_to_split(rules: [Rule], spans: [Span], lead: Lead?) -> Lead? {
  if lead is some(first) and not spans[first.slot].is_point() { return first }

  // Only a variable of an undecided rule is split, so that the others don't multiply the work.
  open = try rules.first_where(rule => not rule.always_holds(spans))

  // If they all have their values, the rule is broken, and the next narrowing will see that.
  slots = open.slots()
  slot = slots.first_where(each => not spans[each].is_point()) else slots[0]
  Lead { slot, is_rising: true }
}

// No rule narrows anything while its selector is open, so each of a selector's values is tried too.
// Within one of those, only the selectors that it guards are tried, so that they don't multiply.
fn narrowed_together(rules: [Rule], spans: [Span], slot: Size, within: Size? = none) -> Span? {
  undecided = rules.filter(rule => rule.is_undecided(spans))
  var found =
    try elimination.narrowed(undecided.map(rule => (rule.lesser, rule.greater)), spans, slot)
  for rule in rules {
    selector = rule.open_selector(spans) else continue
    if within is some(outer) and not rule.slots().has(outer) { continue }
    found = found.overlap(try narrowed_by_cases(rules, spans, slot, selector))
  }

  if found.is_empty() { none } else { found }
}

fn narrowed_by_cases(rules: [Rule], spans: [Span], slot: Size, selector: Size) -> Span? {
  var parts = List<Span>()
  for value in Int(spans[selector].low)..=Int(spans[selector].high) {
    var chosen = copy spans
    chosen[selector] = span.point(value)
    if not narrow(rules, edit chosen) { continue }
    if narrowed_together(rules, chosen, slot, selector) is some(part) { parts.push(part) }
  }

  Span { low: try parts.map(part => part.low).min(), high: try parts.map(part => part.high).max() }
}

fn Rule.open_selector(self, spans: [Span]) -> Size? {
  if not @is_selecting { return none }
  :variable(selector) = @lesser else panic("a selecting rule names its selector")
  if @applies(spans) and not spans[selector].is_point() { selector } else { none }
}

// Pushes the two halves of a span, and last its leading value, which is usually a solution.
fn split(spans: [Span], lead: Lead, edit pending: List<List<Span>>) {
  Span { low, high } = spans[lead.slot]
  middle = (low + high).floor_div(2)
  parts = if lead.is_rising or low == high {
    [Span { low: middle + 1, high }, Span { low: low + 1, high: middle }, span.point(low)]
  } else {
    [Span { low, high: middle }, Span { low: middle + 1, high: high - 1 }, span.point(high)]
  }

  for part in parts {
    if part.is_empty() { continue }
    var next = copy spans
    next[lead.slot] = part
    pending.push(next)
  }
}

// Returns true if the rule surely applies, and might be broken.
fn Rule.is_undecided(self, spans: [Span]) -> Bool { @applies(spans) and not @is_kept(spans) }

inline fn Rule.applies(self, spans: [Span]) -> Bool {
  @guards.all(guard => guard.span(spans).low >= 1)
}

fn Rule.always_holds(self, spans: [Span]) -> Bool {
  @is_kept(spans) or @guards.any(guard => guard.span(spans).high < 1)
}

// Ignores the guards.
inline fn Rule.is_kept(self, spans: [Span]) -> Bool {
  @lesser.span(spans).high <= @greater.span(spans).low
}

pub fn Rule.under(self, guard: Expression) -> Rule { Rule { ..self, guards: [guard] + @guards } }

pub fn Rule.shifted(self, first: Size, offset: Size) -> Rule {
  Rule {
    ..self,
    guards: @guards.map(guard => guard.shifted(first, offset)),
    lesser: @lesser.shifted(first, offset),
    greater: @greater.shifted(first, offset),
  }
}

pub fn Rule.slots(self) -> List<Size> {
  @guards.flat_map(guard => guard.slots()) + @lesser.slots() + @greater.slots()
}

// Ignores the guards.
fn Rule.is_broken(self, spans: [Span]) -> Bool {
  @lesser.span(spans).low > @greater.span(spans).high
}

// Cuts the values that break the rule from both ends of a variable's span. Returns false if none
// are left. It bisects, and doesn't solve for the variable, so it works as well for n^2 or n*(n-1).
fn Rule.trim(self, slot: Size, edit spans: List<Span>) -> Bool {
  Span { low, high } = copy spans[slot]
  if low == high { return true }

  first = low + longest_run(high - low + 1, length => {
    spans[slot] = Span { low, high: low + length - 1 }
    @is_broken(spans)
  })

  last = high - longest_run(high - first + 1, length => {
    spans[slot] = Span { low: high - length + 1, high }
    @is_broken(spans)
  })

  spans[slot] = Span { low: first, high: last }
  first <= last
}

// Returns the greatest length up to `most` that passes a test, or 0. A length can only pass if all
// the shorter ones do.
pub fn longest_run(most: i128, passes: fn(i128) -> Bool) -> i128 {
  if most < 1 or not passes(1) { return 0 }

  var passing: i128 = 1, failing = most + 1
  while failing - passing > 1 {
    middle = (passing + failing) / 2
    if passes(middle) { passing = middle } else { failing = middle }
  }

  passing
}
