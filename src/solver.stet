// Finds values that satisfy a set of inequalities, without trying them one by one.
//
// The state is a span for each variable. Each rule narrows the spans to what it might allow, and
// when that isn't enough to decide, one span is split and each part is tried in turn.
import ./expression { Expression }
import ./span { Operator, Span }

// Says that lesser <= greater, provided that every guard is at least 1. The guards are the counts
// of the blocks and lists around a value, since nothing is asked of one that's never read.
pub data Rule { guards: List<Expression> = [], lesser: Expression, greater: Expression }

// The search took too many steps to say whether there's a solution.
pub data GaveUp {}

const max_steps = 200_000

// Narrowing can creep along by one at a time, and then splitting is quicker.
const max_rounds = 8

// Returns a value for each variable, preferring low ones, or none if there's no solution.
pub fn solve(rules: [Rule], spans: [Span]) -> List<i128>? {
  found = try search(rules, spans, none)
  found.map(each => each.low)
}

// Returns the least value from `target` up that the variable has in any solution, or else the
// greatest below it. Returns none if there's no solution.
pub fn nearest(rules: [Rule], spans: [Span], slot: Size, target: i128) -> i128? {
  require spans[slot].has(target)

  var part = copy spans
  part[slot].low = target
  if search(rules, part, Lead { slot, is_rising: true }) is some(found) { return found[slot].low }
  if target == spans[slot].low { return none }

  part[slot] = Span { low: spans[slot].low, high: target - 1 }
  found = try search(rules, part, Lead { slot, is_rising: false })
  found[slot].low
}

// Narrows the spans, and loses no solution. Returns false if it finds that there are none.
pub fn narrow(rules: [Rule], edit spans: List<Span>) -> Bool {
  for _ in 0..max_rounds {
    before = copy spans
    for rule in rules {
      if not rule.guards.all(guard => guard.span(spans).low >= 1) { continue }

      lesser = rule.lesser.span(spans)
      greater = rule.greater.span(spans)
      if lesser.high <= greater.low { continue }

      overlap = Span { low: lesser.low, high: greater.high }
      if not confine(rule.lesser, overlap, edit spans) { return false }
      if not confine(rule.greater, overlap, edit spans) { return false }
    }

    if spans == before { break }
  }

  true
}

// A variable to split, and which end of its span to try first.
type Lead { slot: Size, is_rising: Bool }

// Returns spans within which every rule holds. The lead's is the first value that has a solution.
fn search(rules: [Rule], start: [Span], lead: Lead?) -> List<Span>? {
  var pending: List<List<Span>> = [copy start]
  for _ in 0..max_steps {
    var spans = try pending.pop()
    if not narrow(rules, edit spans) { continue }

    if lead is some(first) and not spans[first.slot].is_point() {
      split(spans, first, edit pending)
      continue
    }

    // Only a variable of an undecided rule is split, so that the others don't multiply the work.
    open = rules.first_where(rule => not rule.always_holds(spans)) else return spans
    if open.slots().first_where(slot => not spans[slot].is_point()) is some(slot) {
      split(spans, Lead { slot, is_rising: true }, edit pending)
    }
  }

  fail GaveUp {}
}

// Pushes the two halves of a span, and last its leading value, which is usually a solution.
fn split(spans: [Span], lead: Lead, edit pending: List<List<Span>>) {
  Span { low, high } = spans[lead.slot]
  middle = (low + high).floor_div(2)
  parts = if lead.is_rising {
    [Span { low: middle + 1, high }, Span { low: low + 1, high: middle }, span.point(low)]
  } else {
    [Span { low, high: middle }, Span { low: middle + 1, high: high - 1 }, span.point(high)]
  }

  for part in parts {
    if part.is_empty() { continue }
    var next = copy spans
    next[lead.slot] = part
    pending.push(next)
  }
}

fn Rule.always_holds(self, spans: [Span]) -> Bool {
  @lesser.span(spans).high <= @greater.span(spans).low
    or @guards.any(guard => guard.span(spans).high < 1)
}

fn Rule.slots(self) -> List<Size> {
  @guards.flat_map(guard => guard.slots()) + @lesser.slots() + @greater.slots()
}

// Drops values that would take the expression outside `wanted`. Returns false if none are left.
fn confine(confined: Expression, wanted: Span, edit spans: List<Span>) -> Bool {
  current = confined.span(spans)
  kept = current.overlap(wanted)
  if kept.is_empty() { return false }
  if kept == current { return true }

  match confined {
    :number(_) => true
    :variable(slot) => {
      spans[slot] = kept
      true
    }
    :binary(operator, left, right) => {
      (left_kept, right_kept) = operands(operator, kept, left.span(spans), right.span(spans))
      confine(left, left_kept, edit spans) and confine(right, right_kept, edit spans)
    }
  }
}

// Returns spans that hold all the operands that give one of the answers. They may hold others.
fn operands(operator: Operator, answers: Span, left: Span, right: Span) -> (Span, Span) {
  // Where an operator can't be undone, as when a factor may be 0, its operand keeps its span.
  match operator {
    :add => (
      Operator.subtract.apply_to_spans(answers, right) else left,
      Operator.subtract.apply_to_spans(answers, left) else right,
    )
    :subtract => (
      Operator.add.apply_to_spans(answers, right) else left,
      Operator.subtract.apply_to_spans(left, answers) else right,
    )
    :multiply => (
      Operator.divide.apply_to_spans(answers, right) else left,
      Operator.divide.apply_to_spans(answers, left) else right,
    )
    :least => (Span { ..left, low: answers.low }, Span { ..right, low: answers.low })
    :greatest => (Span { ..left, high: answers.high }, Span { ..right, high: answers.high })
    :divide | :power => (left, right)
  }
}
