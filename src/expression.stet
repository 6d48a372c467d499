// The arithmetic in a bound, a length or a count.
import ./span { Operator, Span }

// A variable is known by its slot, which is its position among the line's variables.
pub type Expression = number(i128) | variable(Size) | binary(Operator, Expression, Expression)

// No step of a bound may go beyond 10^36 either way. That holds a product of two numbers up to
// 10^18, and leaves room in an i128 to add a few bounds together.
pub const largest: i128 = 1_000_000_000_000_000_000_000_000_000_000_000_000

pub table Hazard | message: Str {
  too_large      | "this can go beyond 10^36, which is the most that a bound may reach"
  bad_divisor    | "this can divide by a number below 1"
  bad_power      | "this can have a negative number on one side of ^"
}

// Returns a span that holds every value of the expression, given one for each variable. Fails if
// a step might have no answer. An expression that passes is safe for `value`.
pub fn Expression.checked_span(self, spans: [Span]) -> Span {
  max_depth 200

  found = match self {
    :number(value) => span.point(value)
    :variable(slot) => spans[slot]
    :binary(operator, left, right) => {
      a = left.checked_span(spans)
      b = right.checked_span(spans)
      if operator == :divide and b.low < 1 { fail Hazard.bad_divisor }
      if operator == :power and min(a.low, b.low) < 0 { fail Hazard.bad_power }
      operator.apply_to_spans(a, b) else fail Hazard.too_large
    }
  }

  if found.low < -largest or found.high > largest { fail Hazard.too_large }
  found
}

pub spec fn Expression.meaning(self, values: [Int]) -> Int {
  match self {
    :number(value) => Int(value)
    :variable(slot) => values.get(slot) else 0
    :binary(operator, left, right) => operator.meaning(left.meaning(values), right.meaning(values))
  }
}

// The same numbers, for a claim's arithmetic, which has no limit.
pub spec fn exact(numbers: [i128]) -> [Int] { numbers.map(number => Int(number)) }

pub fn Expression.value(self, values: [i128]) -> i128 {
  claim result == @meaning(exact(values))

  match self {
    :number(value) => value
    :variable(slot) => values[slot]
    :binary(operator, left, right) => {
      operator.apply(left.value(values), right.value(values))
        else panic("the parser only accepts bounds that always have an answer")
    }
  }
}

// Like `checked_span`, for spans within those that it passed.
pub fn Expression.span(self, spans: [Span]) -> Span {
  match self {
    :number(value) => span.point(value)
    :variable(slot) => spans[slot]
    :binary(operator, left, right) => {
      operator.apply_to_spans(left.span(spans), right.span(spans))
        else panic("the parser only accepts bounds that always have an answer")
    }
  }
}

pub spec fn Expression.mentioned(self) -> [Size] {
  match self {
    :number(_) => []
    :variable(slot) => [slot]
    :binary(_, left, right) => left.mentioned() + right.mentioned()
  }
}

pub spec fn Expression.uses_only(self, known: [Size]) -> Bool {
  every slot in @mentioned() { known.has(slot) }
}

// Returns the slot of each variable that's mentioned.
pub fn Expression.slots(self) -> List<Size> {
  claim result == @mentioned()

  match self {
    :number(_) => []
    :variable(slot) => [slot]
    :binary(_, left, right) => left.slots() + right.slots()
  }
}

pub fn Expression.factors(self) -> List<Expression> {
  if self is :binary(:multiply, left, right) { left.factors() + right.factors() } else { [self] }
}

// Returns 1 if it's plainly the variable itself, give or take values that were read before it, and
// -1 if it's the variable taken away from such values. Otherwise returns 0.
pub fn Expression.last_sign(self, slot: Size) -> Int {
  match self {
    :variable(other) => Int(other == slot)
    :binary(:add | :subtract, left, right) if right.is_before(slot) => left.last_sign(slot)
    :binary(:subtract, left, right) if left.is_before(slot) => -Int(right.last_sign(slot) == 1)
    else => 0
  }
}

fn Expression.is_before(self, slot: Size) -> Bool { @slots().all(other => other < slot) }

// Returns the same arithmetic, on the variables that `new_slots` gives in place of its own.
pub fn Expression.renamed(self, new_slots: Map<Size, Size>) -> Expression {
  match self {
    :number(value) => :number(value)
    :variable(slot) => :variable(new_slots[slot])
    :binary(operator, left, right) =>
      :binary(operator, left.renamed(new_slots), right.renamed(new_slots))
  }
}

// Returns the same arithmetic, with each slot from `first` on raised by `offset`.
pub fn Expression.shifted(self, first: Size, offset: Size) -> Expression {
  match self {
    :number(value) => :number(value)
    :variable(slot) => :variable(if slot >= first { slot + offset } else { slot })
    :binary(operator, left, right) =>
      :binary(operator, left.shifted(first, offset), right.shifted(first, offset))
  }
}

// The bounds on a value, including both.
pub data Range { low: Expression, high: Expression }

pub spec fn Range.is_before(self, slot: Int) -> Bool {
  every other in @low.mentioned() + @high.mentioned() { other < slot }
}

pub spec fn Range.uses_only(self, known: [Size]) -> Bool {
  @low.uses_only(known) and @high.uses_only(known)
}

pub fn Range.value(self, values: [i128]) -> Span {
  Span { low: @low.value(values), high: @high.value(values) }
}
