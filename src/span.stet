// Exact arithmetic on numbers, and on the spans of numbers that a bound can take.

// The numbers from low to high, including both. There are none if low is above high.
pub data Span { low: i128, high: i128 }

pub fn point(value: i128) -> Span { Span { low: value, high: value } }
pub fn Span.has(self, value: i128) -> Bool { @low <= value <= @high }
pub fn Span.is_empty(self) -> Bool { @low > @high }
pub fn Span.is_point(self) -> Bool { @low == @high }

pub fn Span.overlap(self, other: Span) -> Span {
  Span { low: max(@low, other.low), high: min(@high, other.high) }
}

pub type Operator = add | subtract | multiply | divide | power | least | greatest

// What an operator means, on numbers of any size. It's only used where `apply` has an answer.
pub spec fn Operator.meaning(self, left: Int, right: Int) -> Int {
  match self {
    :add => left + right
    :subtract => left - right
    :multiply => left * right
    :divide => if right >= 1 { left.floor_div(right) } else { 0 }
    :power => left.power(right)
    :least => min(left, right)
    :greatest => max(left, right)
  }
}

// Returns none if the answer doesn't fit, or is for operands that the notation rules out.
pub fn Operator.apply(self, left: i128, right: i128) -> i128? {
  claim if result is some(answer) { answer == @meaning(Int(left), Int(right)) }

  match self {
    :add => left.checked_add(right)
    :subtract => left.checked_sub(right)
    :multiply => left.checked_mul(right)
    :divide => if right >= 1 { left.floor_div(right) } else { none }
    :power => if left >= 0 and right >= 0 { raise(left, right) } else { none }
    :least => min(left, right)
    :greatest => max(left, right)
  }
}

fn raise(base: i128, exponent: i128) -> i128? {
  proved require base >= 0 and exponent >= 0
  claim if result is some(answer) { answer == Int(base).power(Int(exponent)) }

  proof trivial_powers(Int(exponent))
  if exponent == 0 { return 1 }
  if base <= 1 { return base }

  // The product at least doubles each time, so a huge exponent soon overflows.
  var product: i128 = 1, left = exponent
  while left > 0 {
    invariant 0 <= left <= exponent and product == Int(base).power(Int(exponent - left))

    product = try product.checked_mul(base)
    left -= 1
  }

  product
}

proof fn trivial_powers(exponent: Int) {
  claim Int(1).power(exponent) == 1 and (exponent <= 0 or Int(0).power(exponent) == 0)
}

// Returns the span of the answers for all operands from two spans, or none if some have no answer.
// Each operator only rises or only falls while one operand is held still, so the ends suffice.
pub inline fn Operator.apply_to_spans(self, left: Span, right: Span) -> Span? {
  match self {
    :add => Span {
      low: try left.low.checked_add(right.low),
      high: try left.high.checked_add(right.high),
    }
    :subtract => Span {
      low: try left.low.checked_sub(right.high),
      high: try left.high.checked_sub(right.low),
    }
    :least => Span { low: min(left.low, right.low), high: min(left.high, right.high) }
    :greatest => Span { low: max(left.low, right.low), high: max(left.high, right.high) }
    :multiply | :divide | :power => @apply_to_corners(left, right)
  }
}

fn Operator.apply_to_corners(self, left: Span, right: Span) -> Span? {
  a = try @apply(left.low, right.low)
  b = try @apply(left.low, right.high)
  c = try @apply(left.high, right.low)
  d = try @apply(left.high, right.high)
  Span { low: min(min(a, b), min(c, d)), high: max(max(a, b), max(c, d)) }
}
