// Finds a floor under a formula whose variables bound each other.
//
// Spans alone can't show that r-l+1 is at least 1 when r is in l..1e9, and the solver would have to
// try each l to find out. Putting r's lower bound in its place cancels l at once.
import ./expression { Expression }
import ./layout { Variable }
import ./span { Span }

// A constant plus a multiple of each variable.
type Form { constant: i128, factors: List<i128> }

type Overflow {}

// Returns a number that the formula is never below, or none if working it out would overflow.
pub fn floor(formula: Expression, variables: [Variable]) -> i128? {
  if formula is :binary(:multiply, left, right) {
    (a, b) = (try floor(left, variables), try floor(right, variables))
    if min(a, b) >= 0 { return a.checked_mul(b) }
    if left == right { return 0 }
  }

  // The greater of two is at least their mean, which is 0 for max(x, -x).
  if formula is :binary(:greatest, left, right) {
    mean = floor(:binary(:add, copy left, copy right), variables)?.floor_div(2)
    return [mean, floor(left, variables), floor(right, variables)].filter_map(each => each).max()
  }

  spans = variables.map(variable => variable.span)
  var form = Form { constant: 0, factors: List.filled(variables.size, i128(0)) }
  {
    form.add(formula, 1, spans)

    // A bound mentions only earlier variables, so each is replaced just once.
    for slot, variable in reverse variables {
      factor = replace(edit form.factors[slot], 0)
      form.add(if factor > 0 { variable.range.low } else { variable.range.high }, factor, spans)
    }
  } catch Overflow(_) {
    return none
  }

  form.constant
}

// Returns a formula with the same value in any test, in which each product, factor and max is held
// up to its floor. So spans show that (r-l+1)*k is at least k, while l and r are both still open.
pub fn with_floors(
  formula: Expression,
  variables: [Variable],
  is_factor: Bool = false,
) -> Expression {
  :binary(operator, left, right) = formula else return formula
  is_product = operator == :multiply
  inner = Expression.binary(
    operator,
    with_floors(left, variables, is_product),
    with_floors(right, variables, is_product),
  )

  // Any other part is left for the solver to cancel against the ranges.
  if not (is_factor or operator is :multiply | :greatest) { return inner }

  apparent = inner.span(variables.map(variable => variable.span))
  least = floor(formula, variables) else return inner
  if apparent.low < least <= apparent.high {
    :binary(:greatest, inner, :number(least))
  } else {
    inner
  }
}

// Adds a multiple of a formula. A part that isn't linear counts as the least that it could add.
fn Form.add(edit self, formula: Expression, factor: i128, spans: [Span]) fails Overflow {
  match formula {
    :variable(slot) => @factors[slot] = @factors[slot].checked_add(factor) else fail Overflow {}
    :binary(:add, left, right) => {
      @add(left, factor, spans)
      @add(right, factor, spans)
    }
    :binary(:subtract, left, right) => {
      @add(left, factor, spans)
      @add(right, times(factor, -1), spans)
    }
    :binary(:multiply, :number(by), other) | :binary(:multiply, other, :number(by)) =>
      @add(other, times(factor, by), spans)
    else => {
      Span { low, high } = formula.span(spans)
      least = times(factor, if factor > 0 { low } else { high })
      @constant = @constant.checked_add(least) else fail Overflow {}
    }
  }
}

fn times(left: i128, right: i128) -> i128 { left.checked_mul(right) else fail Overflow {} }
