// Narrows a variable's span by adding inequalities together, so that the other variables cancel.
//
// No one rule shows that r can't be both l+9 or more and l+5 or less, and the solver would have to
// try each l to find out. This is Fourier and Motzkin's method, which sees it at once.
import ./expression { Expression }
import ./span { Span }

// Each step can square the number of facts. Leaving some out only makes the answer wider.
const max_facts = 64

// A constant plus a multiple of some columns. No factor is 0.
type Form { constant: i128 = 0, factors: Map<Size, i128> = Map() }

// The columns are the variables, and then each part of a formula that isn't linear.
type System {
  spans: List<Span>,  // There is one for each column.
  parts: Map<Expression, Size> = Map(),
  facts: List<Form> = [],  // Each is at least 0.
}

type Overflow {}
type Contradiction {}

// Returns a span that has every value of a variable for which each pair's first can be at most its
// second. Returns none if it finds that there's no such value.
pub fn narrowed(pairs: [(Expression, Expression)], spans: [Span], slot: Size) -> Span? {
  var system = System { spans }
  {
    for (lesser, greater) in pairs { system.add_order(system.form(lesser), system.form(greater)) }
    while system.cheapest_column(slot) is some(column) { system.eliminate(column) }
  } catch e {
    return if e is Contradiction(_) { none } else { spans[slot] }
  }

  // The facts that are left mention only this variable, and its factor is 1 or -1.
  var found = spans[slot]
  for fact in system.facts {
    if fact.factor(slot) > 0 {
      found.low = max(found.low, -fact.constant)
    } else {
      found.high = min(found.high, fact.constant)
    }
  }

  if found.is_empty() { none } else { found }
}

fn System.form(edit self, formula: Expression) -> Form fails Overflow | Contradiction {
  values = formula.span(@spans)
  if values.is_point() { return Form { constant: values.low } }
  if formula is :variable(slot) { return column_form(slot) }
  :binary(operator, left, right) = formula else panic("a number has only one value")

  (a, b) = (left.span(@spans), right.span(@spans))
  match operator {
    :add => @form(left).plus(1, @form(right))
    :subtract => @form(left).plus(-1, @form(right))
    :multiply if a.is_point() => Form {}.plus(a.low, @form(right))
    :multiply if b.is_point() => Form {}.plus(b.low, @form(left))
    :least | :greatest if a.high <= b.low => @form(if operator == :least { left } else { right })
    :least | :greatest if b.high <= a.low => @form(if operator == :least { right } else { left })
    else => @part(formula)
  }
}

// Gives a column to a formula that isn't linear, and adds the linear facts about it.
fn System.part(edit self, formula: Expression) -> Form {
  if @parts.get(formula) is some(column) { return column_form(column) }

  whole = column_form(@spans.size)
  @parts[formula] = @spans.size
  @spans.push(formula.span(@spans))
  match formula {
    :binary(:least, left, right) => for side in [left, right] { @add_order(whole, @form(side)) }
    :binary(:greatest, left, right) => for side in [left, right] { @add_order(@form(side), whole) }
    :binary(:divide, left, right) if right.span(@spans).is_point() => {
      divisor = right.span(@spans).low
      remainder = @form(left).plus(-divisor, whole)
      @add_order(Form {}, remainder)
      @add_order(remainder, Form { constant: divisor - 1 })
    }
    else => {}
  }

  whole
}

fn System.add_order(edit self, lesser: Form, greater: Form) { @add(greater.plus(-1, lesser)) }

// Keeps a fact, unless the spans or another fact say as much.
fn System.add(edit self, form: Form) {
  fact = form.reduced()
  var least = fact.constant, most = fact.constant
  for column, factor in fact.factors {
    Span { low, high } = @spans[column]
    least = scaled_sum(least, factor, if factor > 0 { low } else { high })
    most = scaled_sum(most, factor, if factor > 0 { high } else { low })
  }

  if most < 0 { fail Contradiction {} }
  if least >= 0 { return }

  if edit @facts.first_where(other => other.factors == fact.factors) is some(parallel) {
    parallel.constant = min(parallel.constant, fact.constant)
  } else if @facts.size < max_facts {
    @facts.push(fact)
  }
}

// Returns the column, other than `kept`, that makes the fewest new facts when it's eliminated.
fn System.cheapest_column(self, kept: Size) -> Size? {
  mentioned = @facts.flat_map(fact => fact.factors.keys()).filter(column => column != kept)
  mentioned.min_by(column => {
    @facts.count(fact => fact.factor(column) > 0) * @facts.count(fact => fact.factor(column) < 0)
  })
}

// Replaces the facts about a column with these: each of its floors is at most each of its ceilings.
fn System.eliminate(edit self, column: Size) {
  Span { low, high } = @spans[column]
  var floors: List<Form> = [Form { constant: -low }.plus(1, column_form(column))]
  var ceilings: List<Form> = [Form { constant: high }.plus(-1, column_form(column))]
  floors.append(@facts.filter(fact => fact.factor(column) > 0))
  ceilings.append(@facts.filter(fact => fact.factor(column) < 0))
  @facts.retain(fact => fact.factor(column) == 0)

  for floor in floors {
    for ceiling in ceilings {
      @add(Form {}.plus(-ceiling.factor(column), floor).plus(floor.factor(column), ceiling))
    }
  }
}

fn column_form(column: Size) -> Form { Form { factors: Map.of_pairs([(column, i128(1))]) } }

fn Form.factor(self, column: Size) -> i128 { @factors.get(column) else 0 }

fn Form.plus(take self, times: i128, other: Form) -> Form {
  var sum = self
  sum.constant = scaled_sum(sum.constant, times, other.constant)
  for column, factor in other.factors {
    sum.factors[column] = scaled_sum(sum.factor(column), times, factor)
  }

  sum.factors.retain((_, factor) => factor != 0)
  sum
}

// Divides a fact by what its factors have in common. The columns are integers, so the constant can
// be rounded down.
fn Form.reduced(self) -> Form {
  var common: i128 = 0
  for _, factor in @factors { common = gcd(common, factor.abs()) }
  if common <= 1 { return self }

  var form = Form { constant: @constant.floor_div(common) }
  for column, factor in @factors { form.factors[column] = factor / common }
  form
}

fn gcd(a: i128, b: i128) -> i128 {
  if b == 0 { a } else { gcd(b, a % b) }
}

// The least i128 counts as an overflow too, so that any answer can be negated.
fn scaled_sum(start: i128, times: i128, amount: i128) -> i128 {
  sum = times.checked_mul(amount)?.checked_add(start) else fail Overflow {}
  if sum == i128.min_value() { fail Overflow {} }
  sum
}
