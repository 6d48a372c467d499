// Parses the arithmetic in a line of shorthand.
import scan { Scanner }
import ./expression { Expression, Hazard, Range }
import ./scope { Scope }
import ./span { Operator, Span }

pub const name_bytes = ascii_set_where(c => c is 'a'..='z' | 'A'..='Z' | '0'..='9' | '_')

const too_deep = "this is nested too deeply"

// Returns the offset of the next token, for an error to point at.
pub fn next_offset(edit input: Scanner) -> Size {
  _ = input.skip_to_token()
  input.offset()
}

// Returns a bound and a span that holds all its values. Fails if it might ever have no value.
pub fn parse_bound(edit input: Scanner, names: Scope) -> (Expression, Span) {
  claim if succeeds { result.0.uses_only(names.known) }

  start = next_offset(edit input)
  bound = parse_sum(edit input, names) catch TooDeep(_) { fail input.error_at(start, too_deep) }
  values = check_bound(input, start, bound, names)
  (bound, values)
}

// Parses a sum's term. Its names may each stand for several variables, so the caller has to pass it
// to `check_bound` for each of those that it counts.
pub fn parse_term(edit input: Scanner, names: Scope) -> Expression {
  start = next_offset(edit input)
  {
    term = parse_sum(edit input, names)
    check_depth(term)
    term
  } catch TooDeep(_) {
    fail input.error_at(start, too_deep)
  }
}

fn check_depth(formula: Expression) {
  max_depth 200

  if formula is :binary(_, left, right) {
    check_depth(left)
    check_depth(right)
  }
}

// Returns a span that holds all the values of a bound, which was written at `start`.
pub fn check_bound(input: Scanner, start: Size, bound: Expression, names: Scope) -> Span {
  bound.checked_span(names.spans()) catch e {
    fail input.error_at(start, if e is Hazard(hazard) { hazard.message } else { too_deep })
  }
}

// Parses LOW..HIGH. Returns it and a span that holds every value that it ever allows.
pub fn parse_range(edit input: Scanner, names: Scope) -> (Range, Span) {
  claim if succeeds { result.0.uses_only(names.known) }

  start = next_offset(edit input)
  (low, low_values) = parse_bound(edit input, names)
  input.expect_token("..")
  (high, high_values) = parse_bound(edit input, names)
  values = Span { low: low_values.low, high: high_values.high }
  if values.is_empty() { fail input.error_at(start, "this range is always empty") }

  (Range { low, high }, values)
}

fn parse_sum(edit input: Scanner, names: Scope) -> Expression {
  claim if succeeds { result.uses_only(names.known) }

  var left = parse_product(edit input, names)
  loop {
    operator: Operator = if input.eat_token("+") {
      :add
    } else if input.eat_token("-") {
      :subtract
    } else {
      break
    }

    left = :binary(operator, left, parse_product(edit input, names))
  }

  left
}

fn parse_product(edit input: Scanner, names: Scope) -> Expression {
  claim if succeeds { result.uses_only(names.known) }

  var left = parse_factor(edit input, names)
  loop {
    operator: Operator = if input.eat_token("*") {
      :multiply
    } else if input.eat_token("/") {
      :divide
    } else {
      break
    }

    left = :binary(operator, left, parse_factor(edit input, names))
  }

  left
}

// A power binds more tightly than a sign, so -10^9 is negative.
fn parse_factor(edit input: Scanner, names: Scope) -> Expression {
  max_depth 200
  claim if succeeds { result.uses_only(names.known) }

  if input.eat_token("-") {
    return :binary(:subtract, :number(0), parse_factor(edit input, names))
  }

  base = parse_atom(edit input, names)
  if input.eat_token("^") { :binary(:power, base, parse_factor(edit input, names)) } else { base }
}

fn parse_atom(edit input: Scanner, names: Scope) -> Expression {
  claim if succeeds { result.uses_only(names.known) }

  if input.eat_token("(") {
    inner = parse_sum(edit input, names)
    input.expect_token(")")
    return inner
  }

  start = next_offset(edit input)
  if input.eat("|") {
    name = input.eat_word(name_bytes)
    input.expect_token("|")
    return find_variable(input, start, names, "|{name}|")
  }

  word = input.eat_while(name_bytes)
  if word.is_empty() { fail input.error("expected a number or a name") }

  if word[0].is_digit() {
    value = parse_number(word)
      else fail input.error_at(start, "expected a number such as 200000 or 2e5, up to 10^36")
    return :number(value)
  }

  if word == "min" or word == "max" {
    input.expect_token("(")
    left = parse_sum(edit input, names)
    input.expect_token(",")
    right = parse_sum(edit input, names)
    input.expect_token(")")
    return :binary(if word == "min" { :least } else { :greatest }, left, right)
  }

  find_variable(input, start, names, word)
}

fn find_variable(input: Scanner, start: Size, names: Scope, name: Str) -> Expression {
  claim if succeeds { result is :variable(slot) and names.known.has(slot) }

  :variable(names.find(name) catch refusal { fail input.error_at(start, refusal.explain(name)) })
}

fn parse_number(word: Str) -> i128? {
  (digits, exponent) = word.cut('e')
  number = i128.parse(digits) catch _ { return none }
  zeros = exponent else return number
  number.checked_mul(try Operator.power.apply(10, try zeros.to_int()))
}
