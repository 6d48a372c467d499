expect Operator.divide.apply(-7, 2) == -4
expect Operator.divide.apply(7, 0) is none
expect Operator.power.apply(2, 64) == 18_446_744_073_709_551_616
expect Operator.power.apply(0, 0) == 1
expect Operator.power.apply(1, i128.max_value()) == 1
expect Operator.power.apply(2, i128.max_value()) is none
expect Operator.multiply.apply(i128.max_value(), 2) is none

fn small_spans() -> List<Span> {
  var spans = List<Span>()
  for low in -3..=3 {
    for high in low..=3 { spans.push(Span { low, high }) }
  }

  spans
}

test "a span of answers runs from the least answer to the greatest" {
  operator = each(Operator.all)
  for left in small_spans() {
    for right in small_spans() {
      var answers = List<i128?>()
      for x in Int(left.low)..=Int(left.high) {
        for y in Int(right.low)..=Int(right.high) { answers.push(operator.apply(x, y)) }
      }

      if operator.apply_to_spans(left, right) is some(found) {
        expect answers.all(answer => answer is some(value) and found.has(value))
        expect answers.has(found.low) and answers.has(found.high)
      } else {
        expect answers.has(none)
      }
    }
  }
}
