fn hundred_over_first() -> Expression { :binary(:divide, :number(100), :variable(0)) }
fn two_to_the_first() -> Expression { :binary(:power, :number(2), :variable(0)) }

expect hundred_over_first().value([7]) == 14
expect hundred_over_first().checked_span([Span { low: 1, high: 7 }]) == Span { low: 14, high: 100 }
expect hundred_over_first().checked_span([Span { low: 0, high: 7 }]) fails Hazard.bad_divisor
expect two_to_the_first().checked_span([Span { low: -1, high: 7 }]) fails Hazard.bad_power
expect two_to_the_first().checked_span([Span { low: 0, high: 120 }]) fails Hazard.too_large
expect two_to_the_first().checked_span([Span { low: 0, high: 999 }]) fails Hazard.too_large
