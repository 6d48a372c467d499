// Keeps a total across a whole file, to compare with its limit.
import big { Integer }

// The total is a big integer, so that no number of cases can make it wrap around.
pub type Tally {
  pub readonly limit: i128,
  pub readonly total: Integer,
  pub readonly passed_at: Size?,  // The offset in the file where the total went above the limit.
}
  claim (@passed_at is not none) == (@total.value() > @limit)

pub fn Tally.new(limit: i128) -> Tally {
  require limit >= 0
  claim result.total.value() == 0 and result.limit == limit

  Tally { limit, total: Integer.from_i128(0), passed_at: none }
}

pub fn Tally.add(edit self, amount: i128, offset: Size) {
  claim @total.value() == (old @total).value() + amount and @limit == old @limit

  @total = @total.add(Integer.from_i128(amount))
  is_over = @total.compare(Integer.from_i128(@limit)) > 0
  @passed_at = if is_over { @passed_at else offset } else { none }
}
