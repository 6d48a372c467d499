// Remembers which of a choice's alternatives have been taken, to say which to try next.
import random { Rng }

pub type Turn {
  pub readonly next: Size = 0,
  taken: Set<Size> = Set(),  // These have been taken in the block that's under way.
}

pub fn Turn.new() -> Turn { Turn {} }

pub fn Turn.begin_block(edit self) { @taken.clear() }

pub fn Turn.has_taken(self, alternative: Size) -> Bool { @taken.has(alternative) }

pub fn Turn.record(edit self, alternative: Size) {
  @next = alternative + 1
  @taken.add(alternative)
}

// Goes round the alternatives, from the one after the latest.
pub fn Turn.in_order(self, count: Size) -> List<Size> {
  List.filled_by(count, step => (@next + step) % count)
}

// Those that the block hasn't had yet come first.
pub fn Turn.at_random(self, count: Size, edit rng: Rng) -> List<Size> {
  var order = @in_order(count)
  rng.shuffle(edit order)
  if @taken.size < count { order.sort_by(alternative => @taken.has(alternative)) }
  order
}
