// Remembers which of a choice's alternatives have been taken, to say which to try next.
import random { Rng }

pub type Turn {
  pub readonly next: Size = 0,
  taken: Set<Size> = Set(),  // These have been taken in the block that's under way.
  ever_taken: Set<Size> = Set(),
  rounds: i128 = 0,  // The block has this many left, counting any that hasn't yet chosen.
}

pub fn Turn.new() -> Turn { Turn {} }

pub fn Turn.begin_block(edit self, rounds: i128) {
  @taken.clear()
  @rounds = rounds
}

pub fn Turn.has_taken(self, alternative: Size) -> Bool { @taken.has(alternative) }

pub fn Turn.record(edit self, alternative: Size) {
  @next = alternative + 1
  @taken.add(alternative)
  @ever_taken.add(alternative)
  @rounds -= 1
}

pub fn Turn.is_new(self, alternative: Size) -> Bool { not @ever_taken.has(alternative) }

// Returns the alternatives that the file hasn't had, other than the one that's about to be taken.
// Returns none of them if the block is too short for them all.
pub fn Turn.awaited(self, count: Size, taking: Size) -> List<Size> {
  if @ever_taken.size == count { return [] }

  others = @in_order(count).filter(each => each != taking and @is_new(each))
  if others.size < @rounds { others } else { [] }
}

// Goes round the alternatives, from the one after the latest.
pub fn Turn.in_order(self, count: Size) -> List<Size> {
  List.filled_by(count, step => (@next + step) % count)
}

// Those that the block hasn't had yet come first.
pub fn Turn.at_random(self, count: Size, edit rng: Rng) -> List<Size> {
  var order = @in_order(count)
  rng.shuffle(edit order)
  if @taken.size < count { order.sort_by(alternative => @taken.has(alternative)) }
  order
}
