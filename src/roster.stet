// Shares out the rounds of a block that holds only a choice, so that no alternative is left out.
//
// What an alternative costs depends only on the values before the block, so it's known from the
// start. Each list of amounts here has one for each of the layout's totals.
import random { Rng }
import ./expression { Expression }
import ./restrict { NoTestFits }
import ./solver { Rule }
import ./span { Span }

// What one round of an alternative adds to each total at least, and an amount that it can't pass.
pub data Price { least: List<i128>, most: List<i128> }

pub type Roster {
  pub readonly prices: List<Price>,
  pub readonly rounds: Size,  // This many are left.
  is_open: List<Bool>,        // An alternative that has been passed over won't fit later either.
  needs_round: List<Bool>,    // A round is kept for each of these, which haven't been taken yet.
  promised: List<Size>,       // This is one way to fill the rounds that's known to fit.
  tickets: List<Size>,        // This is how many of the rounds each is meant to get.
}

// An alternative that doesn't fit has no price. The `due` one gets a round even if not all can.
pub fn Roster.new(
  prices: [Price?],
  rounds: Size,
  left: [i128],
  edit rng: Rng,
  due: Size? = none,
) -> Roster {
  nothing = Price { least: left.map(_ => 0), most: left.map(_ => 0) }
  is_open = prices.map(price => price is not none)
  var roster = Roster {
    prices: prices.map(price => price else nothing),
    rounds,
    is_open,
    needs_round: is_open,
    promised: prices.map(_ => 0),
    tickets: [],
  }

  if roster.some_way(left) is some(counts) {
    roster.promised = counts
  } else {
    roster.needs_round = List.filled_by(prices.size, at => due == at)
    roster.promised = roster.some_way(left) else fail NoTestFits {}
  }

  roster.deal(edit rng)
  roster
}

// Returns counts that fill the rounds, and include each alternative that needs one.
fn Roster.some_way(self, left: [i128]) -> List<Size>? {
  @filled(@rounds, @needs_round, left, []) else @solved(left)
}

fn Roster.open(self) -> List<Size> {
  List.filled_by(@prices.size, at => Size(at)).filter(at => @is_open[at])
}

// Splits the rounds evenly. If there are too few to go round, those that need one come first.
fn Roster.deal(edit self, edit rng: Rng) {
  var order = @open()
  rng.shuffle(edit order)
  order.sort_by(at => not @needs_round[at])
  @tickets = @prices.map(_ => 0)
  for position, at in order {
    @tickets[at] = @rounds / order.size + Int(position < @rounds % order.size)
  }
}

// Drawing tickets gives each order of the rounds the same chance.
pub fn Roster.draw(self, edit rng: Rng) -> Size {
  var ticket = rng.below(@rounds)
  for at, count in @tickets {
    if ticket < count { return at }
    ticket -= count
  }

  panic("there's a ticket for each round")
}

// Returns the first open alternative from `next` on, going round.
pub fn Roster.in_turn(self, next: Size) -> Size {
  for step in 0..@prices.size {
    at = (next + step) % @prices.size
    if @is_open[at] { return at }
  }

  panic("a promised alternative is never passed over")
}

// Gives the next round to an alternative, and returns the most that it may add to each total.
// Returns none if it doesn't fit, and then it's passed over from now on. With `needs_another`, for
// which `has_room_for_two` has to hold, a later round is kept for it too.
pub fn Roster.book(
  edit self,
  at: Size,
  left: [i128],
  edit rng: Rng,
  needs_another: Bool = false,
) -> List<i128>? {
  var needs_round = copy @needs_round, after = copy left
  needs_round[at] = needs_another
  @pay(at, 1, edit after)
  if @filled(@rounds - 1, needs_round, after, @prices[at].most) is some(counts) {
    @promised = counts
  } else if @promised[at] > 0 {
    @promised[at] -= 1
  } else {
    @is_open[at] = false
    @deal(edit rng)
    return none
  }

  @needs_round = needs_round
  @rounds -= 1

  // Taking turns can use an alternative once more than it was dealt.
  if @tickets[at] > 0 { @tickets[at] -= 1 }

  var most = copy left
  for other, count in @promised { @pay(other, count, edit most) }
  most
}

// Returns true if an alternative that needs a round can have the next one, even at an `extra`
// cost, and another after it.
pub fn Roster.has_room_for_two(self, at: Size, left: [i128], extra: [i128]) -> Bool {
  var after = List.filled_by(left.size, total => left[total] - max(extra[total], 0))
  @pay(at, 1, edit after)
  @filled(@rounds - 1, @needs_round, after, @prices[at].most) is not none
}

// Returns true if an alternative can have the next round at its dearest, and leave `extra` beside
// what the later rounds need.
pub fn Roster.can_spare(self, at: Size, left: [i128], extra: [i128]) -> Bool {
  var needs_round = copy @needs_round
  needs_round[at] = false
  after = List.filled_by(left.size, total => left[total] - @prices[at].most[total] - extra[total])
  @filled(@rounds - 1, needs_round, after, []) is not none
}

// Returns what a round of an alternative adds at least, or none if it has been passed over.
pub fn Roster.least(self, at: Size) -> List<i128>? {
  if @is_open[at] { @prices[at].least } else { none }
}

// Stops keeping a round for an alternative.
pub fn Roster.release(edit self, at: Size) { @needs_round[at] = false }

// Returns what the round that was just booked may add to each total, if all the tickets are to be
// paid for. Returns none if they can't be.
pub fn Roster.spare(self, at: Size, left: [i128]) -> List<i128>? {
  var rest = copy left
  for other, count in @tickets {
    if @affordable(other, count, rest) < count { return none }
    @pay(other, count, edit rest)
  }

  if @affordable(at, 1, rest) == 1 { rest } else { none }
}

fn Roster.pay(self, at: Size, count: Size, edit left: List<i128>) {
  for total, cost in @prices[at].least { left[total] -= cost * count }
}

// Returns how many rounds of an alternative fit, up to `rounds`.
fn Roster.affordable(self, at: Size, rounds: Size, left: [i128]) -> Size {
  var count = rounds
  for total, cost in @prices[at].least {
    if cost > 0 { count = Int(min(left[total] / cost, count)) }
  }

  count
}

// Returns a count of rounds for each alternative. Past one for each that needs it, it takes as many
// as it can of whichever leave the most of the totals that are above 0 in `spared`. It can miss a
// way if an alternative adds to several totals.
fn Roster.filled(
  self,
  rounds: Size,
  needs_round: [Bool],
  left: [i128],
  spared: [i128],
) -> List<Size>? {
  var counts: List<Size> = needs_round.map(needs => Int(needs)), rest = copy left
  for at, count in counts {
    if rest.any(amount => amount < 0) { return none }
    @pay(at, count, edit rest)
  }

  var unfilled = try Size.of(rounds - counts.sum())
  if rest.any(amount => amount < 0) { return none }

  var order = @open()
  order.sort_with((a, b) => is_thriftier(@prices[a].least, @prices[b].least, spared))
  for at in order {
    count = @affordable(at, unfilled, rest)
    @pay(at, count, edit rest)
    counts[at] += count
    unfilled -= count
  }

  if unfilled == 0 { counts } else { none }
}

fn is_thriftier(first: [i128], second: [i128], spared: [i128]) -> Bool {
  for total, most in spared {
    if most > 0 and first[total] != second[total] { return first[total] < second[total] }
  }

  first < second
}

// Like `filled`, but slower, and it misses nothing.
fn Roster.solved(self, left: [i128]) -> List<Size>? {
  spans = List.filled_by(@prices.size, at => if @is_open[at] {
    Span { low: Int(@needs_round[at]), high: @affordable(at, @rounds, left) }
  } else {
    span.point(0)
  })

  taken = weighted_count(@prices.map(_ => 1))
  var rules: List<Rule> = [
    Rule { lesser: taken, greater: :number(@rounds) },
    Rule { lesser: :number(@rounds), greater: taken },
  ]

  for total, amount in left {
    spent = weighted_count(@prices.map(price => price.least[total]))
    rules.push(Rule { lesser: spent, greater: :number(amount) })
  }

  counts = try solver.solve(rules, spans)
  counts.map(count => Int(count))
}

// Adds up a multiple of each count. It stops just past the greatest limit, so as not to overflow.
fn weighted_count(weights: [i128]) -> Expression {
  var whole = Expression.number(0)
  for at, weight in weights {
    more = Expression.binary(:add, whole, :binary(:multiply, :number(weight), :variable(at)))
    whole = :binary(:least, more, :number(expression.largest + 1))
  }

  whole
}

// Returns what the round that was just booked should add to a total, so that it and the later ones
// add `wanted` as evenly as their prices allow.
pub fn Roster.even_share(self, at: Size, total: Size, wanted: i128) -> i128 {
  var payers = List<(i128, Span)>()
  for other, price in @prices {
    costs = Span { low: price.least[total], high: price.most[total] }
    if costs.high > 0 and @is_open[other] {
      payers.push((i128(@tickets[other] + Int(other == at)), costs))
    }
  }

  (least, most) = (@prices[at].least[total], @prices[at].most[total])
  if wanted <= least { return least }

  // The total will run out before the rounds do, and mustn't leave too little for another.
  if not falls_short(payers, 0, wanted) {
    cheapest = payers.map(((_, costs)) => costs.low).min() else 0
    return least + (wanted - least) % max(cheapest, 1)
  }

  least + solver.longest_run(min(most, wanted) - least, extra => {
    falls_short(payers, least + extra - 1, wanted)
  })
}

// Each payer has a count of rounds, which come as close to adding `level` as their costs allow.
fn falls_short(payers: [(i128, Span)], level: i128, wanted: i128) -> Bool {
  var short = wanted
  for (count, costs) in payers {
    short -= min(count.checked_mul(max(costs.low, min(level, costs.high))) else wanted, wanted)
    if short <= 0 { return false }
  }

  true
}
