// Uses up a sum whose term is in an alternative.
//
// What later rounds will add to it isn't known until their alternatives are taken. So if a test
// falls short, it's made again from the same seed, with what the first attempt showed.
part of generate

// How long `many` goes on sharing a total evenly, before each round takes as much as it can.
type Pace {
  held_rounds: Int = 0,   // These took all of their share, and might have taken more.
  patience: Int? = none,  // This is how many may be held.
}

fn Pace.note(edit self, added: i128, share: i128, most: i128) {
  if added >= share and share < most { @held_rounds += 1 }
}

fn Generator.packs(self, total: Size) -> Bool {
  @kind.packs or @paces[total].patience is some(most) and @paces[total].held_rounds >= most
}

// Returns a generator that has written the test. This one hasn't begun.
fn Generator.best_attempt(self, whole: Plan) -> Generator {
  var best = @attempt(whole, @paces)
  if @kind != :many { return best }

  // A share that was kept for the last rounds is lost if they can't use it, so ever more of the
  // rounds before them are let off.
  for total in whole.chosen_totals {
    held = best.paces[total].held_rounds
    var paces = best.paces.map(pace => Pace { ..pace, held_rounds: 0 }), let_off = 0
    while let_off < held and not best.has_used_up(total) {
      let_off = min(max(let_off * (let_off + 2), 1), held)
      paces[total].patience = held - let_off
      next = @attempt(whole, paces)
      if next.spent > best.spent { best = next }
    }
  }

  best
}

fn Generator.attempt(self, whole: Plan, paces: [Pace]) -> Generator {
  var generator = Generator { ..self, paces }
  generator.items(@layout.items, whole, @widest)
  generator
}

fn Generator.has_used_up(self, total: Size) -> Bool { @spent[total] == @layout.totals[total].limit }
