// Draws a variable's value evenly from those that the rules allow.
//
// A span can't show which those are. A count that may be 0 keeps every rule about its rounds open,
// and what fits may be 0 and then nothing until far above it.
import random { Rng }
import ./draw
import ./solver { Rule, quick_max_steps }
import ./span { Span }

// After this many gaps, they're all over the span, and the next value up is about as good as any.
const max_gaps = 8

// The rules have to have a solution. Returns none if a search gives up.
pub fn any_value(rules: [Rule], spans: [Span], slot: Size, edit rng: Rng) -> i128? {
  {
    Span { low, high } = spans[slot]
    ends = Span { low: from(low, rules, spans, slot), high: from(high, rules, spans, slot) }
    var gaps = List<Span>()
    loop {
      target = draw.outside(gaps, ends, edit rng)
      above = from(target, rules, spans, slot)
      if above == target or gaps.size == max_gaps { return above }

      var lower = copy spans
      lower[slot].high = target
      gaps.push(Span { low: from(target, rules, lower, slot) + 1, high: above - 1 })
    }
  } catch _ {
    none
  }
}

// Returns the least value from `target` up that fits, or else the greatest below it.
fn from(target: i128, rules: [Rule], spans: [Span], slot: Size) -> i128 {
  solver.nearest(rules, spans, slot, target, quick_max_steps) else panic("some value fits")
}
