// Lays out the solver's slots. A slot is a position in a list of spans, and rules name it.
//
// Every plan begins with one set of these, in this order:
//
//   variables  one for each of the layout's, in the order that they're read
//   selectors  one for each choice, which selects the alternative that every round could take
//   splits     three for each total, on a line with a choice
//   budgets    one for each total, which holds what the items being planned may add to it
//
// Those stand for all of a block's rounds alike. To say something else of the same values, a rule
// is shifted by an offset, onto a copy of the slots. There are three sorts of copy.
//
//   A last round's copy is for the round that has to take the required alternative (due.stet).
//   It's one more set for each block around that alternative. These end the plan's slots.
//
//   A first round's copy is for the round that gets most of a sum (first_round.stet). It's all of
//   the plan's slots again, for each summed block further in. Only a Room has spans for these, and
//   after them it has a target for each length.
//
//   The unbudgeted copy shows how far a sum could go (reach.stet). It's all of the plan's slots
//   again, and only a Reach has it. It needs no budgets, so a goal for each charge starts there.
//
// A Room and a Reach never share their spans, so both begin where the plan's slots end.
import ./layout { Choice, Layout, Total, choices_in }
import ./span { Span }

pub fn selector_slot(layout: Layout, choice: Choice) -> Size {
  layout.variables.size + choice.index
}

// A total's slots for when a block's rounds are split among the totals (splits.stet).
pub data SplitSlots {
  is_used: Size,  // This selects between alike and split, for the first total of a split.
  filler: Size,   // This selects the alternative that takes the total's rounds, or 0 for none.
  rounds: Size,
}

const slots_per_split = 3

fn first_split_slot(layout: Layout) -> Size { layout.variables.size + layout.choice_count }

fn split_count(layout: Layout) -> Size {
  if layout.choice_count > 0 { layout.totals.size } else { 0 }
}

pub fn split_slots(layout: Layout, total: Size) -> SplitSlots {
  first = first_split_slot(layout) + slots_per_split * total
  SplitSlots { is_used: first, filler: first + 1, rounds: first + 2 }
}

pub fn first_budget_slot(layout: Layout) -> Size {
  first_split_slot(layout) + slots_per_split * split_count(layout)
}

pub fn budget_slot(layout: Layout, total: Size) -> Size { first_budget_slot(layout) + total }

// This is also the size of one set, and so where the first of these copies begins.
pub fn last_round_offset(layout: Layout) -> Size { first_budget_slot(layout) + layout.totals.size }

// This holds the part of a block's budget that's kept for its last round.
pub fn last_round_budget_slot(layout: Layout, total: Size) -> Size {
  budget_slot(layout, total) + last_round_offset(layout)
}

fn last_round_count(layout: Layout) -> Size { layout.required_depth(layout.items) else 0 }

fn plan_slot_count(layout: Layout) -> Size {
  last_round_offset(layout) * (1 + last_round_count(layout))
}

pub fn first_round_offset(layout: Layout) -> Size { plan_slot_count(layout) }

// Returns the slot that a first round's copy stands for. Any of the plan's slots, even a last
// round's copy, stands for itself.
pub fn without_first_round(layout: Layout, slot: Size) -> Size { slot % first_round_offset(layout) }

// A first round's copy of one counts too, and a last round's doesn't.
pub fn is_selector_or_split(layout: Layout, slot: Size) -> Bool {
  layout.variables.size <= without_first_round(layout, slot) < first_budget_slot(layout)
}

// `first_rounds` is what `widest_first_rounds` gave the Room.
pub fn target_slot(layout: Layout, first_rounds: [Span], length: Size) -> Size {
  plan_slot_count(layout) + first_rounds.size + length
}

pub fn unbudgeted_offset(layout: Layout) -> Size { plan_slot_count(layout) }

// There can be more charges than totals, so the goals may run past the end of the copy.
pub fn goal_slot(layout: Layout, charge: Size) -> Size {
  unbudgeted_offset(layout) + first_budget_slot(layout) + charge
}

// Returns the span of each of the plan's slots before anything has been chosen, given those of the
// variables.
pub fn widest_spans(layout: Layout, variables: [Span]) -> List<Span> {
  var spans = variables + List.filled(layout.choice_count, span.point(0)), most_alternatives = 0
  for choice in choices_in(layout.items) {
    spans[selector_slot(layout, choice)].high = choice.alternatives.size - 1
    most_alternatives = max(most_alternatives, choice.alternatives.size)
  }

  for total in layout.totals[..split_count(layout)] {
    spans.append(widest_split(total, most_alternatives))
  }

  last_round = spans + layout.totals.map(total => Span { low: 0, high: total.limit })
  spans.append(layout.totals.map(total => span.point(total.limit)))
  spans + List.filled(last_round_count(layout), last_round).join([])
}

// An alternative that can take more rounds than its total's limit costs nothing, and needs no
// split.
fn widest_split(total: Total, alternatives: Size) -> List<Span> {
  [
    Span { low: 0, high: 1 },
    Span { low: 0, high: alternatives },
    Span { low: 0, high: total.limit },
  ]
}

// Returns the widest spans of as many first rounds' copies as it takes to hold some slots, given
// those of the plan's slots.
pub fn widest_first_rounds(layout: Layout, mentioned: [Size], widest: [Span]) -> List<Span> {
  var first_round = copy widest
  for total in 0..layout.totals.size { first_round[budget_slot(layout, total)].low = 0 }
  List.filled((mentioned.max() else 0) / first_round_offset(layout), first_round).join([])
}
