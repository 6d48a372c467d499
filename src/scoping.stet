// What it means for a layout to mention only values that have been read. This is only for claims.
//
// In each function, `known` lists the variables that have a value just before the thing is read.
import ./layout { Alternative, Field, Item, Layout, Term, Total, Variable }

pub spec fn is_scoped(layout: Layout) -> Bool {
  are_scoped(layout.items, layout.variables, [])
    and are_numbered(layout.items, 0, layout.variables.size)
    and every total in layout.totals { is_total_scoped(total, layout.items) }
}

pub spec fn are_scoped(items: [Item], variables: [Variable], known: [Size]) -> Bool {
  every at, item in items {
    is_item_scoped(item, variables, known + lasting_slots(items[..at]))
  }
}

pub spec fn is_item_scoped(item: Item, variables: [Variable], known: [Size]) -> Bool {
  match item {
    :row(fields) => is_row_scoped(fields, variables, known)
    :block(block) => block.count.uses_only(known)
      and are_scoped(block.items, variables, known)
      and are_numbered(block.items, block.first_slot, block.end_slot)
    :graph(graph) => graph.vertices.uses_only(known)
      and graph.edges.uses_only(known)
      and if graph.weights is some(range) { range.uses_only(known) }
    :choice(choice) => every each in choice.alternatives {
      is_alternative_scoped(each, variables, known)
    }
  }
}

// An alternative knows only what was known before its choice.
pub spec fn is_alternative_scoped(
  alternative: Alternative,
  variables: [Variable],
  known: [Size],
) -> Bool {
  are_scoped(alternative.items, variables, known)
    and are_numbered(alternative.items, alternative.first_slot, alternative.end_slot)
}

pub spec fn is_row_scoped(fields: [Field], variables: [Variable], known: [Size]) -> Bool {
  every at, field in fields {
    is_field_scoped(field, variables, known + row_slots(fields[..at]))
  }
}

pub spec fn is_field_scoped(field: Field, variables: [Variable], known: [Size]) -> Bool {
  match field {
    :number(slot) => slot < variables.size and variables[slot].range.uses_only(known)
    :word(word) =>
      word.length_slot < variables.size and variables[word.length_slot].range.uses_only(known)
    :array(array) => array.length.uses_only(known) and array.range.uses_only(known)
  }
}

pub spec fn is_total_scoped(total: Total, items: [Item]) -> Bool {
  every term in total.terms { is_term_scoped(term, items) }
}

// A term is worked out when its last variable is read, so the others need their values then.
pub spec fn is_term_scoped(term: Term, items: [Item]) -> Bool {
  term.amount.mentioned().has(term.last_slot) and every slot in term.amount.mentioned() {
    slot <= term.last_slot and lasts_until(items, slot, term.last_slot)
  }
}

// Says that a variable is read by the items, outside any block or alternative that doesn't hold
// `later`.
pub spec fn lasts_until(items: [Item], slot: Size, later: Size) -> Bool {
  any item in items {
    match item {
      :row(fields) => any field in fields { field_slots(field).has(slot) }
      :block(block) =>
        block.first_slot <= later < block.end_slot and lasts_until(block.items, slot, later)
      :choice(choice) => any each in choice.alternatives {
        each.first_slot <= later < each.end_slot and lasts_until(each.items, slot, later)
      }
      :graph(_) => false
    }
  }
}

// Says that the items read each slot from `first` up to `end` in one place, and in that order.
pub spec fn are_numbered(items: [Item], first: Int, end: Int) -> Bool {
  counts_up(items.flat_map(item => all_slots(item)), first, end)
}

pub spec fn counts_up(slots: [Size], first: Int, end: Int) -> Bool {
  first + slots.size == end and every at, slot in slots { slot == first + at }
}

pub spec fn all_slots(item: Item) -> [Size] {
  match item {
    :row(fields) => row_slots(fields)
    :block(block) => block.items.flat_map(inner => all_slots(inner))
    :graph(_) => []
    :choice(choice) => alternative_slots(choice.alternatives)
  }
}

pub spec fn alternative_slots(alternatives: [Alternative]) -> [Size] {
  alternatives.flat_map(each => each.items.flat_map(item => all_slots(item)))
}

// The variables that still have a value after the items, which leaves out those in blocks and
// choices.
pub spec fn lasting_slots(items: [Item]) -> [Size] {
  items.flat_map(item => if item is :row(fields) { row_slots(fields) } else { [] })
}

pub spec fn row_slots(fields: [Field]) -> [Size] { fields.flat_map(field => field_slots(field)) }

pub spec fn field_slots(field: Field) -> [Size] {
  match field {
    :number(slot) => [slot]
    :word(word) => [word.length_slot]
    :array(_) => []
  }
}
