// How each part of a line changes the scope, and how those changes add up.
part of parse

// Says that parsing some fields took the scope from `before` to `after`.
spec fn has_fields(before: Scope, fields: [Field], after: Scope) -> Bool {
  before.variables.is_prefix_of(after.variables)
    and after.known == before.known + row_slots(fields)
    and counts_up(row_slots(fields), before.variables.size, after.variables.size)
    and is_row_scoped(fields, after.variables, before.known)
}

spec fn has_item(before: Scope, item: Item, after: Scope) -> Bool {
  before.variables.is_prefix_of(after.variables)
    and after.known == before.known + lasting_slots([item])
    and counts_up(all_slots(item), before.variables.size, after.variables.size)
    and is_item_scoped(item, after.variables, before.known)
}

spec fn has_items(before: Scope, items: [Item], after: Scope) -> Bool {
  before.variables.is_prefix_of(after.variables)
    and after.known == before.known + lasting_slots(items)
    and are_numbered(items, before.variables.size, after.variables.size)
    and are_scoped(items, after.variables, before.known)
}

spec fn has_alternatives(before: Scope, alternatives: [Alternative], after: Scope) -> Bool {
  before.variables.is_prefix_of(after.variables)
    and after.known == before.known
    and counts_up(alternative_slots(alternatives), before.variables.size, after.variables.size)
    and every each in alternatives { is_alternative_scoped(each, after.variables, before.known) }
}

proof fn more_fields(start: Scope, done: [Field], middle: Scope, more: [Field], end: Scope) {
  require has_fields(start, done, middle), has_fields(middle, more, end)
  claim has_fields(start, done + more, end)

  prove every at, field in done + more {
    is_field_scoped(field, end.variables, start.known + row_slots((done + more)[..at]))
  } by {
    if at >= done.size { prove (done + more)[..at] == done + more[..at - done.size] }
  }
}

proof fn one_more_item(start: Scope, done: [Item], middle: Scope, item: Item, end: Scope) {
  require has_items(start, done, middle), has_item(middle, item, end)
  claim has_items(start, done + [item], end)

  items_stay_scoped(done, middle.variables, end.variables, start.known)
}

proof fn one_more_alternative(
  start: Scope,
  done: [Alternative],
  middle: Scope,
  next: Alternative,
  end: Scope,
) {
  require has_alternatives(start, done, middle)
  require middle.variables.is_prefix_of(end.variables), end.known == middle.known
  require next.first_slot == middle.variables.size, next.end_slot == end.variables.size
  require is_alternative_scoped(next, end.variables, middle.known)
  claim has_alternatives(start, done + [next], end)

  prove every each in done { is_alternative_scoped(each, end.variables, start.known) } by {
    items_stay_scoped(each.items, middle.variables, end.variables, start.known)
  }
}

// Declaring more variables doesn't change the earlier ones' bounds.
proof fn items_stay_scoped(items: [Item], fewer: [Variable], more: [Variable], known: [Size]) {
  require are_scoped(items, fewer, known), fewer.is_prefix_of(more)
  claim are_scoped(items, more, known)

  prove every at, item in items {
    is_item_scoped(item, more, known + lasting_slots(items[..at]))
  } by {
    if item is :block(block) {
      items_stay_scoped(block.items, fewer, more, known + lasting_slots(items[..at]))
    }

    if item is :choice(choice) {
      prove every each in choice.alternatives {
        is_alternative_scoped(each, more, known + lasting_slots(items[..at]))
      } by {
        items_stay_scoped(each.items, fewer, more, known + lasting_slots(items[..at]))
      }
    }
  }
}
