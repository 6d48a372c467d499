// Narrows a layout to what --only and --set ask of a test.
import ./expression { Range }
import ./layout { Alternative, Block, Choice, Item, Layout }
import ./span { Span }

// A value that a variable has to have each time that it's read, as do any others with its name.
pub data Pin { slot: Size, value: i128 }

pub data NoTestFits {}

// --only leaves out the alternative that has to appear, or one around it.
pub data LeavesOut { tag: Text }

// A choice that has any of the tags keeps just the alternatives that have them.
pub fn only_tagged(items: [Item], tags: [Text]) -> List<Item> {
  items.map(item => match item {
    :row(_) | :graph(_) => item
    :block(block) => :block(Block { ..block, items: only_tagged(block.items, tags) })
    :choice(choice) => {
      named = choice.alternatives.filter(alternative => tags.has(alternative.tag))
      kept = if named.is_empty() { choice.alternatives } else { named }
      alternatives = kept.map(each => Alternative { ..each, items: only_tagged(each.items, tags) })
      :choice(Choice { ..choice, alternatives })
    }
  })
}

// Returns the span of each variable. One that can never have its pin's value is given an empty
// range, so that its alternative is passed over.
pub fn pinned_spans(edit layout: Layout, pins: [Pin]) -> List<Span> {
  var spans = layout.variables.map(variable => variable.span)
  for pin in pins {
    name = copy layout.variables[pin.slot].name
    var is_held = false
    for slot, edit variable in layout.variables {
      if variable.name != name { continue }
      if spans[slot].has(pin.value) {
        spans[slot] = span.point(pin.value)
        is_held = true
      } else {
        variable.range = Range { low: :number(1), high: :number(0) }
      }
    }

    if not is_held { fail NoTestFits {} }
  }

  spans
}
