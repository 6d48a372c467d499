// The kinds of test that can be generated, and what each wants of a line's variables.
import ./draw { Aim }
import ./expression { Expression }
import ./layout { Field, Item, Layout }

// Under a limit on a sum, a kind that `packs` has as few test cases as can use it up, and gives
// each as much as it can take. The others share the limit evenly.
pub table Kind | sizes: Aim | values: Aim | packs: Bool {
  min          | :lowest    | :lowest     | false
  small        | :near_zero | :near_zero  | false
  random       | :anywhere  | :anywhere   | false
  large        | :highest   | :anywhere   | true
  many         | :highest   | :anywhere   | false
  edge         | :highest   | :near_ends  | true
  max          | :highest   | :highest    | true
}

// The other kinds mix a choice's alternatives at random.
pub fn Kind.takes_turns(self) -> Bool { self is :min | :max }

// These kinds have the greatest sizes, but other values that vary.
pub fn Kind.spreads(self) -> Bool { @sizes == :highest and @values != :highest }

// Returns the slots of the variables that may make a test larger, or a sum. The others are only
// values.
pub fn size_slots(layout: Layout) -> Set<Size> { slots_that_raise(layout, sizes_and_terms(layout)) }

// Returns whether a size or a sum mentions a variable, or mentions one whose bounds lead to it.
pub fn leads_to_size(layout: Layout, slot: Size) -> Bool {
  var slots = Set.of(sizes_and_terms(layout).flat_map(size => size.slots()))
  for later, variable in reverse layout.variables {
    if slots.has(later) {
      slots.extend(variable.range.low.slots() + variable.range.high.slots())
    }
  }

  slots.has(slot)
}

// Returns the slots of the variables that make a test larger, whatever they do to a sum.
pub fn bulk_slots(layout: Layout) -> Set<Size> { slots_that_raise(layout, sizes_in(layout.items)) }

// Returns the slots of the variables that settle a side of a summed product, and make it longer by
// being low, as the near corner of a rectangle does if it's read after the far one.
pub fn stretching_slots(layout: Layout) -> Set<Size> {
  var slots = Set<Size>()
  for term in layout.totals.flat_map(total => total.terms) {
    sides = term.amount.factors().filter(side => not side.slots().is_empty())
    if sides.size < 2 { continue }
    for side in sides {
      slots.extend(side.slots().filter(slot => side.last_sign(slot) == -1))
    }
  }

  slots
}

// Returns some totals, with those that add up a length or a count before the others.
pub fn lengths_first(layout: Layout, totals: [Size]) -> List<Size> {
  if totals.size < 2 { return totals }

  sizes = sizes_in(layout.items)
  totals.sorted_by(total => not layout.totals[total].terms.any(term => sizes.has(term.amount)))
}

// Returns whether raising a variable gives more of the test cases that another is read in.
pub fn counts_cases(items: [Item], slot: Size, inner: Size) -> Bool {
  items.any(item => {
    if item is :choice(choice) {
      return choice.alternatives.any(each => counts_cases(each.items, slot, inner))
    }

    :block(block) = item else return false
    is_count = block.is_cases and growing_slots(block.count).has(slot)
    block.has_slot(inner) and (is_count or counts_cases(block.items, slot, inner))
  })
}

fn slots_that_raise(layout: Layout, sizes: [Expression]) -> Set<Size> {
  var slots = Set.of(sizes.flat_map(size => growing_slots(size)))

  // A size can only be as large as its upper bound, which mentions only earlier variables.
  for slot, variable in reverse layout.variables {
    if slots.has(slot) { slots.extend(growing_slots(variable.range.high)) }
  }

  slots
}

fn sizes_and_terms(layout: Layout) -> List<Expression> {
  sizes_in(layout.items) + layout.totals.flat_map(total => total.terms.map(term => term.amount))
}

fn sizes_in(items: [Item]) -> List<Expression> {
  items.flat_map(item => match item {
    :row(fields) => fields.flat_map(field => sizes_of(field))
    :block(block) => [block.count] + sizes_in(block.items)
    :graph(graph) => [graph.vertices, graph.edges]
    :choice(choice) => choice.alternatives.flat_map(alternative => sizes_in(alternative.items))
  })
}

fn sizes_of(field: Field) -> List<Expression> {
  match field {
    :number(_) => []
    :word(word) => [:variable(word.length_slot)]
    :array(array) => if array.is_distinct {
      [array.length, array.range.high]
    } else {
      [array.length]
    }
  }
}

// Leaves out what's subtracted or divided by, since raising that makes the expression smaller.
fn growing_slots(size: Expression) -> List<Size> {
  match size {
    :number(_) => []
    :variable(slot) => [slot]
    :binary(:subtract | :divide, left, _) => growing_slots(left)
    :binary(_, left, right) => growing_slots(left) + growing_slots(right)
  }
}
