// Works out where a sum is added. Alternatives may share a name, so there can be several places.
import ./expression { Expression }
import ./layout { Field, Item, Term, Variable }
import ./scoping { is_term_scoped, lasts_until }

// Returns a term for each variable that completes the names in an amount.
pub fn counted_terms(items: [Item], variables: [Variable], amount: Expression) -> List<Term> {
  claim every term in result { is_term_scoped(term, items) }

  names = names_in(amount, variables)
  var found = List<Term>()
  for last_slot, variable in variables {
    if not names.has(variable.name) { continue }
    term = Term { amount: as_known_at(items, variables, amount, last_slot), last_slot }
    slots = term.amount.slots()
    if slots.max() == last_slot and slots.all(slot => is_known_at(items, slot, last_slot)) {
      found.push(term)
    }
  }

  found
}

fn names_in(amount: Expression, variables: [Variable]) -> Set<Text> {
  Set.of(amount.slots().map(slot => variables[slot].name))
}

// Takes each name to mean the variable that has it when `later` is read, if there is one.
fn as_known_at(
  items: [Item],
  variables: [Variable],
  amount: Expression,
  later: Size,
) -> Expression {
  var meant = Map<Size, Size>()
  for slot in amount.slots() {
    meant[slot] = slot
    for other in 0..=later {
      if variables[other].name == variables[slot].name and is_known_at(items, other, later) {
        meant[slot] = other
      }
    }
  }

  amount.renamed(meant)
}

// Returns whether one of the items' variables still has its value when a later one is read.
fn is_known_at(items: [Item], slot: Size, later: Size) -> Bool {
  claim result == lasts_until(items, slot, later)

  for item in items {
    match item {
      :row(fields) => if fields.any(field => field.slot() == slot) { return true }
      :block(block) => if block.has_slot(later) and is_known_at(block.items, slot, later) {
        return true
      }
      :choice(choice) => for alternative in choice.alternatives {
        if alternative.has_slot(later) and is_known_at(alternative.items, slot, later) {
          return true
        }
      }
      :graph(_) => {}
    }
  }

  false
}

// Returns true if some alternative has all of an amount's names, and yet none of its terms. A limit
// that the line seems to put on that alternative would never be checked.
pub fn skips_an_alternative(
  items: [Item],
  variables: [Variable],
  amount: Expression,
  terms: [Term],
) -> Bool {
  lacking(items, variables, terms, [names_in(amount, variables).keys()]).has([])
}

// Each list has the names that are still lacking, on one way through the choices so far that
// completes no term. Returns those after the items.
fn lacking(
  items: [Item],
  variables: [Variable],
  terms: [Term],
  before: [List<Text>],
) -> List<List<Text>> {
  var ways = copy before
  for item in items {
    match item {
      :row(fields) => for field in fields {
        if terms.any(term => term.last_slot == field.slot()) { return [] }
        for edit way in ways { way.retain(name => not declares(field, name, variables)) }
      }
      :block(block) => ways = lacking(block.items, variables, terms, ways)
      :choice(choice) => {
        after = choice.alternatives.flat_map(each => lacking(each.items, variables, terms, ways))
        ways = Set.of(after).into_list()
      }
      :graph(_) => {}
    }
  }

  ways
}

fn declares(field: Field, name: Str, variables: [Variable]) -> Bool {
  match field {
    :number(slot) => variables[slot].name == name
    :array(array) => array.name == name
    :word(word) => word.name == name or variables[word.length_slot].name == name
  }
}
