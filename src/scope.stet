// The names that a line has introduced so far, and which of them a bound may mention.
import ./layout { Variable }
import ./span { Span }

pub type Scope {
  pub readonly variables: List<Variable> = [],
  pub readonly known: List<Size> = [],  // The slots of those that a bound may mention.
  in_use: List<Name> = [],
  // These were read in an alternative that has ended.
  pub readonly alternative_slots: Set<Size> = Set(),
}
  claim every slot, variable in @variables { variable.range.is_before(slot) }
  claim every slot in @known { slot < @variables.size }

// An array or a word is a sequence.
pub type Name { text: Text, is_sequence: Bool }

pub type Refusal = unread | not_a_number | not_a_string | in_ended_block | in_ended_alternative

pub fn Refusal.explain(self, name: Str) -> Text {
  match self {
    :unread => "{name} hasn't been read yet, and a bound may only mention earlier values"
    :not_a_number => "{name} isn't a single number"
    :not_a_string => "{name} can only be the length of a string"
    :in_ended_block => "{name} is read in a block that has ended, so it has no one value here"
    :in_ended_alternative =>
      "{name} is read in an alternative that has ended, so it has no value here"
  }
}

pub fn Scope.new() -> Scope { Scope {} }

pub fn Scope.has_name(self, name: Str) -> Bool { @in_use.any(used => used.text == name) }

pub fn Scope.spans(self) -> List<Span> { @variables.map(variable => variable.span) }

// Returns the new variable's slot.
pub fn Scope.add_variable(edit self, take variable: Variable) -> Size {
  proved require variable.range.uses_only(@known)

  slot = @variables.size
  @in_use.push(Name { text: variable.name, is_sequence: false })
  @variables.push(variable)
  @known.push(slot)
  slot
}

// Adds the name of an array or a word.
pub fn Scope.add_sequence(edit self, name: Str) {
  @in_use.push(Name { text: name, is_sequence: true })
}

// Forgets the values of a block that has ended, given how many were known before it.
pub fn Scope.leave_block(edit self, known_before: Size) { @known.truncate(known_before) }

// Forgets the values of an alternative that has ended, given the scope before it. Returns its
// names, which the choice's other alternatives may use again.
pub fn Scope.leave_alternative(edit self, before: Scope) -> List<Name> {
  proved require before.known.is_prefix_of(@known)
  claim @known == before.known and @variables == old @variables

  @known.truncate(before.known.size)
  for slot in before.variables.size..@variables.size { @alternative_slots.add(slot) }
  @in_use.split_off(before.in_use.size)
}

// Once a choice has ended, its alternatives' names are in use like any others.
pub fn Scope.leave_choice(edit self, take names: List<Name>) { @in_use.append(names) }

// Returns the scope of a sum, which may mention values from blocks and choices that have ended.
pub fn Scope.for_sum(self) -> Scope {
  Scope { ..self, known: List.filled_by(@variables.size, slot => slot) }
}

// Returns the slot of a variable that has been read by now.
pub fn Scope.find(self, name: Str) -> Size {
  claim if succeeds { @known.has(result) and @variables[result].name == name }

  if @known.first_where(slot => @variables[slot].name == name) is some(slot) { return slot }
  if @in_use.has(Name { text: name, is_sequence: true }) { fail Refusal.not_a_number }
  ended = @variables.find_where(variable => variable.name == name) else {
    fail if @has_name(name.trim_chars("|")) { Refusal.not_a_string } else { Refusal.unread }
  }

  fail if @alternative_slots.has(ended) {
    Refusal.in_ended_alternative
  } else {
    Refusal.in_ended_block
  }
}
