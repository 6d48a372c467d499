// The names that a line has introduced so far, and which of them a bound may mention.
import ./layout { Variable }
import ./span { Span }

pub type Scope {
  pub readonly variables: List<Variable> = [],
  pub readonly known: List<Size> = [],  // The slots of those that a bound may mention.
  sequences: List<Text> = [],
}
  claim every slot, variable in @variables { variable.range.is_before(slot) }
  claim every slot in @known { slot < @variables.size }

pub type Refusal = unread | not_a_number | not_a_string | in_ended_block

pub fn Refusal.explain(self, name: Str) -> Text {
  match self {
    :unread => "{name} hasn't been read yet, and a bound may only mention earlier values"
    :not_a_number => "{name} isn't a single number"
    :not_a_string => "{name} can only be the length of a string"
    :in_ended_block => "{name} is read in a block that has ended, so it has no one value here"
  }
}

pub fn Scope.new() -> Scope { Scope {} }

pub fn Scope.has_name(self, name: Str) -> Bool {
  @sequences.has(name) or @variables.any(variable => variable.name == name)
}

pub fn Scope.spans(self) -> List<Span> { @variables.map(variable => variable.span) }

// Returns the new variable's slot.
pub fn Scope.add_variable(edit self, take variable: Variable) -> Size {
  proved require variable.range.uses_only(@known)

  slot = @variables.size
  @variables.push(variable)
  @known.push(slot)
  slot
}

// Adds the name of an array or a word.
pub fn Scope.add_sequence(edit self, name: Str) { @sequences.push(name) }

// Forgets the values of a block that has ended, given how many were known before it.
pub fn Scope.leave_block(edit self, known_before: Size) { @known.truncate(known_before) }

// Returns the scope of a sum, which may mention values from blocks that have ended.
pub fn Scope.for_sum(self) -> Scope {
  Scope { ..self, known: List.filled_by(@variables.size, slot => slot) }
}

// Returns the slot of a variable that has been read by now.
pub fn Scope.find(self, name: Str) -> Size {
  claim if succeeds { @known.has(result) and @variables[result].name == name }

  if @sequences.has(name) { fail Refusal.not_a_number }
  slot = @variables.find_where(variable => variable.name == name) else {
    fail if @has_name(name.trim_chars("|")) { Refusal.not_a_string } else { Refusal.unread }
  }

  if not @known.has(slot) { fail Refusal.in_ended_block }
  slot
}
