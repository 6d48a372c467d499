// The names that a line has introduced so far, and which of them a bound may mention.
import ./layout { Variable }
import ./span { Span }

pub type Scope { pub readonly variables: List<Variable>, sequences: List<Text> }

pub type Refusal = unread | not_a_number

pub fn Refusal.explain(self, name: Str) -> Text {
  match self {
    :unread => "{name} hasn't been read yet, and a bound may only mention earlier values"
    :not_a_number => "{name} isn't a single number"
  }
}

pub fn Scope.new() -> Scope { Scope { variables: [], sequences: [] } }

pub fn Scope.has_name(self, name: Str) -> Bool {
  @sequences.has(name) or @variables.any(variable => variable.name == name)
}

pub fn Scope.spans(self) -> List<Span> { @variables.map(variable => variable.span) }

// Returns the new variable's slot.
pub fn Scope.add_variable(edit self, take variable: Variable) -> Size {
  @variables.push(variable)
  @variables.size - 1
}

// Adds the name of an array or a word.
pub fn Scope.add_sequence(edit self, name: Str) { @sequences.push(name) }

// Returns the slot of a variable that has been read by now.
pub fn Scope.find(self, name: Str) -> Size {
  if @sequences.has(name) { fail Refusal.not_a_number }
  @variables.find_where(variable => variable.name == name) else fail Refusal.unread
}
