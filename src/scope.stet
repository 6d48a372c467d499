// The names that a line has introduced so far, and which of them a bound may mention.
import ./layout { Variable }
import ./span { Span }

pub type Scope { pub readonly variables: List<Variable> }

pub type Refusal = unread

pub fn Refusal.explain(self, name: Str) -> Text {
  match self {
    :unread => "{name} hasn't been read yet, and a bound may only mention earlier values"
  }
}

pub fn Scope.new() -> Scope { Scope { variables: [] } }
pub fn Scope.has_name(self, name: Str) -> Bool { @variables.any(each => each.name == name) }
pub fn Scope.spans(self) -> List<Span> { @variables.map(variable => variable.span) }

// Returns the new variable's slot.
pub fn Scope.add_variable(edit self, take variable: Variable) -> Size {
  @variables.push(variable)
  @variables.size - 1
}

// Returns the slot of a variable that has been read by now.
pub fn Scope.find(self, name: Str) -> Size {
  @variables.find_where(variable => variable.name == name) else fail Refusal.unread
}
