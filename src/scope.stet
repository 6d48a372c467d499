// The names that a line has introduced so far, and which of them a bound may mention.
import ./layout { Variable }
import ./span { Span }

// A block's path lists the blocks around it and then itself, each by its offset in the line.
pub type Scope {
  pub readonly variables: List<Variable> = [],
  paths: List<List<Size>> = [],  // The block that each variable is read in.
  sequences: List<Text> = [],
  path: List<Size> = [],
  sees_ended_blocks: Bool = false,
}
  claim every slot, variable in @variables { variable.range.is_before(slot) }

pub type Refusal = unread | not_a_number | not_a_string | in_ended_block

pub fn Refusal.explain(self, name: Str) -> Text {
  match self {
    :unread => "{name} hasn't been read yet, and a bound may only mention earlier values"
    :not_a_number => "{name} isn't a single number"
    :not_a_string => "{name} can only be the length of a string"
    :in_ended_block => "{name} is read in a block that has ended, so it has no one value here"
  }
}

pub fn Scope.new() -> Scope { Scope {} }

pub fn Scope.has_name(self, name: Str) -> Bool {
  @sequences.has(name) or @variables.any(variable => variable.name == name)
}

pub fn Scope.spans(self) -> List<Span> { @variables.map(variable => variable.span) }

// Returns the new variable's slot.
pub fn Scope.add_variable(edit self, take variable: Variable) -> Size {
  proved require variable.range.is_before(@variables.size)

  @variables.push(variable)
  @paths.push(@path)
  @variables.size - 1
}

// Adds the name of an array or a word.
pub fn Scope.add_sequence(edit self, name: Str) { @sequences.push(name) }

pub fn Scope.enter_block(edit self, offset: Size) { @path.push(offset) }
pub fn Scope.leave_block(edit self) { _ = @path.pop() }
pub fn Scope.is_in_block(self) -> Bool { not @path.is_empty() }

// Returns the scope of a sum, which may mention values from blocks that have ended.
pub fn Scope.for_sum(self) -> Scope { Scope { ..self, sees_ended_blocks: true } }

// Returns whether one variable still has its value when a later one is read.
pub fn Scope.is_known_at(self, slot: Size, later: Size) -> Bool {
  encloses(@paths[slot], @paths[later])
}

// Returns the slot of a variable that has been read by now.
pub fn Scope.find(self, name: Str) -> Size {
  claim if succeeds { result < @variables.size and @variables[result].name == name }

  if @sequences.has(name) { fail Refusal.not_a_number }
  slot = @variables.find_where(variable => variable.name == name) else {
    fail if @has_name(name.trim_chars("|")) { Refusal.not_a_string } else { Refusal.unread }
  }

  if not (@sees_ended_blocks or encloses(@paths[slot], @path)) { fail Refusal.in_ended_block }
  slot
}

fn encloses(outer: [Size], inner: [Size]) -> Bool { inner.first_items(outer.size) == outer }
