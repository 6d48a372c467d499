// What a line of shorthand says about a test file, once it has been parsed.
import ./expression { Range }
import ./span { Span }

pub data Layout {
  variables: List<Variable>,  // These are in the order that they're read.
  items: List<Item>,
}

// A single number that later bounds may mention.
pub data Variable {
  name: Text,
  range: Range,
  span: Span,  // This holds every value that the variable can have, in any test.
}

pub type Item =
  | row(List<Field>)  // One line of the file.

pub type Field = | number(slot: Size)
