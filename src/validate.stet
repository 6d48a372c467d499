// Checks a test file against a layout.
import ./layout { Field, Item, Layout }
import ./reader { Reader, Violation }

type Checker {
  layout: read Layout,
  input: Reader,
  values: List<i128>,  // The latest value of each variable.
}

// Returns the first thing that's wrong with the file, or none if it's valid.
pub fn first_violation(layout: Layout, file: [u8]) -> Violation? {
  values = List.filled(layout.variables.size, i128(0))
  var checker = Checker { layout, input: Reader(file), values }
  {
    checker.items(layout.items)
    checker.input.end_file()
  } catch violation {
    return violation
  }

  none
}

fn Checker.items(edit self, items: [Item]) {
  for item in items {
    match item {
      :row(fields) => {
        for field in fields { @field(field) }
        @input.end_line()
      }
    }
  }
}

fn Checker.field(edit self, field: Field) {
  match field {
    :number(slot) => {
      variable = @layout.variables[slot]
      @values[slot] = @input.number(variable.range.value(@values), () => variable.name)
    }
  }
}
