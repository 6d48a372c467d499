// Writes arithmetic as a problem statement would.
import ./expression { Expression }
import ./layout { Variable }

pub table Notation | fence: Str | at_most: Str | times: Str | floor_open: Str | floor_close: Str {
  plain            | ""         | "≤"          | "·"        | "⌊"             | "⌋"
  latex            | "$"        | `\le`        | ` \cdot `  | `\lfloor `      | ` \rfloor`
}

// How tightly a formula holds together, from loosest to tightest.
type Binding = sum | product | power | atom

type Formula { text: Text, binding: Binding }

// Returns the formula without the fences that go around it in a sentence.
pub fn Notation.write(self, written: Expression, variables: [Variable]) -> Text {
  @formula(written, variables).text
}

pub fn Notation.symbol(self, name: Str) -> Text {
  bare = name.trim_chars("|")
  if self == :plain or bare.size == 1 { return name }
  name.replace(bare, "\\mathit\{{bare.replace("_", `\_`)}}")
}

// Writes a tag, or a character of a string's alphabet.
pub fn Notation.literal(self, text: Str) -> Text {
  if self == :plain { return "\"{text}\"" }

  var escaped = ""
  for at, letter in text.bytes {
    // A command's name mustn't run into what follows it.
    if at > 0 and text[at - 1] is '\\' | '^' | '~' { escaped += `{}` }
    escaped.add(match letter {
      '#' | '$' | '%' | '&' | '_' | '{' | '}' => "\\{Char(letter)}"
      '\\' => `\textbackslash`
      '^' => `\textasciicircum`
      '~' => `\textasciitilde`
      else => "{Char(letter)}"
    })
  }

  "\\texttt\{{escaped}}"
}

pub fn Notation.letter(self, letter: u8) -> Text { @literal("{Char(letter)}") }

fn Notation.formula(self, written: Expression, variables: [Variable]) -> Formula {
  match written {
    :number(value) => @number(value)
    :variable(slot) => Formula { text: @symbol(variables[slot].name), binding: :atom }
    :binary(operator, first, second) => {
      left = @formula(first, variables)
      right = @formula(second, variables)
      match operator {
        :subtract if first == :number(0) => Formula {
          text: "-{right.after_sign(:product)}",
          binding: :product,
        }
        :add => Formula { text: "{left.text} + {right.after_sign(:sum)}", binding: :sum }
        :subtract => Formula { text: "{left.text} - {right.after_sign(:product)}", binding: :sum }
        :multiply => @product(left, right)
        :divide => {
          quotient = "{left.within(:product)} / {right.within(:power)}"
          Formula { text: "{@floor_open}{quotient}{@floor_close}", binding: :atom }
        }
        :power => @power(left, right)
        :least => @call("min", left, right)
        :greatest => @call("max", left, right)
      }
    }
  }
}

// A digit followed by four or more zeros is written with a power of ten.
fn Notation.number(self, value: i128) -> Formula {
  digits = "{value}"
  zeros = digits.size - 1
  if zeros < 4 or digits.count("0") != zeros { return atom(digits) }

  ten_to_the = @power(atom("10"), atom("{zeros}"))
  if digits[0] == '1' { ten_to_the } else { @product(atom(digits[..1]), ten_to_the) }
}

fn Notation.product(self, left: Formula, right: Formula) -> Formula {
  Formula { text: "{left.within(:product)}{@times}{right.after_sign(:product)}", binding: :product }
}

fn Notation.power(self, base: Formula, exponent: Formula) -> Formula {
  raised = if self == :latex { "\{{exponent.text}}" } else { exponent.within(:atom) }
  Formula { text: "{base.within(:atom)}^{raised}", binding: :power }
}

fn Notation.call(self, function: Str, left: Formula, right: Formula) -> Formula {
  atom("{if self == :latex { `\` } else { "" }}{function}({left.text}, {right.text})")
}

fn atom(text: Str) -> Formula { Formula { text, binding: :atom } }

// Returns the text, in parentheses if it's looser than its place needs.
fn Formula.within(self, needed: Binding) -> Text {
  if Int(@binding) < Int(needed) { "({@text})" } else { @text }
}

// Like `within`, and also keeps two signs from meeting.
fn Formula.after_sign(self, needed: Binding) -> Text {
  if @text.starts_with("-") { "({@text})" } else { @within(needed) }
}
