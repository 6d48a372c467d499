// Runs the real generator, for the tests of it.
import /src/generate { Request }
import /src/kind { Kind }
import /src/layout { Layout }
import /src/parse
import /src/restrict { LeavesOut, NoTestFits, Pin }
import ./model { Model }

const usual_max_bytes = 1_000_000

pub fn generated(
  layout: Layout,
  kind: Kind,
  seed: Int = 1,
  pins: [Pin] = [],
  only: [Text] = [],
  max_bytes: Size = usual_max_bytes,
) -> Text {
  file = generate.generate(layout, Request { kind, seed, max_bytes, pins, only })
  file.into_text() else panic("a test is ASCII")
}

// Like `generated`, with a model's pins. `parsed` is its line. Returns none if no test fits.
pub fn generated_for(
  model: Model,
  parsed: Layout,
  kind: Kind,
  seed: Int,
  only: [Text] = [],
) -> Text? {
  pins = model.pins.map((name, value) => {
    slot = parsed.variables.find_where(variable => variable.name == name)
    Pin { slot: slot else panic("a pin names one of the line's values"), value }
  })

  generated(parsed, kind, seed, pins, only) catch NoTestFits(_) | LeavesOut(_) { return none }
}

// Like `generated`, for a line that's yet to be parsed.
pub fn made(
  line: Str,
  kind: Kind,
  seed: Int = 1,
  pins: [Pin] = [],
  max_bytes: Size = usual_max_bytes,
) -> Text {
  generated(parse.parse(line), kind, seed, pins, max_bytes: max_bytes)
}

pub fn made_lines(line: Str, kind: Kind, seed: Int = 1) -> List<Text> {
  made(line, kind, seed).lines().map(each => "{each}")
}

// Returns the test's lines, joined by slashes.
pub fn shown(line: Str, kind: Kind, seed: Int = 1, pins: [Pin] = []) -> Text {
  made(line, kind, seed, pins).lines().join("/")
}

pub fn numbers(file: Str) -> List<Int> {
  file.words().map(word => word.to_int() else panic("not a number"))
}
