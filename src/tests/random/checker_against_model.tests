// Compares the checker and the generator with the plain model, on random lines.
import random { Rng }
import /src/kind { Kind }
import /src/parse
import /src/validate
import ../helpers/generating { generated_for }
import ../helpers/invent { Inventor }
import ../helpers/model { Model }

// Replaces, adds or drops one character. Most often it changes a digit, which keeps the layout.
fn damaged(file: Str, edit rng: Rng) -> Text {
  at = rng.below(file.size + 1)
  others = if rng.below(3) == 0 { "- \n0" } else { "0123456" }
  choice = rng.below(others.size)
  added = if rng.below(8) == 0 { "" } else { others[choice..choice + 1] }
  "{file[..at]}{added}{file[min(at + min(rng.below(8), 1), file.size)..]}"
}

test "generated tests satisfy the model, and the checker judges damaged ones as it does" {
  first_seed = each(0..8)
  var inventor = if each(false, true) {
    Inventor.with_choices(first_seed)
  } else {
    Inventor(first_seed)
  }

  var made = 0, still_valid = 0, broken = 0
  for seed in 0..250 {
    model = inventor.model()
    line = model.line()
    found = parse.parse(line) catch e {
      is_for_choices = inventor.has_choices and e.message.starts_with("an alternative has all")
      expect is_for_choices
        or e.message is "this range is always empty" | "nothing can have this length"
      continue
    }

    unpinned = Model { ..model, pins: Map() }
    for kind in Kind.all {
      file = generated_for(model, found, kind, seed) else continue
      expect (line, model.pins, file, model.accepts(file)) == (line, model.pins, file, true)
      made += 1

      for _ in 0..8 {
        other = damaged(file, edit inventor.rng)
        is_valid = validate.first_violation(found, other) is none
        expect (line, other, is_valid) == (line, other, unpinned.accepts(other))
        if is_valid { still_valid += 1 } else { broken += 1 }
      }
    }
  }

  // The test would show little if most lines were skipped, or the verdicts were all alike.
  expect made > 600 and still_valid > 200 and broken > 2000
}

test "the checker and the model agree on which tests take a marked alternative" {
  var inventor = Inventor.with_choices(each(10..14))
  var taking = 0, lacking = 0
  for seed in 0..150 {
    model = Model { ..inventor.model(), pins: Map() }
    unmarked = parse.parse(model.line()) catch _ { continue }
    if unmarked.choice_count == 0 { continue }

    marked = inventor.marked(model)
    found = parse.parse(marked.line())
    for kind in Kind.all {
      file = generated_for(model, unmarked, kind, seed) else continue
      if marked.accepts(file) { taking += 1 } else { lacking += 1 }
      for other in [copy file, damaged(file, edit inventor.rng)] {
        is_valid = validate.first_violation(found, other) is none
        expect (marked.line(), other, is_valid) == (marked.line(), other, marked.accepts(other))
      }
    }
  }

  expect taking > 50 and lacking > 50
}
