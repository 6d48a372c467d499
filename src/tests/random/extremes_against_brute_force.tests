// Compares the generator with a brute force, on random lines.
import /src/kind { Kind }
import /src/parse
import ../helpers/brute_force_lengths { Ruler, names_in }
import ../helpers/brute_force_totals { Search, rising_names }
import ../helpers/generating { generated_for }
import ../helpers/invent { Inventor }
import ../helpers/model { Model, Part }

fn counts_cases_of(parts: [Part], name: Str, summed: Str) -> Bool {
  parts.any(part => {
    :repeated(count, word, inner) = part else return false
    is_count = word == "cases" and rising_names(count).has(name)
    names_in(inner).has(summed) and (is_count or counts_cases_of(inner, name, summed))
  })
}

// Returns what a kind should make a model's first value, or none if no file is valid. It's only
// for kinds that don't draw that value at random.
fn expected_first(model: Model, kind: Kind) -> Int? {
  :row(opening) = model.parts[0] else panic("a model begins with a row")
  name = opening[0].name()
  rest = [Part.row(opening[1..])] + model.parts[1..]
  var search = Search(model), reaches = Map<Int, Int>()
  for value, outcome in search.choices(opening[0], rest) {
    if (try outcome.least()) <= search.limit {
      reaches[value] = min(try outcome.most(), search.limit)
    }
  }

  counts_cases = model.sums.first() is some(sum) and counts_cases_of(model.parts, name, sum.last)
  wants_few = counts_cases and kind is not :min | :many
  sizing = Ruler(model, kind).best_values(edit search, opening[0], rest, search.limit)
  reaches.retain((value, _) => sizing.has(value))
  if kind == :min { return reaches.keys().min() }

  best = try reaches.values().max()
  reaching = reaches.keys().filter(value => reaches[value] == best)
  if wants_few and best > 0 { return reaching.min() }
  if search.sizes.has(name) { reaches.keys().max() } else { reaching.max() }
}

fn first_value(file: Text?) -> Int? { file?.words().first()?.to_int() }

test "a test is found whenever one exists, and min and max reach the first value's true extremes" {
  var inventor = Inventor(each(10..18))
  var possible_lines = 0, impossible_lines = 0
  for seed in 0..150 {
    var model = inventor.model()
    model.sums.truncate(1)
    line = model.line()

    // A line that's rejected for an empty range may have files that never reach that range.
    found = parse.parse(line) catch _ { continue }
    if expected_first(model, :min) is none { impossible_lines += 1 } else { possible_lines += 1 }
    for kind in [Kind.min, :max] {
      first = first_value(generated_for(model, found, kind, seed))
      expect (line, model.pins, first) == (line, model.pins, expected_first(model, kind))
    }
  }

  expect possible_lines > 50 and impossible_lines > 3
}

test "without a sum, min and max take every size, and then every value, to its true extreme" {
  var inventor = Inventor(each(30..38))
  var checked = 0
  for seed in 0..100 {
    model = Model { ..inventor.model(), sums: [] }
    found = parse.parse(model.line()) catch _ { continue }
    for kind in [Kind.min, :max] {
      file = generated_for(model, found, kind, seed) else continue
      judge = model.judged(file) else panic("the test is invalid")
      about = (model.line(), model.pins, file)
      var search = Search(model), values = List<(Text, Int)>()
      for reading in judge.readings {
        match reading {
          :single(name, value) => values.push((name, value))
          :items(has_lowest, has_highest) => {
            expect (about, if kind == :max { has_highest } else { has_lowest }) == (about, true)
          }
        }
      }

      expect (about, values) == (about, Ruler(model, kind).extreme_values(edit search, model.parts))
      checked += judge.readings.size
    }
  }

  expect checked > 400
}

test "the large kinds use up a sum, with as few cases as reach it, or for many the most" {
  var inventor = Inventor(each(20..28))
  var used_up = 0, out_of_reach = 0
  for seed in 0..250 {
    has_cases = seed % 3 > 0
    var model = if has_cases { inventor.model_with_cases() } else { inventor.model() }
    model.sums.truncate(1)
    line = model.line()
    limit = model.sums.first()?.limit else continue
    found = parse.parse(line) catch _ { continue }
    var search = Search(model)
    outcome = search.outcome(model.parts)
    for kind in [Kind.large, :many, :edge, :max] {
      made = generated_for(model, found, kind, seed)
      about = (line, model.pins, kind)
      if has_cases {
        expect (about, first_value(made)) == (about, expected_first(model, kind))
      }

      file = made else continue
      if not outcome.is_smooth or Ruler(model, kind).competes_with_sum(edit search, model.parts) {
        continue
      }

      expected = min(outcome.most() else panic("a valid file exists"), limit)
      expect (about, model.judged(file)?.totals[0]) == (about, expected)
      if expected == limit { used_up += 1 } else { out_of_reach += 1 }
    }
  }

  expect used_up > 80 and out_of_reach > 30
}

test "under a sum, large, edge and max take each length as far as it can go, in some round" {
  var inventor = Inventor(each(80..88))
  var checked = 0
  for seed in 0..250 {
    var model = if seed % 3 > 0 { inventor.model_with_cases() } else { inventor.model() }
    model.sums.truncate(1)
    found = parse.parse(model.line()) catch _ { continue }
    if model.sums.is_empty() { continue }

    var search = Search(model)
    ruler = Ruler(model, :max)
    limits = ruler.limits(edit search, model.parts) else continue
    for kind in [Kind.large, :edge, :max] {
      file = generated_for(model, found, kind, seed) else panic("a test exists")
      judge = model.judged(file) else panic("the test is invalid")
      greatest = ruler.greatest_in(edit search, model.parts, judge.readings)
      reached = List.filled_by(limits.size, at => min(greatest[at], limits[at]))
      about = (model.line(), model.pins, kind, file)
      expect (about, reached) == (about, limits)
      checked += limits.size
    }
  }

  expect checked > 400
}
