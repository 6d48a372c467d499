// Compares the generator with a brute force, on random lines with choices.
import /src/kind { Kind }
import /src/parse
import ../helpers/brute_force_lengths { Ruler }
import ../helpers/brute_force_totals { Outcome, Search, taking_mark }
import ../helpers/generating { generated_for }
import ../helpers/invent { Inventor }
import ../helpers/model { Form, Judge, Model, Part, has_mark }

// Returns the parts as --only leaves them.
fn restricted(parts: [Part], only: [Text]) -> List<Part> {
  parts.map(part => match part {
    :repeated(count, word, inner) => :repeated(count, word, restricted(inner, only))
    :either(forms) => {
      has_named = forms.any(form => only.has(form.tag))
      kept = forms.filter(form => only.has(form.tag) or not has_named)
      :either(kept.map(form => Form { ..form, parts: restricted(form.parts, only) }))
    }
    else => part
  })
}

fn invented_only(seed: Int) -> List<Text> {
  match seed % 6 {
    0 => ["1"]
    1 => ["+", "pop"]
    else => []
  }
}

test "a test is found whenever one exists, and has only the alternatives that are asked for" {
  var inventor = Inventor.with_choices(each(50..58))
  var possible_lines = 0, impossible_lines = 0
  for seed in 0..100 {
    var model = if seed % 2 == 0 {
      inventor.model()
    } else {
      Inventor.with_choices(inventor.rng.below(1 << 30)).model_with_cases()
    }

    model.sums.truncate(1)
    found = parse.parse(model.line()) catch _ { continue }
    if found.choice_count == 0 { continue }

    only = invented_only(seed / 2)
    asked = Model { ..model, parts: restricted(model.parts, only) }
    var search = Search(asked)
    exists = search.outcome(asked.parts).least() is some(least) and least <= search.limit
    if exists { possible_lines += 1 } else { impossible_lines += 1 }
    for kind in Kind.all {
      file = generated_for(model, found, kind, seed, only)
      about = (model.line(), model.pins, only, kind)
      expect (about, file.map(text => asked.accepts(text)))
        == (about, if exists { true } else { none })
    }
  }

  expect possible_lines > 20 and impossible_lines > 0
}

test "a test that takes the marked form is found whenever one exists" {
  var inventor = Inventor.with_choices(each(70..78))
  var steered = 0, impossible_lines = 0
  for seed in 0..150 {
    var fresh = Inventor.with_choices(inventor.rng.below(1 << 30))
    plain = match seed % 3 {
      0 => fresh.model()
      1 => fresh.model_with_cases()
      else => fresh.model_with_queries()
    }

    unmarked = parse.parse(plain.line()) catch _ { continue }
    if unmarked.choice_count == 0 { continue }

    model = inventor.marked(plain)
    found = parse.parse(model.line())
    only = invented_only(seed / 3)
    asked = Model { ..model, parts: restricted(model.parts, only) }
    var search = Search(asked)
    may_exist = has_mark(asked.parts)
      and search.outcome(taking_mark(asked.parts)).least() is some(least)
      and least <= search.limit
    impossible_lines += Int(not may_exist)
    for kind in Kind.all {
      file = generated_for(model, found, kind, seed, only)

      // The brute force only counts the first sum.
      if file is none and model.sums.size > 1 { continue }
      about = (model.line(), model.pins, only, kind)
      expect (about, file.map(text => asked.accepts(text)))
        == (about, if may_exist { true } else { none })
      steered += Int(file is not none and file != generated_for(plain, unmarked, kind, seed, only))
    }
  }

  expect steered > 40 and impossible_lines > 10
}

// A generated block of queries, with what each alternative can add to the sum there.
data Queries {
  judge: Judge,
  tags: List<Text>,
  marked: List<Text>,
  outcomes: Map<Text, Outcome>,
  limit: Int,
}

// The outcomes are of just the alternatives that fit the values before the block.
fn Queries.new(model: Model, file: Str) -> Queries {
  :repeated(_, _, [:either(forms)]) = model.parts[1] else panic("the queries come second")
  judge = model.judged(file) else panic("the test is invalid")
  var search = Search(model), outcomes = Map<Text, Outcome>()
  search.values = judge.picks[0].values
  for form in forms {
    outcome = search.form_outcome(form)
    if outcome.least() is not none { outcomes[form.tag] = outcome }
  }

  marked = forms.filter(form => form.is_marked).map(form => form.tag)
  Queries { judge, tags: forms.map(form => form.tag), marked, outcomes, limit: search.limit }
}

fn Queries.cost(self, tag: Str) -> Int { @outcomes[tag].least() else panic("it fits") }

// Returns the least that the sum can be after some more rounds, which include certain tags.
fn Queries.least_total(self, spent: Int, rounds: Int, included: [Text]) -> Int {
  cheapest = @outcomes.keys().map(tag => @cost(tag)).min() else panic("one fits")
  spent + included.sum(tag => @cost(tag)) + (rounds - included.size) * cheapest
}

fn Queries.has_room_for_all(self) -> Bool {
  picks = @judge.picks
  picks.size >= @tags.size
    and @least_total(picks[0].totals[0], picks.size, @outcomes.keys()) <= @limit
}

// Returns the tags that min and max should take, given what their earlier rounds added.
fn Queries.tags_in_turn(self) -> List<Text> {
  var next = 0, found = List<Text>()
  for round, pick in @judge.picks {
    order = @tags[next..] + @tags[..next]
    tag = order.first_where(each => {
      rounds = @judge.picks.size - round
      included = [each] + @marked.filter(owed => owed != each and not found.has(owed))
      @outcomes.has(each)
        and included.size <= rounds
        and @least_total(pick.totals[0], rounds, included) <= @limit
    }) else panic("none fits")

    next = (@tags.find(tag) else 0) + 1
    found.push(tag)
  }

  found
}

// README.md doesn't promise to use up a sum that a size competes with, and the judge doesn't say
// which of a nested choice's alternatives were taken.
fn Queries.can_use_up(self, model: Model, kind: Kind) -> Bool {
  :repeated(_, _, [:either(forms)]) = model.parts[1] else panic("the queries come second")
  is_summed = @outcomes.any((_, outcome) => outcome.most() != 0)
  is_summed and not model.line().contains("; either") and forms.all(form => {
    var search = Search(model)
    search.values = @judge.picks[0].values
    ruler = Ruler(Model { ..model, parts: [model.parts[0]] + form.parts }, kind)
    not ruler.competes_with_sum(edit search, form.parts)
  })
}

test "a block has every type that there's room for, in turn for min and max, and uses up its sum" {
  var inventor = Inventor.with_choices(each(60..68))
  var roomy = 0, tight = 0, used_up = 0, marker = Inventor(0)
  is_marked = each(false, true)
  for seed in 0..150 {
    var model = inventor.model_with_queries()
    if is_marked {
      :repeated(_, _, [:either(forms)]) = edit model.parts[1] else panic("the queries come second")
      forms[marker.rng.below(forms.size)].is_marked = true
    }

    found = parse.parse(model.line()) catch _ { continue }
    only = invented_only(seed)
    asked = Model { ..model, parts: restricted(model.parts, only) }
    for kind in Kind.all {
      file = generated_for(model, found, kind, seed, only) else continue
      about = (model.line(), model.pins, only, kind, file)
      queries = Queries(asked, file)
      taken = queries.judge.picks.map(pick => pick.tag)
      if queries.has_room_for_all() {
        expect (about, Set.of(taken)) == (about, Set.of(queries.outcomes.keys()))
        roomy += 1
      } else {
        tight += 1
      }

      // A negative term would make the judge's totals less than the generator's.
      if not queries.outcomes.all((_, outcome) => outcome.is_smooth) { continue }
      if kind is :min | :max { expect (about, taken) == (about, queries.tags_in_turn()) }
      if kind is :large | :many | :edge | :max and queries.can_use_up(asked, kind) {
        most = taken.sum(tag => queries.outcomes[tag].most() else 0)
        expect (about, queries.judge.totals[0]) == (about, min(most, queries.limit))
        used_up += Int(queries.judge.totals[0] == queries.limit)
      }
    }
  }

  expect roomy > 200 and tight > 50 and used_up > 30
}
