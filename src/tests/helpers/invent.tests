// Makes up lines for the model. Their numbers are small enough for a brute force.
import random { Rng }
import ./model { Bound, Entry, Form, Model, Part, Sum, form_lists }

// A brute force tries every combination of the values that are known at once.
const crowded = 6

pub type Inventor {
  pub rng: Rng,
  pub readonly has_choices: Bool = false,
  name_count: Int = 0,
  extents: Map<Text, (Int, Int)> = Map(),  // The least and the greatest that each value can be.
  scopes: List<List<Text>> = [],           // The values that are known as each one is read.
}

pub fn Inventor.new(seed: Int) -> Inventor { Inventor { rng: random.new(seed) } }

pub fn Inventor.with_choices(seed: Int) -> Inventor {
  Inventor { rng: random.new(seed), has_choices: true }
}

fn Inventor.one_of(edit self, choices: [Str]) -> Text { choices[@rng.below(choices.size)] }
fn Inventor.name_from(edit self, known: [Text]) -> Text { known[@rng.below(known.size)] }

// Tries every value of every name in a bound, and returns its least and greatest.
fn Inventor.extent(self, bound: Bound) -> (Int, Int) {
  var choices: List<Map<Text, Int>> = [Map()]
  for name in bound.names() {
    (low, high) = @extents[name]
    choices = choices.flat_map(values => List.filled_by(max(high - low + 1, 1), step => {
      var more = copy values
      more[name] = low + step
      more
    }))
  }

  found = choices.map(values => bound.value(values)).sorted()
  (found[0], found[found.size - 1])
}

// Where there are choices, a name may have other values in another alternative.
fn Inventor.at_least(self, bound: Bound, least: Int) -> Bound {
  if not @has_choices and @extent(bound).0 >= least {
    bound
  } else {
    :joined("max", bound, :fixed(least))
  }
}

// Joins a bound to a number or a known value that it doesn't mention yet, by any operator.
fn Inventor.extended(edit self, bound: Bound, known: [Text]) -> Bound {
  others = known.filter(name => not bound.names().has(name))
  var left = copy bound, right = Bound.fixed(@rng.between(1, 3))
  if others.size > 0 and @rng.below(3) > 0 { right = :named(@name_from(others)) }
  if @rng.below(2) == 0 { swap(edit left, edit right) }
  match @one_of(["+", "-", "*", "/", "^", "min", "max"]) {
    "/" => :joined("/", left, @at_least(right, 1))
    "^" => :joined("^", @at_least(left, 0), :joined("min", @at_least(right, 0), :fixed(2)))
    sign => :joined(sign, left, right)
  }
}

// Returns a formula that mentions `name`, and stays from `least` to `most`.
fn Inventor.formula(edit self, name: Str, known: [Text], least: Int, most: Int) -> Bound {
  for _ in 0..10 {
    var bound = Bound.named(name)
    match @rng.below(8) {
      0 | 1 | 2 => {}
      3 => bound = :joined(@one_of(["+", "-"]), bound, :fixed(1))
      4 => bound = :joined("-", :fixed(4), bound)
      5 | 6 => bound = @extended(bound, known)
      else => bound = @extended(@extended(bound, known), known)
    }

    (low, high) = @extent(bound)
    if least <= low and high <= most { return bound }
  }

  :named(name)
}

fn Inventor.bound(edit self, known: [Text], low: Int, high: Int) -> Bound {
  if known.is_empty() or @rng.below(2) == 0 { return :fixed(@rng.between(low, high)) }
  @formula(@name_from(known), known, -4, 7)
}

fn Inventor.declare(edit self, name: Str, low: Bound, high: Bound, edit known: List<Text>) {
  @extents[name] = (@extent(low).0, @extent(high).1)
  known.push(name)
  @scopes.push(known)
}

fn Inventor.new_name(edit self) -> Text {
  @name_count += 1
  "v{@name_count}"
}

// A row always begins with a number if `opens`, so that what follows has something to mention.
fn Inventor.row(edit self, opens: Bool, edit known: List<Text>) -> Part {
  var entries = List<Entry>()
  loop {
    name = @new_name()
    (low, high) = (@bound(known, 0, 2), @bound(known, 2, 5))
    choice = if opens and entries.is_empty() { 0 } else { @rng.below(4) }
    match choice {
      0 | 1 => {
        names: List<Text> = if @rng.below(6) == 0 { [name, @new_name()] } else { [name] }
        for each in names {
          entries.push(:scalar(each, low, high))
          @declare(each, low, high, edit known)
        }
      }
      2 => {
        rules = @one_of(["", "sorted", "distinct", "sorted distinct"])
        entries.push(:list("{name}a", @bound(known, 0, 4), low, high, rules))
      }
      else => {
        shortest = if @rng.below(3) == 0 { high } else { low }
        entries.push(:letters("{name}s", shortest, high))
        @declare("|{name}s|", @at_least(shortest, 0), high, edit known)
      }
    }

    if @rng.below(3) > 0 or known.size >= crowded { return :row(entries) }
  }
}

fn Inventor.network(edit self, known: [Text]) -> Part {
  sort = @one_of(["tree", "graph", "connected graph"])
  (vertices, edges) = (@bound(known, 2, 5), @bound(known, 0, 4))
  if @rng.below(2) == 0 { return :network(sort, vertices, edges, none) }
  :network(sort, vertices, edges, (@bound(known, 0, 2), @bound(known, 2, 5)))
}

fn Inventor.parts(edit self, around: [Text], depth: Int) -> List<Part> {
  var known = copy around
  var parts: List<Part> = [@row(true, edit known)]
  for _ in 0..@rng.below(4) {
    if known.size >= crowded { break }
    if @has_choices and depth < 2 and @rng.below(3) == 0 {
      parts.push(@either(known, depth))
      continue
    }

    choice = @rng.below(if depth < 2 { 7 } else { 5 })
    parts.push(match choice {
      0..=3 => @row(false, edit known)
      4 => @network(known)
      else => :repeated(@bound(known, 0, 4), @one_of(["cases", "times"]), @parts(known, depth + 1))
    })
  }

  parts
}

// The alternatives all begin with the same names.
fn Inventor.either(edit self, around: [Text], depth: Int) -> Part {
  var tags: List<Text> = ["1", "2", "01", "+", "pop"], forms = List<Form>()
  @rng.shuffle(edit tags)
  first_name = @name_count
  var last_name = first_name
  for tag in tags[..@rng.between(2, 4)] {
    @name_count = first_name
    var known = copy around
    parts: List<Part> = match @rng.below(8) {
      0 => [:row([])]
      1 => [Part.row([])] + @parts(known, depth + 1)
      2 => @parts(known, depth + 1)
      else => [@row(false, edit known)]
    }

    forms.push(Form { tag, parts })
    last_name = max(last_name, @name_count)
  }

  @name_count = last_name
  :either(forms)
}

fn Inventor.sum(edit self, limit_below: Int) -> Sum {
  known = copy @scopes[@rng.below(@scopes.size)]
  last = known[known.size - 1]
  Sum { term: @formula(last, known, -9, 30), last, limit: @rng.below(limit_below) }
}

fn Inventor.pins(edit self) -> Map<Text, Int> {
  var pins = Map<Text, Int>()
  while @rng.below(4) == 0 {
    name = @name_from(copy @scopes[@rng.below(@scopes.size)])
    (low, high) = @extents[name]
    pins[name] = @rng.between(low, max(low, high))
  }

  pins
}

pub fn Inventor.model(edit self) -> Model {
  @scopes.clear()
  @extents.clear()
  parts = @parts([], 0)
  sums = List.filled_by(@rng.below(3), _ => @sum(12))
  Model { parts, sums, pins: @pins() }
}

// Returns a model of the usual shape: a count of test cases, the cases, and a sum over them.
pub fn Inventor.model_with_cases(edit self) -> Model {
  (low, high) = (Bound.fixed(@rng.below(3)), Bound.fixed(@rng.between(3, 6)))
  var known = List<Text>()
  @declare("t", low, high, edit known)
  @scopes.clear()

  count: Bound = if @rng.below(5) == 0 { :joined("+", :named("t"), :fixed(1)) } else { :named("t") }
  if @rng.below(4) > 0 { known.clear() }
  parts: List<Part> = [:row([:scalar("t", low, high)]), :repeated(count, "cases", @parts(known, 1))]
  sum = @sum(30)
  Model { parts, sums: [sum], pins: @pins() }
}

// Returns a model with some values, a block that holds only a choice, and a sum over that.
pub fn Inventor.model_with_queries(edit self) -> Model {
  var known = List<Text>()
  opening = @row(true, edit known)
  outer_scopes = @scopes.size
  choice = @either(known, 1)
  if @scopes.size > outer_scopes { @scopes.remove_range(0, outer_scopes) }
  queries = Part.repeated(:fixed(@rng.between(2, 9)), "times", [choice])
  sum = @sum(20)
  pins = @pins()
  @scopes.clear()
  Model { parts: [opening, queries], sums: [sum], pins }
}

// Returns a model with one of its forms marked, if it has any.
pub fn Inventor.marked(edit self, model: Model) -> Model {
  var forms_before = @rng.below(max(form_lists(model.parts).sum(forms => forms.size), 1))
  var parts = copy model.parts
  mark(edit parts, edit forms_before)
  Model { ..model, parts }
}

fn mark(edit parts: List<Part>, edit forms_before: Int) {
  for edit part in parts {
    match edit part {
      :repeated(_, _, inner) => mark(edit inner, edit forms_before)
      :either(forms) => for edit form in forms {
        form.is_marked = forms_before == 0
        forms_before -= 1
        mark(edit form.parts, edit forms_before)
      }
      else => {}
    }
  }
}

// Returns a value for each name in the latest model, for which all of its bounds have an answer.
pub fn Inventor.some_values(edit self) -> Map<Text, Int> {
  var values = Map<Text, Int>()
  for name, (low, high) in @extents { values[name] = @rng.between(low, high) }
  values
}
