// Generates a test file from a layout and a seed.
import random { Rng }
import ./draw { Aim }
import ./fitting
import ./kind { Kind }
import ./layout { Array, Alternative, Block, Choice, Field, Graph, Item, Layout, Word, choices_in }
import ./plan { Charge, Plan, due_alternative }
import ./reach { Reach }
import ./restrict { LeavesOut, NoTestFits, Pin }
import ./room { Room }
import ./roster { Price, Roster }
import ./slots { budget_slot, last_round_offset, widest_spans }
import ./solver { Rule, quick_max_steps }
import ./span { Span }
import ./turn { Turn }
import ./validate
import ./validity
import ./writer { Writer }

part attempts, awaiting, choosing, queries, requiring

pub data Request {
  kind: Kind,
  seed: Int,
  max_bytes: Size,
  pins: List<Pin> = [],
  only: List<Text> = [],  // These are tags.
}

type Generator {
  layout: read Layout,
  kind: Kind,
  size_slots: Set<Size>,
  bulk_slots: Set<Size>,
  stretching_slots: Set<Size>,
  methods: Map<Size, Method> = Map(),  // A variable's is worked out when it's first read.
  widest: List<Span>,  // The span of each slot before anything has been chosen.
  values: List<i128>,  // The latest value of each variable.
  spent: List<i128>,  // What has been added to each total.
  ceilings: List<i128>,  // The next choice can't take a total above this.
  reserves: List<i128>,  // The innermost block keeps this much of each for every later round.
  paces: List<Pace>,  // There is one for each total.
  turns: List<Turn>,  // There is one for each choice.
  chances: Int = 0,  // This many choices so far have had an alternative that adds to a total.
  has_required: Bool = false,  // The alternative that's marked `at least once` has been taken.
  // These say whether each summed alternative had room for its longest, when it first came.
  had_room: List<Bool> = [],
  choice_rng: Rng,
  rng: Rng,
  leeway_rng: Rng,  // This is separate, so that drawing a value again shifts no other draw.
  out: Writer,
}

// How a variable's value is chosen. It suits just the plan that it was worked out from.
type Method {
  tactic: Tactic,
  room: Room?,      // It has this if its usual value could hold back a length.
  leeway: Leeway?,  // It has this if it may be drawn again.
}

// How a variable helps to use up the sums.
type Tactic =
  | ignore_sums
  | leave_room(Reach)
  | fewest_cases(List<Reach>)  // There is one for each sum over those cases.

// Finds the values of a variable that make a test just as large as its greatest does.
type Leeway { room: Room, tactic: Tactic }

// It uses no port, so neither the clock nor the machine can change what a seed gives.
pub fn generate(layout: Layout, request: Request) -> List<u8> uses nothing {
  claim if succeeds { validity.is_valid(layout, result) }

  file = build(layout, request)
  if validate.first_violation(layout, file) is some(violation) {
    panic("line {violation.line} of the generated test is invalid: {violation.message}")
  }

  file
}

fn build(full: Layout, request: Request) -> List<u8> {
  layout = Layout { ..full, items: restrict.only_tagged(full.items, request.only) }
  required = layout.required else return write_test(layout, request)
  if layout.required_depth(layout.items) is none { fail LeavesOut { tag: required.tag } }

  // Setters keep seeds in place of tests, so the mark only changes a test that lacks its form.
  usual = write_test(Layout { ..layout, required: none }, request) catch _ { [] }
  if validate.first_violation(layout, usual) is none { usual } else { write_test(layout, request) }
}

fn write_test(take unpinned: Layout, request: Request) -> List<u8> {
  var layout = unpinned
  pinned = restrict.pinned_spans(edit layout, request.pins)
  widest = widest_spans(layout, pinned)
  whole = Plan(layout, layout.items, request.kind.packs)
  if solver.solve(whole.rules, widest) is none { fail NoTestFits {} }

  fresh = Generator(layout, request, widest)
  fresh.best_attempt(whole).out.bytes
}

fn Generator.new(layout: Layout, request: Request, widest: [Span]) -> Generator {
  Generator {
    layout,
    kind: request.kind,
    size_slots: kind.size_slots(layout),
    bulk_slots: kind.bulk_slots(layout),
    stretching_slots: kind.stretching_slots(layout),
    widest,
    values: List.filled(layout.variables.size, i128(0)),
    spent: List.filled(layout.totals.size, i128(0)),
    ceilings: layout.totals.map(total => total.limit),
    reserves: List.filled(layout.totals.size, i128(0)),
    paces: List.filled(layout.totals.size, Pace {}),
    turns: List.filled(layout.choice_count, Turn()),
    choice_rng: random.stream(request.seed, 2),
    rng: random.new(request.seed),
    leeway_rng: random.stream(request.seed, 1),
    out: Writer(request.max_bytes),
  }
}

// The plan's rules have to have a solution within `spans`. Each choice keeps that so.
fn Generator.items(edit self, items: [Item], plan: Plan, take spans: List<Span>) {
  var open = spans
  for index, item in items { @item(index, item, plan, edit open) }
}

fn Generator.item(edit self, index: Size, item: Item, plan: Plan, edit spans: List<Span>) {
  match item {
    :row(fields) => {
      for field in fields { @field(field, plan, edit spans) }
      @out.end_line()
    }
    :block(block) if plan.due.has(index) => @due_block(index, block, plan, spans)
    :block(block) => @block(block, plan.blocks[index], spans)
    :graph(graph) => @graph(graph)
    :choice(choice) if plan.due.has(index) =>
      @take_alternative(choice, due_alternative(@layout, choice), plan.due[index], spans)
    :choice(choice) => @choice(choice, plan.choices[index], spans)
  }
}

fn Generator.field(edit self, field: Field, plan: Plan, edit spans: List<Span>) {
  match field {
    :number(slot) => @out.number(@choose(slot, plan, edit spans))
    :array(array) => @array(array)
    :word(word) => @word(word, @choose(word.length_slot, plan, edit spans))
  }
}

// Gives a variable a value, and adds any term that it completes to its total.
fn Generator.choose(edit self, slot: Size, plan: Plan, edit spans: List<Span>) -> i128 {
  if not solver.narrow(plan.rules, edit spans) { panic("an earlier choice left no solution") }
  if not @methods.has(slot) { @methods[slot] = @method(slot, plan) }
  value = @spread(slot, plan, spans, @value_for(slot, plan, spans))
  spans[slot] = span.point(value)
  @values[slot] = value
  for index, total in @layout.totals {
    if total.term_at(slot) is some(term) { @spent[index] += max(term.amount.value(@values), 0) }
  }

  value
}

fn Generator.method(self, slot: Size, plan: Plan) -> Method {
  tactic = @tactic(slot, plan)
  counts_cases = tactic is :fewest_cases(_)
  is_firm = @aim(slot).is_extreme() and not counts_cases
  Method {
    tactic,
    room: Room.of(@layout, plan, @widest, slot, @kind, is_firm),
    leeway: if counts_cases { none } else { @leeway(slot, plan) },
  }
}

fn Generator.aim(self, slot: Size) -> Aim {
  if @size_slots.has(slot) { return @kind.sizes }
  if @kind.spreads() and @stretching_slots.has(slot) { :lowest } else { @kind.values }
}

// The lengths come first, then the sums and the count of cases, and last the variable's own aim.
fn Generator.value_for(edit self, slot: Size, plan: Plan, spans: [Span]) -> i128 {
  aim = @aim(slot)
  edit method = @methods[slot]
  edit tactic = method.tactic
  edit room = method.room else return tactic.value(slot, aim, plan, spans, @widest, edit @rng)

  held = room.hold(spans)

  // A last case that's due may hold a length down, and no case is added to make up for that.
  if tactic is :fewest_cases(_) and not plan.due.is_empty() {
    var capped = copy spans
    capped[slot].high = held[slot].high
    return tactic.value(slot, aim, plan, capped, @widest, edit @rng)
  }

  room.nearest(held, tactic.value(slot, aim, plan, held[..spans.size], @widest, edit @rng))
}

// A variable can look like a size and gain nothing by being greatest, as l does if r is in l..l+5.
// So it's drawn again like any other value, from those that do as well as its greatest.
fn Generator.spread(edit self, slot: Size, plan: Plan, spans: [Span], greatest: i128) -> i128 {
  edit leeway = @methods[slot].leeway else return greatest
  held = leeway.room.hold_as_well_as(spans, greatest) else return greatest
  if held[slot].is_point() { return greatest }

  value =
    leeway.tactic.value(slot, @kind.values, plan, held[..spans.size], @widest, edit @leeway_rng)
  leeway.room.nearest(held, value)
}

fn Generator.leeway(self, slot: Size, plan: Plan) -> Leeway? {
  if not @size_slots.has(slot) or not @kind.spreads() { return none }

  // With no sum, a value that looks like a size stays as high as its lengths allow. Spreading it
  // would be valid too, but would change the tests that setters keep as just a seed.
  if @layout.totals.is_empty() { return none }

  // A room rounds down each round's share of a sum, so alone it could leave a remainder unused.
  shared = plan.charges_ahead(slot).filter(charge => not charge.counts.is_empty())
  Leeway {
    room: try Room.of_gains(@layout, plan, @widest, slot, @kind),
    tactic: leaving_room(@layout, plan, slot, shared),
  }
}

fn Tactic.value(
  edit self,
  slot: Size,
  aim: Aim,
  plan: Plan,
  spans: [Span],
  widest: [Span],
  edit rng: Rng,
) -> i128 {
  match edit self {
    :ignore_sums => usual_value(slot, aim, plan, spans, edit rng)
    :leave_room(reach) => {
      usual = usual_value(slot, aim, plan, spans, edit rng)
      if aim.is_extreme() { reach.pass_over_unfit(usual, spans) }
      if reach.suits(usual, spans, widest) { return usual }
      reach.choose(spans, widest, open => draw.number(aim, open, edit rng)) else usual
    }
    :fewest_cases(reaches) => {
      var counts = List<i128>()
      for edit reach in reaches {
        if reach.choose(spans, widest, open => open.low) is some(count) { counts.push(count) }
      }

      counts.min() else usual_value(slot, aim, plan, spans, edit rng)
    }
  }
}

// Returns a value that suits its aim, of those that leave a way to finish.
fn usual_value(slot: Size, aim: Aim, plan: Plan, spans: [Span], edit rng: Rng) -> i128 {
  target = draw.number(aim, spans[slot], edit rng)
  value = nearest_value(slot, target, plan, spans)
  if value == target or aim.is_extreme() { return value }

  // Narrowing can leave far more in a span than fits, so most draws could end up alike.
  if aim == :anywhere {
    return fitting.any_value(plan.rules, spans, slot, edit rng) else value
  }

  if not plan.rules.any(rule => rule.is_selecting) { return value }

  allowed = Span {
    low: nearest_value(slot, spans[slot].low, plan, spans),
    high: nearest_value(slot, spans[slot].high, plan, spans),
  }

  nearest_value(slot, draw.number(aim, allowed, edit rng), plan, spans)
}

fn nearest_value(slot: Size, target: i128, plan: Plan, spans: [Span]) -> i128 {
  solver.nearest(plan.rules, spans, slot, target) else panic("an earlier choice left no solution")
}

fn Generator.tactic(self, slot: Size, plan: Plan) -> Tactic {
  if @kind.sizes != :highest { return :ignore_sums }

  ahead = plan.charges_ahead(slot)
  counted = ahead.filter(charge => kind.counts_cases(@layout.items, slot, charge.term.last_slot))
  if @kind.packs and not counted.is_empty() {
    return :fewest_cases(counted.filter_map(charge => Reach.of(@layout, plan, slot, [charge])))
  }

  // A large test isn't made smaller for the sake of a sum.
  if @bulk_slots.has(slot) { :ignore_sums } else { leaving_room(@layout, plan, slot, ahead) }
}

fn leaving_room(layout: Layout, plan: Plan, slot: Size, charges: [Charge]) -> Tactic {
  mixed = charges.map(charge => Charge { ..charge, counts: charge.mixed_counts })
  if Reach.of(layout, plan, slot, mixed) is some(reach) { :leave_room(reach) } else { :ignore_sums }
}

fn Generator.block(edit self, block: Block, plan: Plan, outer: [Span]) {
  count = block.count.value(@values)
  if count == 0 { return }

  var spans = @begin_block(block, outer)
  if block.items is [:choice(choice)] and (count >= choice.alternatives.size or plan.can_split) {
    return @queries(choice, plan, spans, @out.room_for(count, 2))
  }

  var budgets = @budgets(plan, spans, count)
  var rounds = count
  while rounds > 0 {
    for budget in budgets {
      share = @allot(budget, rounds)
      spans[budget_slot(@layout, budget.total)] = span.point(share)
    }

    start = @out.bytes.size
    @round(block.items, plan, spans)
    rounds -= 1

    // If one round writes nothing, they all do, and otherwise each takes at least a byte.
    if @out.bytes.size == start { return }
    _ = @out.room_for(rounds, 1)
  }
}

// Returns the spans for a block's rounds.
fn Generator.begin_block(edit self, block: Block, outer: [Span]) -> List<Span> {
  // The outer spans were narrowed as if every round were alike, but each round has its own budget.
  spans = @reopened(outer, block.first_slot, block.end_slot)
  for item in block.items {
    if item is :choice(choice) { @turns[choice.index].begin_block(block.count.value(@values)) }
  }

  spans
}

// Returns the spans, with those from slot `first` up to `end` as they were before any was narrowed.
fn Generator.reopened(self, narrowed: [Span], first: Size, end: Size) -> List<Span> {
  var spans = copy narrowed
  for slot in first..end { spans[slot] = @widest[slot] }
  spans
}

// Generates a round, and notes each total for which its share may have held it back.
fn Generator.round(edit self, items: [Item], plan: Plan, spans: [Span]) {
  before = plan.chosen_totals.map(total => (total, @spent[total], @left(total)))
  @items(items, plan, spans)
  for (total, spent, most) in before {
    @paces[total].note(@spent[total] - spent, spans[budget_slot(@layout, total)].low, most)
  }
}

// What a block's rounds may add to a total.
type Budget {
  total: Size,
  ceiling: i128,  // The most that the total may be when the block ends.
  reserve: i128,  // What one round is known to manage with.

  // A choice may go over its share of a total, sooner than pass over an alternative, but not past
  // this ceiling.
  final_ceiling: i128?,
}

// Returns the next round's share of a total.
fn Generator.allot(edit self, budget: Budget, rounds: i128) -> i128 {
  spent = @spent[budget.total]
  share = budget.share(spent, rounds, @kind.packs)
  ceiling = budget.final_ceiling else return share
  @reserves[budget.total] = budget.reserve
  @ceilings[budget.total] = spent + Budget { ..budget, ceiling }.share(spent, rounds, packs: true)
  most = @left(budget.total)

  // With a share of 0, a round that has nothing to add would seem to have been held back.
  if @may_take_all(budget.total) { most } else { max(max(share, budget.reserve), min(most, 1)) }
}

fn Generator.budgets(self, plan: Plan, spans: [Span], count: i128) -> List<Budget> {
  var even = copy spans
  for total in plan.totals {
    slot = budget_slot(@layout, total)
    even[slot] = span.point(spans[slot].low / count)
  }

  // If more were kept back than the cheapest round needs, an earlier round couldn't be as large,
  // and some alternatives would seem not to fit.
  kept_back = if @kind.packs {
    kind.lengths_first(@layout, plan.totals)
  } else {
    plan.chosen_totals
  }

  if not kept_back.is_empty() {
    even =
      plan.cheapest(@layout, even, kept_back) else panic("the count was chosen to leave a solution")
  }

  modest = solver.solve(plan.rules, even) else panic("the count was chosen to leave a solution")
  plan.totals.map(total => Budget {
    total,
    ceiling: @spent[total] + spans[budget_slot(@layout, total)].low,
    reserve: plan.cost(total, modest),
    final_ceiling: if plan.chosen_totals.has(total) { @ceilings[total] } else { none },
  })
}

// Returns what the next round may spend, out of `rounds` that are left.
fn Budget.share(self, spent: i128, rounds: i128, packs: Bool) -> i128 {
  require rounds >= 1

  // If the rounds could all manage before, then this one can, and it leaves enough for the others.
  claim if 0 <= @reserve and spent + rounds * @reserve <= @ceiling {
    @reserve <= result and spent + result + (rounds - 1) * @reserve <= @ceiling
  }

  left = @ceiling - spent
  if packs { left - (rounds - 1) * @reserve } else { left / rounds }
}

fn Generator.array(edit self, array: Array) {
  length = @out.room_for(array.length.value(@values), 2)
  if length == 0 { return }

  allowed = array.range.value(@values)
  var numbers = if array.is_distinct {
    draw.distinct(@kind.values, allowed, length, edit @rng)
  } else {
    List.filled_by(length, _ => draw.number(@kind.values, allowed, edit @rng))
  }

  if array.is_sorted { numbers.sort() }
  for number in numbers { @out.number(number) }
}

fn Generator.word(edit self, word: Word, length: i128) {
  letters = word.alphabet.letters
  positions = Span { low: 0, high: letters.size - 1 }
  @out.token(
    List.filled_by(
      @out.room_for(length, 1),
      _ => letters[Int(draw.number(@kind.values, positions, edit @rng))],
    )
  )
}

fn Generator.graph(edit self, graph: Graph) {
  count = @out.room_for(graph.edges.value(@values), 4)
  vertices = Int(graph.vertices.value(@values))
  weights = graph.weights.map(range => range.value(@values))
  for (from, to) in draw.graph(@kind.values, vertices, count, graph.kind.is_connected, edit @rng) {
    @out.number(from)
    @out.number(to)
    if weights is some(allowed) { @out.number(draw.number(@kind.values, allowed, edit @rng)) }
    @out.end_line()
  }
}
