// Turns a layout into rules for the solver, so that the generator never picks a value that leaves
// no way to finish the file.
//
// The rules treat every round of a block as alike, except as this module's parts say. slots.stet
// says what each of their slots stands for.
import ./expression { Expression, Range }
import ./kind
import ./layout { Block, Choice, Field, Graph, Item, Layout, Term }
import ./linear
import ./slots {
  SplitSlots, budget_slot, first_round_offset, is_selector_or_split, last_round_budget_slot,
  last_round_offset, selector_slot, split_slots,
}
import ./solver { Rule, quick_max_steps }
import ./span { Span }

part due, first_round, splits

// The rules for a list of items, including those of the blocks and choices among them.
pub data Plan {
  rules: List<Rule> = [],
  // For a kind that packs, the lengths in a summed block are those of its first round, and have
  // these rules too.
  first_round_rules: List<Rule> = [],
  charges: List<Charge> = [],
  lengths: List<Length> = [],
  // These say how far apart the bounds are, for each variable that leads to a size or a sum.
  widths: List<Length> = [],
  blocks: Map<Size, Plan> = Map(),  // These are keyed by the block's position among the items.
  choices: Map<Size, List<Plan>> = Map(),  // So are these, which have one for each alternative.
  // And this, for a last round or an alternative that has to be taken.
  due: Map<Size, Plan> = Map(),
  totals: List<Size> = [],  // These are the totals that the items add to, in order.
  can_split: Bool = false,  // The items are a block's, whose rounds may be split among totals.
  chosen_totals: List<Size> = [],  // Of those, these depend on which alternatives are taken.
}

// A total that the items add to, and the counts of the blocks between them and its term.
pub data Charge {
  total: Size,
  term: Term,
  counts: List<Expression> = [],
  selections: List<Expression> = [],  // These guards select the alternatives that it's in.
  needs: List<Rule> = [],  // These hold if those alternatives fit, for one round at least.

  // Where the alternatives are mixed, one in every `rarity` of the rounds around them adds to the
  // total. These are the counts of just those rounds.
  rarity: i128 = 1,
  mixed_counts: List<Expression> = [],
  is_split: Bool = false,  // It repeats another charge, for when the rounds are split.
  is_due: Bool = false,    // Its block's last round is due, and has its own rules about the budget.
}

// The length of an array or a string, or a count of rounds, vertices or edges.
pub data Length {
  amount: Expression,
  counts: List<Expression> = [],  // These are of the blocks between the items and it.
  counts_summed_cases: Bool = false,
  // These hold if the alternatives that it's in fit, for one round at least.
  needs: List<Rule> = [],
}

fn Length.in_block(self, count: Expression) -> Length {
  Length { ..self, counts: [count] + @counts, needs: @needs.map(rule => rule.under(count)) }
}

fn Length.in_alternative(self, rules: [Rule]) -> Length { Length { ..self, needs: rules + @needs } }

fn Charge.in_block(self, count: Expression) -> Charge {
  rounds = Expression.binary(:divide, count, :number(@rarity))
  mixed = if @rarity == 1 {
    count
  } else {
    :binary(:greatest, rounds, :binary(:least, count, :number(1)))
  }

  Charge {
    ..self,
    counts: [count] + @counts,
    mixed_counts: [mixed] + @mixed_counts,
    needs: @needs.map(rule => rule.under(count)),
  }
}

// Returns the rules that say that something in an alternative is read at least once.
pub fn presence(counts: [Expression], needs: [Rule]) -> List<Rule> {
  counts.map(count => Rule { lesser: :number(1), greater: count }) + needs
}

pub fn Length.slots(self) -> List<Size> {
  @counts.flat_map(count => count.slots()) + @amount.slots()
}

// Returns true if the length isn't a fixed number, and isn't settled before a variable is read.
pub fn Length.is_open_at(self, slot: Size) -> Bool {
  not @amount.slots().is_empty() and @slots().any(other => other >= slot)
}

fn has_selector(layout: Layout, rule: Rule) -> Bool {
  rule.slots().any(slot => is_selector_or_split(layout, slot))
}

// If the required alternative is among the items, they have to take it.
pub fn Plan.new(layout: Layout, items: [Item], packs: Bool = false) -> Plan {
  var plan = limits_of(layout, items, packs, is_due: true)
  plan.add_budgets(layout)
  plan
}

// Returns the charges whose terms aren't settled before a variable is read, in the order of their
// sums.
pub fn Plan.charges_ahead(self, slot: Size) -> List<Charge> {
  @charges
    .filter(charge => charge.term.last_slot >= slot and not charge.is_split)
    .sorted_by(charge => charge.total)
}

// Returns the spans with the budgets of some totals as low as they can go, the first first. Returns
// none if the items don't fit the spans.
pub fn Plan.cheapest(self, layout: Layout, spans: [Span], totals: [Size]) -> List<Span>? {
  if totals.is_empty() and solver.solve(@rules, spans) is none { return none }
  with_least_budgets(
    @rules,
    spans,
    totals,
    total => budget_slot(layout, total),
    (total, lowered) => @cost(total, try solver.solve(@rules, lowered)),
  )
}

// Lowers each total's budget in turn, as far as the rules allow. `enough` gives an amount that's
// known to fit the spans so far, which stands if the search gives up. Returns none if `enough`
// does.
pub fn with_least_budgets<E>(
  rules: [Rule],
  take spans: List<Span>,
  totals: [Size],
  slot_of: fn(Size) -> Size,
  enough: fn(Size, [Span]) -> i128? fails E,
) -> List<Span>? {
  var lowered = spans
  for total in totals {
    slot = slot_of(total)
    known = try enough(total, lowered)
    lowered[slot] = Span { low: 0, high: known }
    least = solver.nearest(rules, lowered, slot, 0, quick_max_steps) catch _ { none }
    lowered[slot] = span.point(least else known)
  }

  lowered
}

// Returns what one run through the items adds to a total.
pub fn Plan.cost(self, total: Size, values: [i128]) -> i128 {
  @charges.sum(charge => if charge.total == total { charge.cost(values) } else { 0 })
}

// Returns an amount that one run through the items can't add more than to a total.
pub fn Plan.most(self, total: Size, spans: [Span], budget: i128) -> i128 {
  var most: i128 = 0
  for charge in @charges {
    if charge.total != total { continue }
    most = max(most, greatest_product(charge.counts + [charge.term.amount], spans, budget))
  }

  most
}

// Returns an amount that a product can't go above, or `cap` if that's less.
pub fn greatest_product(factors: [Expression], spans: [Span], cap: i128) -> i128 {
  var product: i128 = 1
  for factor in factors {
    product = min(product.checked_mul(max(factor.span(spans).high, 0)) else cap, cap)
  }

  product
}

pub fn Charge.guards(self) -> List<Expression> { @counts + @selections }

// A negative term earns no credit.
fn Charge.cost(self, values: [i128]) -> i128 {
  if @guards().any(count => count.value(values) < 1) { return 0 }

  var cost = max(@term.amount.value(values), 0)
  for count in @counts { cost *= count.value(values) }
  cost
}

// Returns a plan that has all but the rules about budgets.
fn limits_of(layout: Layout, items: [Item], packs: Bool, is_due: Bool = false) -> Plan {
  var plan = Plan {}
  for index, item in items {
    has_required = is_due and layout.required_depth(items[index..=index]) is not none
    match item {
      :choice(choice) if has_required => plan.add_due_choice(layout, index, choice, packs)
      :block(block) if has_required => plan.add_due_block(layout, index, block, packs)
      :row(fields) => for field in fields { plan.add_field(layout, field) }
      :graph(graph) => plan.add_graph(graph)
      :choice(choice) => plan.add_choice(layout, index, choice, packs)
      :block(block) => plan.add_block(layout, index, block, packs)
    }
  }

  plan
}

// What fits is planned for rounds that are alike or split. How long the lengths can be is planned
// for rounds that are alike, or for a first round of its own.
fn Plan.add_block(edit self, layout: Layout, index: Size, block: Block, packs: Bool) {
  var round = limits_of(layout, block.items, packs)
  round.can_split = can_split(block, round)
  @add_at_least(block.count, 0)
  if round.can_split {
    @add_split_rounds(layout, block.count, round)
  } else {
    @add_alike_rounds(block.count, round)
  }

  // The rules above were taken without these, which are about one round's share of each budget.
  round.add_budgets(layout)

  counts_summed_cases = block.is_cases and not round.charges.is_empty()
  @lengths.push(Length { amount: block.count, counts_summed_cases })
  for width in round.widths { @widths.push(width.in_block(block.count)) }
  if packs and has_own_first_round(block, round) {
    @add_first_round(layout, block, round)
  } else {
    @add_alike_lengths(block.count, round)
  }

  @blocks[index] = round
}

fn Plan.add_alike_rounds(edit self, count: Expression, round: Plan) {
  for rule in round.rules { @rules.push(rule.under(count)) }
  for charge in round.charges { @charges.push(charge.in_block(count)) }
}

fn Plan.add_alike_lengths(edit self, count: Expression, round: Plan) {
  for rule in round.first_round_rules { @first_round_rules.push(rule.under(count)) }
  for length in round.lengths { @lengths.push(length.in_block(count)) }
}

// Only the selected alternative's rules have to hold.
fn Plan.add_choice(edit self, layout: Layout, index: Size, choice: Choice, packs: Bool) {
  selector = selector_slot(layout, choice)
  @rules.push(solver.selecting(selector, choice.alternatives.size))
  var plans = choice.alternatives.map(alternative => limits_of(layout, alternative.items, packs))
  for at, edit inner in plans {
    for rule in inner.rules { @rules.push(rule.under(solver.selects(selector, at))) }
    inner.add_budgets(layout)
  }

  for at, inner in plans {
    // With the rules of the choices inside it too, deep nesting would take gigabytes.
    own = inner.rules.filter(rule => not has_selector(layout, rule))
    sizing = own + inner.first_round_rules.filter(rule => not has_selector(layout, rule))
    for length in inner.lengths { @lengths.push(length.in_alternative(sizing)) }
    for width in inner.widths { @widths.push(width.in_alternative(own)) }
    for charge in inner.charges {
      rarity = plans.size.ceil_div(plans.count(other => other.totals.has(charge.total)))
      @charges.push(Charge {
        ..charge,
        selections: [solver.selects(selector, at)] + charge.selections,
        needs: own + charge.needs,
        rarity: min(charge.rarity.checked_mul(rarity) else expression.largest, expression.largest),
      })
    }
  }

  @choices[index] = plans
}

// The budget is divided by the counts, since multiplying the term by them could overflow. The items
// only get what isn't kept for other rounds, whose copies are at `kept_offsets`.
fn Plan.add_budgets(edit self, layout: Layout, kept_offsets: [Size] = []) {
  for charge in @charges.sorted_by(charge => charge.total) {
    @totals.push_unique(charge.total)
    if not charge.selections.is_empty() or charge.is_due {
      @chosen_totals.push_unique(charge.total)
    }
  }

  for charge in @charges {
    if charge.is_due { continue }

    var share = unkept(budget_slot(layout, charge.total), kept_offsets)
    for count in charge.counts {
      share = :binary(:divide, share, :binary(:greatest, count, :number(1)))
    }

    term = charge.term.amount
    @rules.push(Rule {
      guards: charge.guards(),
      lesser: linear.with_floors(term, layout.variables),
      greater: share,
    })

    // This follows from the other rules, but saves the solver from trying every value to see it.
    apparent = term.span(layout.variables.map(variable => variable.span)).low
    if linear.floor(term, layout.variables) is some(least) and least > max(apparent, 0) {
      @rules.push(Rule { guards: charge.guards(), lesser: :number(least), greater: share })
    }
  }

  [offset, ..] = kept_offsets else return
  for total in @totals {
    budget = budget_slot(layout, total)
    @rules.push(Rule {
      lesser: :variable(budget + offset),
      greater: unkept(budget, kept_offsets[1..]),
    })
  }
}

fn unkept(budget: Size, kept_offsets: [Size]) -> Expression {
  var left = Expression.variable(budget)
  for offset in kept_offsets { left = :binary(:subtract, left, :variable(budget + offset)) }
  left
}

fn Plan.add_field(edit self, layout: Layout, field: Field) {
  match field {
    :number(slot) => @add_variable(layout, slot)
    :word(word) => {
      @add_variable(layout, word.length_slot)
      Range { low, high } = layout.variables[word.length_slot].range
      @lengths.push(Length { amount: if low == high { low } else { :variable(word.length_slot) } })
    }
    :array(array) => {
      @lengths.push(Length { amount: array.length })
      @add_at_least(array.length, 0)
      @add_room(
        array.range,
        array.length,
        if array.is_distinct { array.length } else { :number(1) },
      )
    }
  }
}

fn Plan.add_variable(edit self, layout: Layout, slot: Size) {
  range = layout.variables[slot].range
  @rules.push(Rule { lesser: range.low, greater: :variable(slot) })
  @rules.push(Rule { lesser: :variable(slot), greater: range.high })
  if kind.leads_to_size(layout, slot) {
    @widths.push(Length { amount: :binary(:subtract, range.high, range.low) })
  }

  for index, total in layout.totals {
    if total.term_at(slot) is some(term) { @charges.push(Charge { total: index, term }) }
  }
}

fn Plan.add_graph(edit self, graph: Graph) {
  @add_at_least(graph.vertices, 0)
  @add_at_least(graph.edges, 0)
  if graph.weights is some(range) { @add_room(range, graph.edges, :number(1)) }
  @lengths.push(Length { amount: graph.vertices })
  if graph.kind == :tree { return }

  @lengths.push(Length { amount: graph.edges })
  others = Expression.binary(:subtract, graph.vertices, :number(1))
  pairs = Expression.binary(:divide, :binary(:multiply, graph.vertices, others), :number(2))
  @rules.push(Rule { lesser: graph.edges, greater: pairs })
  if graph.kind.is_connected { @rules.push(Rule { lesser: others, greater: graph.edges }) }
}

fn Plan.add_at_least(edit self, greater: Expression, least: i128) {
  @rules.push(Rule { lesser: :number(least), greater })
}

// Unless `count` is 0, the range has to hold `needed` numbers.
fn Plan.add_room(edit self, range: Range, count: Expression, needed: Expression) {
  width = Expression.binary(:add, :binary(:subtract, range.high, range.low), :number(1))
  @rules.push(Rule { guards: [count], lesser: needed, greater: width })
}
