// What a line of shorthand says about a test file, once it has been parsed.
import ./expression { Expression, Range }
import ./span { Span }

pub data Layout {
  variables: List<Variable>,  // These are in the order that they're read.
  items: List<Item>,
  totals: List<Total>,
  choice_count: Size,
  required: Required?,
}

// The alternative that's marked `at least once`. `choice` is its choice's index.
pub data Required { choice: Size, tag: Text }

pub fn Layout.requires(self, choice: Choice, alternative: Alternative) -> Bool {
  @required is some(marked) and marked.choice == choice.index and marked.tag == alternative.tag
}

// Returns how many of the items' blocks are around the required alternative, if it's among them.
pub fn Layout.required_depth(self, items: [Item]) -> Size? {
  if @required is none { return none }

  for item in items {
    match item {
      :block(block) => if @required_depth(block.items) is some(depth) { return depth + 1 }
      :choice(choice) => for alternative in choice.alternatives {
        if @requires(choice, alternative) { return 0 }
        if @required_depth(alternative.items) is some(depth) { return depth }
      }
      :row(_) | :graph(_) => {}
    }
  }

  none
}

// A single number that later bounds may mention.
pub data Variable {
  name: Text,
  range: Range,
  span: Span,  // This holds every value that the variable can have, in any test.
}

pub type Item =
  | row(List<Field>)  // This is one line of the file.
  | block(Block)
  | graph(Graph)
  | choice(Choice)

// Items that repeat. Test cases are only worded and generated differently from other blocks.
pub data Block {
  count: Expression,
  is_cases: Bool,
  items: List<Item>,
  first_slot: Size,
  end_slot: Size,
}

// Returns whether a variable is read in this block, or in one inside it.
pub fn Block.has_slot(self, slot: Size) -> Bool { @first_slot <= slot < @end_slot }

// The file has one of the alternatives here. `index` is the choice's position among the line's.
pub data Choice { index: Size, alternatives: List<Alternative> }

// Returns the choices among some items, and all those inside them.
pub fn choices_in(items: [Item]) -> List<Choice> {
  items.flat_map(item => match item {
    :block(block) => choices_in(block.items)
    :choice(choice) => [choice] + choice.alternatives.flat_map(each => choices_in(each.items))
    :row(_) | :graph(_) => []
  })
}

// The first item is a row, which follows the tag on its line, and may have no fields.
pub data Alternative { tag: Text, items: List<Item>, first_slot: Size, end_slot: Size }
  where not tag.is_empty()

pub fn Alternative.has_slot(self, slot: Size) -> Bool { @first_slot <= slot < @end_slot }

// A line for each edge, between vertices that count from 1. No edge is a loop or repeats another.
pub data Graph { kind: GraphKind, vertices: Expression, edges: Expression, weights: Range? }
  where kind != :tree or edges == :binary(:subtract, vertices, :number(1))

pub table GraphKind | is_connected: Bool | noun: Str {
  tree              | true               | "tree"
  connected         | true               | "connected graph"
  simple            | false              | "graph"
}

// A limit on a sum across the whole file. It has one term, unless it uses names from a choice, and
// then it has one for each alternative that it counts.
pub data Total { terms: List<Term>, limit: i128, written: Text }

// Returns the term that's added when a variable is read.
pub fn Total.term_at(self, slot: Size) -> read Term? {
  @terms[try @terms.find_where(term => term.last_slot == slot)]
}

// The amount is added each time that the variable in `last_slot` is read, which is the last that it
// mentions.
pub data Term { amount: Expression, last_slot: Size }

pub type Field = number(slot: Size) | array(Array) | word(Word)

// Returns the slot of the variable that a field gives a value to.
pub fn Field.slot(self) -> Size? {
  match self {
    :number(slot) => slot
    :word(word) => word.length_slot
    :array(_) => none
  }
}

pub data Array { name: Text, length: Expression, range: Range, is_sorted: Bool, is_distinct: Bool }

// A string without spaces. Its length is a variable, which is named |s| for a word named s.
pub data Word { name: Text, length_slot: Size, alphabet: Alphabet }

pub type Alphabet {
  pub readonly written: Text,      // This is as the line has it, such as a-z.
  pub readonly letters: List<u8>,  // These are sorted, and none repeats.
}
  // No punctuation mark gets in without being written, except by asking for every character.
  claim every letter in @letters { is_asked_for(letter, @written.bytes) }

spec fn is_asked_for(letter: u8, written: [u8]) -> Bool {
  letter is '0'..='9' | 'a'..='z' | 'A'..='Z' or written.has(letter) or written.contains("!-~")
}

// Characters that are written together: one by itself, or the two ends of a range.
pub type Run = single(u8) | range(first: u8, last: u8)

pub data BadRange { message: Text }

pub fn Alphabet.new(written: Str) -> Alphabet {
  var letters = List<u8>()
  for run in runs(written) {
    invariant every letter in letters { is_asked_for(letter, written.bytes) }

    match run {
      :single(letter) => letters.push_unique(letter)
      :range(first, last) => {
        check_range(first, last)
        for letter in first..=last { letters.push_unique(letter) }
      }
    }
  }

  Alphabet { written, letters: letters.sorted() }
}

// Between any other ends, a dash may be meant as itself, and a range would let in other marks.
table is_allowed_range(first: u8, last: u8) -> Bool {
  '0'..='9' | '0'..='9' => true
  'a'..='z' | 'a'..='z' => true
  'A'..='Z' | 'A'..='Z' => true
  '!'       | '~'       => true
  _         | _         => false
}

fn check_range(first: u8, last: u8) {
  range = "the range {Char(first)}-{Char(last)}"
  if not is_allowed_range(first, last) {
    fail BadRange {
      message: "{range} isn't allowed: its ends have to be both digits, both small letters or both "
        + "capitals, unless it's !-~. If you meant the dash itself, write the dash last",
    }
  }

  if first > last { fail BadRange { message: "{range} is backward" } }
}

// Splits a written alphabet from left to right. A character, a dash and a character are a range.
pub fn runs(written: [u8]) -> List<Run> {
  claim every run in result { run.is_in(written) }

  var found = List<Run>(), at: Size = 0
  while at < written.size {
    if written[at..] is [first, '-', last, ..] {
      found.push(:range(first, last))
      at += 3
    } else {
      found.push(:single(written[at]))
      at += 1
    }
  }

  found
}

spec fn Run.is_in(self, written: [u8]) -> Bool {
  match self {
    :single(letter) => written.has(letter)
    :range(first, last) => written.contains([first, '-', last])
  }
}
