// What a line of shorthand says about a test file, once it has been parsed.
import ./expression { Expression, Range }
import ./span { Span }

pub data Layout {
  variables: List<Variable>,  // These are in the order that they're read.
  items: List<Item>,
  totals: List<Total>,
}

// A single number that later bounds may mention.
pub data Variable {
  name: Text,
  range: Range,
  span: Span,  // This holds every value that the variable can have, in any test.
}

pub type Item =
  | row(List<Field>)  // This is one line of the file.
  | block(Block)
  | graph(Graph)

// Items that repeat. Test cases are only worded and generated differently from other blocks.
pub data Block {
  count: Expression,
  is_cases: Bool,
  items: List<Item>,
  first_slot: Size,
  end_slot: Size,
}

// Returns whether a variable is read in this block, or in one inside it.
pub fn Block.has_slot(self, slot: Size) -> Bool { @first_slot <= slot < @end_slot }

// A line for each edge, between vertices that count from 1. No edge is a loop or repeats another.
pub data Graph { kind: GraphKind, vertices: Expression, edges: Expression, weights: Range? }
  where kind != :tree or edges == :binary(:subtract, vertices, :number(1))

pub table GraphKind | is_connected: Bool | noun: Str {
  tree              | true               | "tree"
  connected         | true               | "connected graph"
  simple            | false              | "graph"
}

// A limit on a sum across the whole file. The term is added each time that the variable in
// `last_slot` is read, which is the last that the term mentions.
pub data Total { term: Expression, last_slot: Size, limit: i128, written: Text }

pub type Field = number(slot: Size) | array(Array) | word(Word)

// Returns the slot of the variable that a field gives a value to.
pub fn Field.slot(self) -> Size? {
  match self {
    :number(slot) => slot
    :word(word) => word.length_slot
    :array(_) => none
  }
}

pub data Array { name: Text, length: Expression, range: Range, is_sorted: Bool, is_distinct: Bool }

// A string without spaces. Its length is a variable, which is named |s| for a word named s.
pub data Word { name: Text, length_slot: Size, alphabet: Alphabet }

pub type Alphabet {
  pub readonly written: Text,      // This is as the line has it, such as a-z.
  pub readonly letters: List<u8>,  // These are sorted, and none repeats.
}
  // No punctuation mark gets in without being written, except by asking for every character.
  claim every letter in @letters { is_asked_for(letter, @written.bytes) }

spec fn is_asked_for(letter: u8, written: [u8]) -> Bool {
  letter is '0'..='9' | 'a'..='z' | 'A'..='Z' or written.has(letter) or written.contains("!-~")
}

pub data BadRange { message: Text }

pub fn Alphabet.new(written: Str) -> Alphabet {
  var letters = List<u8>()
  for (first, last) in runs(written) {
    if first > last {
      fail BadRange { message: "the range {Char(first)}-{Char(last)} is backward" }
    }

    for letter in first..=last { letters.push_unique(letter) }
  }

  Alphabet { written, letters: letters.sorted() }
}

// Splits a written alphabet into runs, each with its first and last letter. A dash at either end
// stands for itself.
pub fn runs(written: [u8]) -> List<(u8, u8)> {
  var found = List<(u8, u8)>(), rest = written
  while rest is [first, ..] {
    if rest is [_, '-', last, ..] {
      found.push((first, last))
      rest = rest[3..]
    } else {
      found.push((first, first))
      rest = rest[1..]
    }
  }

  found
}
