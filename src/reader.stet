// Reads a test file strictly: one space between values, and one line feed after each line.
import ./span { Span }
import ./tokens { Cursor, next_line, next_number, next_token, plain_integer }

// A place where a file breaks its line's rules. Lines and columns count from 1.
pub data Violation { line: Int, column: Int, message: Text }

pub type Reader {
  pub readonly bytes: [u8],
  pub readonly at: Size = 0,
  pub readonly token_start: Size = 0,
  pub readonly is_line_started: Bool = false,
}

const separators = ascii_set(" \t\r\n")

pub fn Reader.new(bytes: [u8]) -> Reader { Reader { bytes } }

pub spec fn Reader.cursor(self) -> Cursor { Cursor { at: @at, is_line_started: @is_line_started } }

// Returns a violation at the start of the latest value.
pub fn Reader.violation(self, message: Str) -> Violation { @violation_at(@token_start, message) }

// Returns a violation just past all that has been read.
pub fn Reader.violation_ahead(self, message: Str) -> Violation { @violation_at(@at, message) }

pub fn Reader.violation_at(self, offset: Size, message: Str) -> Violation {
  before = @bytes[..offset]
  line_start = if before.find_last('\n') is some(line_feed) { line_feed + 1 } else { 0 }
  Violation {
    line: before.count(byte => byte == '\n') + 1,
    column: offset - line_start + 1,
    message,
  }
}

// Reads the next value on the line, which may be empty. `label` names it, for an error.
pub fn Reader.token(edit self, label: fn() -> Text) -> [u8] {
  spec expected = next_token(old @bytes, (old self).cursor())
  claim if succeeds { expected == (result, @cursor()) } else { expected is none }
  claim @bytes == old @bytes

  if @is_line_started {
    if @bytes.get(@at) != ' ' { fail @unexpected(label()) }
    @at += 1
  }

  @is_line_started = true
  @token_start = @at
  @at = @token_end()
  @bytes[@token_start..@at]
}

// Reads an integer, which has to be within `allowed`.
pub fn Reader.number(edit self, allowed: Span, label: fn() -> Text) -> i128 {
  claim if succeeds { allowed.low <= result <= allowed.high }

  spec expected = next_number(old @bytes, (old self).cursor(), Int(allowed.low), Int(allowed.high))
  claim if succeeds { expected == (Int(result), @cursor()) } else { expected is none }
  claim @bytes == old @bytes

  token = @token(label)
  if token.is_empty() { fail @unexpected(label()) }
  if not is_plain_integer(token) {
    fail @violation("{label()} is \"{shorten(token)}\", which isn't a plainly written integer")
  }

  if integer_value(token) is some(value) and allowed.has(value) { return value }
  fail @violation("{label()} is {shorten(token)}, but has to be {describe(allowed)}")
}

pub fn Reader.end_line(edit self) {
  spec expected = next_line(old @bytes, (old self).cursor())
  claim if succeeds { expected == @cursor() } else { expected is none }
  claim @bytes == old @bytes

  if @bytes.get(@at) == ' ' and @bytes.get(@at + 1) is some(next) and not separators.has(next) {
    fail @violation_ahead("expected the end of the line, but found another value")
  }

  if @bytes.get(@at) != '\n' { fail @unexpected("the end of the line") }
  @at += 1
  @is_line_started = false
}

pub fn Reader.end_file(self) {
  if @at < @bytes.size { fail @unexpected("the end of the file") }
}

fn Reader.token_end(self) -> Size {
  @at + (@bytes[@at..].find_in(separators) else @bytes.size - @at)
}

// Returns a violation that names what comes next in the file.
pub fn Reader.unexpected(self, expected: Str) -> Violation {
  found: Text = match @bytes.get(@at) {
    none => "the end of the file"
    some('\n') => if @at == 0 or @bytes[@at - 1] == '\n' {
      "an empty line"
    } else {
      "the end of the line"
    }
    some('\r') => "a carriage return"
    some('\t') => "a tab"
    some(' ') => "a space"
    else => "\"{shorten(@bytes[@at..@token_end()])}\""
  }

  @violation_ahead("expected {expected}, but found {found}")
}

// A judge's validator refuses +1, 01 and -0, since not every language reads them alike.
fn is_plain_integer(token: [u8]) -> Bool {
  claim result == (plain_integer(token) is not none)

  digits = token.strip_prefix("-") else token
  if digits.is_empty() or not digits.all(byte => byte.is_digit()) { return false }
  digits[0] != '0' or token.size == 1
}

// Returns none if the integer is too large to hold, which puts it outside any bound.
fn integer_value(token: [u8]) -> i128? {
  proved require plain_integer(token) is not none
  spec whole = parsed_int(token) else 0
  claim if result is some(value) {
    value == whole
  } else {
    not (i128.min_value() <= whole <= i128.max_value())
  }

  if token.to_int() is some(value) { return value }

  is_negative = token[0] == '-'
  digits = token[Int(is_negative)..]
  var value: i128 = 0
  for at, digit in digits {
    spec size = value_of_digits(digits[..at], 10)

    invariant value == if is_negative { -size } else { size }

    // A number is at least as large as its first few digits, so an overflow is final.
    proof valued_on(digits, 10, at + 1)
    step = i128(digit - '0')
    value = try (try value.checked_mul(10)).checked_add(if is_negative { -step } else { step })
  }

  value
}

fn shorten(token: [u8]) -> Text {
  if token.size <= 40 { token.utf8_lossy() } else { "{token[..40].utf8_lossy()}..." }
}

pub fn describe(allowed: Span) -> Text {
  if allowed.is_point() { "{allowed.low}" } else { "from {allowed.low} to {allowed.high}" }
}
