// How a test file spells its values and lines. This is only for claims.
//
// Each function returns what it reads and where it stops, or none if the file doesn't fit.

pub spec data Cursor { at: Int, is_line_started: Bool }

pub spec fn is_separator(byte: u8) -> Bool { byte is ' ' | '\t' | '\r' | '\n' }

// Every value but a line's first has one space before it.
pub spec fn next_token(file: [u8], cursor: Cursor) -> ([u8], Cursor)? {
  claim if result is some((_, after)) { after.at >= cursor.at }
  claim if result is some((token, _)) { file.contains(token) }

  if cursor.is_line_started and file.get(cursor.at) != ' ' { return none }
  start = cursor.at + Int(cursor.is_line_started)
  if not (0 <= start <= file.size) { return none }

  rest = file[start..]
  size = rest.find_where(byte => is_separator(byte)) else rest.size
  prove appears_at(file, rest[..size], start)
  (rest[..size], Cursor { at: start + size, is_line_started: true })
}

// An integer has no plus sign, and only 0 itself begins with a zero.
pub spec fn plain_integer(token: [u8]) -> Int? {
  is_padded = token.get(0) == '0' and token.size > 1 or token.get(0) == '-' and token.get(1) == '0'
  if token.get(0) == '+' or is_padded { none } else { parsed_int(token) }
}

pub spec fn next_number(file: [u8], cursor: Cursor, low: Int, high: Int) -> (Int, Cursor)? {
  claim if result is some((_, after)) { after.at >= cursor.at }

  (token, after) = try next_token(file, cursor)
  value = try plain_integer(token)
  if low <= value <= high { (value, after) } else { none }
}

pub spec fn next_line(file: [u8], cursor: Cursor) -> Cursor? {
  if file.get(cursor.at) != '\n' { return none }
  Cursor { at: cursor.at + 1, is_line_started: false }
}
