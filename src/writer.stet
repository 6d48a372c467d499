// Builds a test file, up to a limit on its size.

pub data TooLarge {}

pub type Writer { pub readonly bytes: List<u8>, max_bytes: Size, is_line_started: Bool }

pub fn Writer.new(max_bytes: Size) -> Writer {
  Writer { bytes: [], max_bytes, is_line_started: false }
}

// Fails unless `count` more things of at least `bytes_each` could fit. Call it before making them,
// since a line can ask for far more than memory holds.
pub fn Writer.room_for(self, count: i128, bytes_each: Int) -> Size {
  if count > (@max_bytes - @bytes.size) / bytes_each { fail TooLarge {} }
  Int(count)
}

pub fn Writer.token(edit self, token: [u8]) {
  if @is_line_started { @add(" ") }
  @add(token)
  @is_line_started = true
}

pub fn Writer.number(edit self, value: i128) { @token("{value}") }

pub fn Writer.end_line(edit self) {
  @add("\n")
  @is_line_started = false
}

// Takes back the lines since the file had a certain size.
pub fn Writer.rewind(edit self, size: Size) { @bytes.truncate(size) }

fn Writer.add(edit self, more: [u8]) {
  _ = @room_for(more.size, 1)
  @bytes.extend(more)
}
