import ./parse

fn verdict(line: Str, file: [u8]) -> Text {
  found = first_violation(parse.parse(line), file) else return "valid"
  "{found.line}:{found.column}: {found.message}"
}

test "a number has to be within its bounds, which include both ends" {
  line = "n in 1..10, k in -n..n"
  expect verdict(line, each("1 -1\n", "10 10\n", "5 0\n")) == "valid"
  expect verdict(line, "0 0\n") == "1:1: n is 0, but has to be from 1 to 10"
  expect verdict(line, "11 0\n") == "1:1: n is 11, but has to be from 1 to 10"
  expect verdict(line, "3 4\n") == "1:3: k is 4, but has to be from -3 to 3"
}

test "a huge number doesn't wrap around into range" {
  expect verdict("x in 0..2^64-1", "18446744073709551615\n") == "valid"
  expect verdict("x in 0..9", "18446744073709551617\n")
    == "1:1: x is 18446744073709551617, but has to be from 0 to 9"
  expect verdict("x in 0..9", "{"9".repeat(99)}\n")
    == "1:1: x is {"9".repeat(40)}..., but has to be from 0 to 9"
}

test "an integer has only one spelling" {
  token = each("+1", "01", "-0", "00", "-", "1.0", "1e1", "--1", "x")
  expect verdict("x in -9..9", "{token}\n")
    == "1:1: x is \"{token}\", which isn't a plainly written integer"
}

test "whitespace has to be exact" {
  line = "a, b in 1..9; c in 1..9"
  expect verdict(line, "1 2\n3\n") == "valid"
  expect verdict(line, "") == "1:1: expected a, but found the end of the file"
  expect verdict(line, " 1 2\n3\n") == "1:1: expected a, but found a space"
  expect verdict(line, "1  2\n3\n") == "1:3: expected b, but found a space"
  expect verdict(line, "1\t2\n3\n") == "1:2: expected b, but found a tab"
  expect verdict(line, "1\n2\n3\n") == "1:2: expected b, but found the end of the line"
  expect verdict(line, "1 2 \n3\n") == "1:4: expected the end of the line, but found a space"
  expect verdict(line, "1 2 3\n") == "1:4: expected the end of the line, but found another value"
  expect verdict(line, "1 2\r\n3\r\n")
    == "1:4: expected the end of the line, but found a carriage return"
  expect verdict(line, "1 2\n3")
    == "2:2: expected the end of the line, but found the end of the file"
  expect verdict(line, "1 2\n3\n\n") == "3:1: expected the end of the file, but found an empty line"
  expect verdict(line, "1 2\n3\n4\n") == "3:1: expected the end of the file, but found \"4\""
}
