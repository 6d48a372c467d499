// The command line. Only this module reads or prints anything.
import cli
import io
import system
import ./layout { Layout }
import ./parse
import ./validate
import ./words

// Works from a one-line description of a contest problem's input.
type Command =
  | check(line: Text, files: List<cli.File>)  // check test files, or standard input
  | words(line: Text, Wording)                // write the constraints for the problem statement

data Wording {
  latex: Bool,  // write the formulas in LaTeX
}

Command is cli.Cli
Wording is cli.Cli

const exit_invalid_test: u8 = 1
const exit_bad_request: u8 = 2

// A reason to stop, which has the message for the user.
type Refused { message: Text }

fn main() -> u8 {
  command = cli.read<Command>("shorthand") catch e { return cli.report(e) }
  run(command) catch refused {
    io.print_error("shorthand: {refused.message}")
    exit_bad_request
  }
}

fn run(command: Command) -> u8 {
  match command {
    :check(line, files) => check_all(read_layout(line), files)
    :words(line, wording) => {
      Console.print(words.paragraph(read_layout(line), if wording.latex { :latex } else { :plain }))
      0
    }
  }
}

fn read_layout(line: Str) -> Layout {
  parse.parse(line) catch e {
    // Any line breaks and tabs become spaces, so that the caret is under the mistake.
    shown = line.split_in(ascii_set("\t\r\n")).join(" ")
    indent = " ".repeat(line[..e.offset].char_count())
    fail Refused { message: "{e.message}\n  {shown}\n  {indent}^" }
  }
}

// Checks every file, even after one that's invalid or unreadable, and returns the worst code.
fn check_all(layout: Layout, files: [cli.File]) -> u8 {
  if files.is_empty() { return check(layout, "stdin", none) }

  var worst: u8 = 0
  for file in files { worst = max(worst, check(layout, file.text(), file.path())) }
  worst
}

fn check(layout: Layout, name: Str, path: Path?) -> u8 {
  contents = io.reader_or_stdin(path).read_all() catch e {
    return io.report(exit_bad_request, "shorthand: {e}")
  }

  violation = validate.first_violation(layout, contents) else {
    print_verdict("{name}: ok")
    return 0
  }

  print_verdict("{name}:{violation.line}:{violation.column}: {violation.message}")
  exit_invalid_test
}

// A verdict can quote a file's name and contents, so its control characters are escaped.
fn print_verdict(verdict: Str) { Console.print("{system.unquoted_line(verdict)}") }
