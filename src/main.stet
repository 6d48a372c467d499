// The command line. Only this module reads or prints anything.
import cli
import io
import system
import ./generate { Request }
import ./kind { Kind }
import ./layout { Layout, choices_in }
import ./parse
import ./restrict { LeavesOut, NoTestFits, Pin }
import ./solver { GaveUp }
import ./validate
import ./validity
import ./words
import ./writer { TooLarge }

// Works from a one-line description of a contest problem's input.
type Command =
  | check(line: Text, files: List<cli.File>)  // check test files, or standard input
  | gen(line: Text, Generating)               // print a generated test
  | words(line: Text, Wording)                // write the constraints for the problem statement

data Generating {
  kind: Kind = :random,     // what sort of test to make
  seed: Int = 1,            // the same seed gives the same test
  set: List<(Text, Text)>,  // give a variable this value wherever it's read
  only: List<Text>,         // keep a choice that has this tag to the tags named
  max_mb: Megabytes = 100,  // refuse to make a test that's larger than this
}

type Megabytes = Int where 1 <= it <= 1_000_000

data Wording {
  latex: Bool,  // write the formulas in LaTeX
}

Command is cli.Cli

Generating is cli.Cli {
  kind as "-k --kind", seed as "-s --seed", set as "--set NAME=VALUE", only as "--only TAG"
}

Wording is cli.Cli

const exit_invalid_test: u8 = 1
const exit_bad_request: u8 = 2

// A reason to stop, which has the message for the user.
type Refused { message: Text }

fn main() -> u8 {
  command = cli.read<Command>("shorthand") catch e { return cli.report(e) }
  run(command) catch refused {
    io.print_error("shorthand: {refused.message}")
    exit_bad_request
  }
}

fn run(command: Command) -> u8 {
  claim never uses Console except [print]

  match command {
    :check(line, files) => check_all(read_layout(line), files)
    :gen(line, options) => {
      print_test(read_layout(line), options)
      0
    }
    :words(line, wording) => {
      paragraph = words.paragraph(read_layout(line), if wording.latex { :latex } else { :plain })
      print("{paragraph}\n")
      0
    }
  }
}

fn read_layout(line: Str) -> Layout {
  parse.parse(line) catch e {
    // Any line breaks and tabs become spaces, so that the caret is under the mistake.
    shown = line.split_in(ascii_set("\t\r\n")).join(" ")
    indent = " ".repeat(line[..e.offset].char_count())
    fail Refused { message: "{e.message}\n  {shown}\n  {indent}^" }
  }
}

fn print_test(layout: Layout, options: Generating) {
  claim before io.write_stdout(file) { validity.is_valid(layout, file) }
  claim never uses Console except [io.write_stdout]

  pins = options.set.map(((name, value)) => read_pin(layout, name, value))
  for tag in options.only { check_tag(layout, tag) }
  request = Request {
    kind: options.kind,
    seed: options.seed,
    max_bytes: options.max_mb * 1_000_000,
    pins,
    only: options.only,
  }

  file = generate.generate(layout, request) catch e {
    fail Refused {
      message: match e {
        NoTestFits(_) => "found no test that keeps all of these limits"
        LeavesOut(left) =>
          "--only leaves out form \"{left.tag}\", which has to appear at least once"
        GaveUp(_) => "gave up looking for values that keep all of these limits, which may conflict"
        TooLarge(_) => "the test would be over {options.max_mb} MB: limit a sum, or raise --max-mb"
      },
    }
  }

  print(file)
}

fn print(output: [u8]) {
  io.write_stdout(output) catch e {
    // A reader that has seen enough, such as head, isn't a failure.
    if e.reason != :closed {
      fail Refused { message: "the output wasn't written in full: {e}" }
    }
  }
}

fn read_pin(layout: Layout, name: Str, written: Str) -> Pin {
  slot = layout.variables.find_where(variable => variable.name == name)
    else fail Refused { message: "--set: the line has no single number named {name}" }
  value = parse.constant(written) catch e { fail Refused { message: "--set {name}: {e.message}" } }
  Pin { slot, value }
}

fn check_tag(layout: Layout, tag: Str) {
  alternatives = choices_in(layout.items).flat_map(choice => choice.alternatives)
  if not alternatives.any(alternative => alternative.tag == tag) {
    fail Refused { message: "--only: no choice in the line has the tag \"{tag}\"" }
  }
}

// Checks every file, even after one that's invalid or unreadable, and returns the worst code.
fn check_all(layout: Layout, files: [cli.File]) -> u8 {
  if files.is_empty() { return check(layout, "stdin", none) }

  var worst: u8 = 0
  for file in files { worst = max(worst, check(layout, file.text(), file.path())) }
  worst
}

fn check(layout: Layout, name: Str, path: Path?) -> u8 {
  contents = io.reader_or_stdin(path).read_all() catch e {
    return io.report(exit_bad_request, "shorthand: {e}")
  }

  violation = validate.first_violation(layout, contents) else {
    print_verdict("{name}: ok")
    return 0
  }

  print_verdict("{name}:{violation.line}:{violation.column}: {violation.message}")
  exit_invalid_test
}

// A verdict can quote a file's name and contents, so its control characters are escaped.
fn print_verdict(verdict: Str) { print("{system.unquoted_line(verdict)}\n") }
