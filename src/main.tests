// These tests run the real main on a simulated machine.
import server/scenarios { CommandResult, run_command }

fn with_tool(scene: fn()) {
  scenarios.run(main, autostart: false, files: [("good", "3 2\n"), ("bad", "3 4\n")], scene)
}

const pair = "'n in 1..9, k in 1..n'"

test "check gives a verdict on every file, and exits with the worst" with scenarios {
  with_tool(() => {
    expect run_command("check {pair} good") == CommandResult { stdout: "good: ok\n" }
    expect run_command("check {pair} bad good") == CommandResult {
      exit_code: 1,
      stdout: "bad:1:3: k is 4, but has to be from 1 to 3\ngood: ok\n",
    }

    expect run_command("check {pair} missing good") == CommandResult {
      exit_code: 2,
      stdout: "good: ok\n",
      stderr: "shorthand: \"missing\": no such file or folder\n",
    }
  })
}

test "check reads standard input if there's no file" with scenarios {
  with_tool(() => {
    expect run_command("check {pair}", input: "9 9\n") == CommandResult { stdout: "stdin: ok\n" }
  })
}

test "a file can't send control codes to the terminal" with scenarios {
  with_tool(() => {
    expect run_command("check {pair}", input: [0x1b, 'c', '\n']).stdout
      == "stdin:1:1: n is \"\\x1bc\", which isn't a plainly written integer\n"
  })
}

test "a mistake in the line is pointed at" with scenarios {
  with_tool(() => {
    expect run_command("check 'k in 1..n, n in 1..9' good") == CommandResult {
      exit_code: 2,
      stderr: """
        shorthand: n hasn't been read yet, and a bound may only mention earlier values
          k in 1..n, n in 1..9
                  ^

        """,
    }
  })
}

test "every command refuses a dash that makes a range of symbols" with scenarios {
  with_tool(() => {
    for (command, range) in [
      (`check 's[3] of "+-?"'`, "+-?"),
      (`gen 's[1..9] of "0-9*+-/"'`, "+-/"),
      (`words 's[1..9] of "A-z"'`, "A-z"),
      (`words 's[1..9] of "+-*/"'`, "+-*"),
    ] {
      ran = run_command(command, input: "+5?\n")
      expect (ran.exit_code, ran.stdout) == (2, "")
      expect ran.stderr.starts_with("shorthand: the range {range} isn't allowed")
      expect ran.stderr.contains("write the dash last")
    }

    backward = run_command(`words 's[1..9] of "z-a"'`)
    expect (backward.exit_code, backward.stdout) == (2, "")
    expect backward.stderr.starts_with("shorthand: the range z-a is backward\n")
  })
}

test "a dash that's in no range stands for itself" with scenarios {
  with_tool(() => {
    sums = `check 's[1..9] of "0-9*+/-"'`
    expect run_command(sums, input: "1+2-3/4\n") == CommandResult { stdout: "stdin: ok\n" }
    expect run_command(sums, input: "1,2.3\n")
      == CommandResult { exit_code: 1, stdout: "stdin:1:2: s[2] isn't one of \"0-9*+/-\"\n" }

    three = `check 's[1..9] of "!-~"; u[4] of "a-fA-F0-9"; w[3] of "a-c-e"'`
    expect run_command(three, input: "!a\"Z_~\n0aF9\nb-e\n")
      == CommandResult { stdout: "stdin: ok\n" }
  })
}

test "words prints one paragraph" with scenarios {
  with_tool(() => {
    expect run_command("words 'n in 1..9'")
      == CommandResult { stdout: "The only line contains an integer n (1 ≤ n ≤ 9).\n" }
    expect run_command("words 'n in 1..9' --latex").stdout.contains(`($1 \le n \le 9$)`)
    expect run_command("words 'n in 1..m'").exit_code == 2
  })
}

const capped = `'t in 1..9; t cases { n in 1..9 }; sum n <= 12'`

test "gen prints a test that check accepts" with scenarios {
  with_tool(() => {
    expect run_command("gen {capped} --kind max") == CommandResult { stdout: "2\n9\n3\n" }
    made = run_command("gen {capped} --seed 5").stdout
    expect run_command("check {capped}", input: made) == CommandResult { stdout: "stdin: ok\n" }
    expect run_command("gen {capped} --seed 5").stdout == made
    expect run_command("gen {capped} --seed 6").stdout != made
  })
}

fn refusal(message: Str) -> CommandResult {
  CommandResult { exit_code: 2, stderr: "shorthand: {message}\n" }
}

test "--set holds a variable still, and the others make room for it" with scenarios {
  with_tool(() => {
    expect run_command("gen {capped} -k many --set n=2^2").stdout == "3\n4\n4\n4\n"
    expect run_command("gen {capped} -k max --set t=3").stdout == "3\n9\n2\n1\n"
    expect run_command("gen {pair} -k min --set k=5").stdout == "5 5\n"
    expect run_command(`gen 's[1..9] of "ab"' -k max --set '|s|=2'`).stdout == "bb\n"

    for settings in ["n=10", "n=1 --set n=2", "t=5 --set n=3"] {
      expect run_command("gen {capped} --set {settings}")
        == refusal("found no test that keeps all of these limits")
    }

    expect run_command("gen {capped} --set m=1")
      == refusal("--set: the line has no single number named m")
    expect run_command("gen {capped} --set n=") == refusal("--set n: expected a number or a name")
  })
}

test "gen prints nothing when it can't make a test" with scenarios {
  with_tool(() => {
    expect run_command("gen 'a[1e6] in 1..9' --max-mb 1")
      == refusal("the test would be over 1 MB: limit a sum, or raise --max-mb")
    expect run_command("gen 'l in 1..1e18, r in l..1e18; a[2] distinct in r..l'")
      == refusal("found no test that keeps all of these limits")
    expect run_command("gen 'l in 1..1e9, r in l+1..max(l, l)'")
      == refusal("gave up looking for values that keep all of these limits, which may conflict")
  })
}

test "--set holds a name in every alternative, and passes over those that it doesn't fit"
    with scenarios {
  with_tool(() => {
    line = `'4 times { either { "a", x in 1..9 } or { "b", x in 1..3 } `
      + `or { "c", x in 5..9, y in x..9 } }'`
    expect run_command("gen {line} --kind min --set x=6").stdout == "a 6\nc 6 6\na 6\nc 6 6\n"
    expect run_command("gen {line} --kind max --set y=5").stdout == "a 9\nb 3\nc 5 5\na 9\n"
    for settings in ["x=10", "x=6 --only b"] {
      expect run_command("gen {line} --set {settings}")
        == refusal("found no test that keeps all of these limits")
    }
  })
}

test "--only restricts each choice that has a named tag, and earlier values leave room"
    with scenarios {
  with_tool(() => {
    line = `'n in 1..5, q in 2..5; q times { either { "1", x in 0..n } `
      + `or { "2", u in 1..n-1, v in u+1..n } }'`
    expect run_command("gen {line} --kind min --only 2").stdout == "2 2\n2 1 2\n2 1 2\n"
    expect run_command("gen {line} --only 1 --only 3")
      == refusal(`--only: no choice in the line has the tag "3"`)
    expect run_command("gen {pair} --only 1").exit_code == 2

    nested = `'4 times { either { "+"; either { "x" } or { "-" } } or { "-" } or { "?" } }' -k max`
    expect run_command("gen {nested} --only x").stdout == "+\nx\n-\n?\n+\nx\n"
    expect run_command("gen {nested} --only + --only -").stdout == "+\n-\n-\n+\n-\n-\n"
  })
}

test "a test that never asks a question is invalid, and a second mark is refused" with scenarios {
  with_tool(() => {
    line = `'2 times { either { "1" } or { "2" } at least once }'`
    expect run_command("check {line}", input: "1\n1\n") == CommandResult {
      exit_code: 1,
      stdout: "stdin:3:1: form \"2\" has to appear at least once, but never does\n",
    }

    twice =
      run_command("{each("check", "gen", "words")} {line.replace(" or", " at least once or")}")
    expect (twice.exit_code, twice.stdout) == (2, "")
  })
}

test "--only can't leave out the alternative that has to appear" with scenarios {
  with_tool(() => {
    line = `'2 times { either { "a"; either { "x" } at least once or { "y" } } or { "b" } }' -k max`
    expect run_command("gen {line} --only x").stdout == "a\nx\nb\n"
    expect run_command("gen {line} --only a").stdout == "a\nx\na\ny\n"
    expect run_command("gen {line} --only {each("y", "b")}")
      == refusal(`--only leaves out form "x", which has to appear at least once`)
  })
}
