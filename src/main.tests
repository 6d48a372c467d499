// These tests run the real main on a simulated machine.
import server/scenarios { CommandResult, run_command, write_file }

fn with_tool(scene: fn()) {
  scenarios.run(main, autostart: false, files: [("good", "3 2\n"), ("bad", "3 4\n")], scene)
}

const pair = "'n in 1..9, k in 1..n'"

test "check gives a verdict on every file, and exits with the worst" with scenarios {
  with_tool(() => {
    expect run_command("check {pair} good") == CommandResult { stdout: "good: ok\n" }
    expect run_command("check {pair} bad good") == CommandResult {
      exit_code: 1,
      stdout: "bad:1:3: k is 4, but has to be from 1 to 3\ngood: ok\n",
    }

    expect run_command("check {pair} missing good") == CommandResult {
      exit_code: 2,
      stdout: "good: ok\n",
      stderr: "shorthand: \"missing\": no such file or folder\n",
    }
  })
}

test "check reads standard input if there's no file" with scenarios {
  with_tool(() => {
    expect run_command("check {pair}", input: "9 9\n") == CommandResult { stdout: "stdin: ok\n" }
  })
}

test "a file can't send control codes to the terminal" with scenarios {
  with_tool(() => {
    expect run_command("check {pair}", input: [0x1b, 'c', '\n']).stdout
      == "stdin:1:1: n is \"\\x1bc\", which isn't a plainly written integer\n"
  })
}

test "a mistake in the line is pointed at" with scenarios {
  with_tool(() => {
    expect run_command("check 'k in 1..n, n in 1..9' good") == CommandResult {
      exit_code: 2,
      stderr: """
        shorthand: n hasn't been read yet, and a bound may only mention earlier values
          k in 1..n, n in 1..9
                  ^

        """,
    }

    refused = run_command("gen 'k in 1..n, n in 1..9'")
    expect (refused.exit_code, refused.stdout) == (2, "") and refused.stderr.contains("read")
  })
}

test "every command refuses a dash that makes a range of symbols" with scenarios {
  with_tool(() => {
    for (command, range) in [
      (`check 's[3] of "+-?"'`, "+-?"),
      (`gen 's[1..9] of "0-9*+-/"'`, "+-/"),
      (`words 's[1..9] of "A-z"'`, "A-z"),
      (`words 's[1..9] of "+-*/"'`, "+-*"),
    ] {
      ran = run_command(command, input: "+5?\n")
      expect (ran.exit_code, ran.stdout) == (2, "")
      expect ran.stderr.starts_with("shorthand: the range {range} isn't allowed")
      expect ran.stderr.contains("write the dash last")
    }

    backward = run_command(`words 's[1..9] of "z-a"'`)
    expect (backward.exit_code, backward.stdout) == (2, "")
    expect backward.stderr.starts_with("shorthand: the range z-a is backward\n")
  })
}

test "a dash that's in no range stands for itself" with scenarios {
  with_tool(() => {
    sums = `check 's[1..9] of "0-9*+/-"'`
    expect run_command(sums, input: "1+2-3/4\n") == CommandResult { stdout: "stdin: ok\n" }
    expect run_command(sums, input: "1,2.3\n")
      == CommandResult { exit_code: 1, stdout: "stdin:1:2: s[2] isn't one of \"0-9*+/-\"\n" }

    three = `check 's[1..9] of "!-~"; u[4] of "a-fA-F0-9"; w[3] of "a-c-e"'`
    expect run_command(three, input: "!a\"Z_~\n0aF9\nb-e\n")
      == CommandResult { stdout: "stdin: ok\n" }
  })
}

test "words prints one paragraph" with scenarios {
  with_tool(() => {
    expect run_command("words 'n in 1..9'")
      == CommandResult { stdout: "The only line contains an integer n (1 ≤ n ≤ 9).\n" }
    expect run_command("words 'n in 1..9' --latex").stdout.contains(`($1 \le n \le 9$)`)
    expect run_command("words 'n in 1..m'").exit_code == 2
  })
}

const capped = `'t in 1..9; t cases { n in 1..9 }; sum n <= 12'`

test "gen prints a test that check accepts" with scenarios {
  with_tool(() => {
    expect run_command("gen {capped} --kind max") == CommandResult { stdout: "2\n9\n3\n" }
    made = run_command("gen {capped} --seed 5").stdout
    expect run_command("check {capped}", input: made) == CommandResult { stdout: "stdin: ok\n" }
    expect run_command("gen {capped} --seed 5").stdout == made
    expect run_command("gen {capped} --seed 6").stdout != made
  })
}

fn refusal(message: Str) -> CommandResult {
  CommandResult { exit_code: 2, stderr: "shorthand: {message}\n" }
}

test "--set holds a variable still, and the others make room for it" with scenarios {
  with_tool(() => {
    expect run_command("gen {capped} -k many --set n=2^2").stdout == "3\n4\n4\n4\n"
    expect run_command("gen {capped} -k max --set t=3").stdout == "3\n9\n2\n1\n"
    expect run_command("gen {pair} -k min --set k=5").stdout == "5 5\n"
    expect run_command(`gen 's[1..9] of "ab"' -k max --set '|s|=2'`).stdout == "bb\n"

    for settings in ["n=10", "n=1 --set n=2", "t=5 --set n=3"] {
      expect run_command("gen {capped} --set {settings}")
        == refusal("found no test that keeps all of these limits")
    }

    expect run_command("gen {capped} --set m=1")
      == refusal("--set: the line has no single number named m")
    expect run_command("gen {capped} --set n=") == refusal("--set n: expected a number or a name")
  })
}

test "gen prints nothing when it can't make a test" with scenarios {
  with_tool(() => {
    expect run_command("gen 'a[1e6] in 1..9' --max-mb 1")
      == refusal("the test would be over 1 MB: limit a sum, or raise --max-mb")
    expect run_command("gen 'l in 1..1e18, r in l..1e18; a[2] distinct in r..l'")
      == refusal("found no test that keeps all of these limits")
    expect run_command("gen 'l in 1..1e9, r in l+1..max(l, l)'")
      == refusal("gave up looking for values that keep all of these limits, which may conflict")
  })
}

test "--set holds a name in every alternative, and passes over those that it doesn't fit"
    with scenarios {
  with_tool(() => {
    line = `'4 times { either { "a", x in 1..9 } or { "b", x in 1..3 } `
      + `or { "c", x in 5..9, y in x..9 } }'`
    expect run_command("gen {line} --kind min --set x=6").stdout == "a 6\nc 6 6\na 6\nc 6 6\n"
    expect run_command("gen {line} --kind max --set y=5").stdout == "a 9\nb 3\nc 5 5\na 9\n"
    for settings in ["x=10", "x=6 --only b"] {
      expect run_command("gen {line} --set {settings}")
        == refusal("found no test that keeps all of these limits")
    }
  })
}

test "--only restricts each choice that has a named tag, and earlier values leave room"
    with scenarios {
  with_tool(() => {
    line = `'n in 1..5, q in 2..5; q times { either { "1", x in 0..n } `
      + `or { "2", u in 1..n-1, v in u+1..n } }'`
    expect run_command("gen {line} --kind min --only 2").stdout == "2 2\n2 1 2\n2 1 2\n"
    expect run_command("gen {line} --only 1 --only 3")
      == refusal(`--only: no choice in the line has the tag "3"`)
    expect run_command("gen {pair} --only 1").exit_code == 2

    nested = `'4 times { either { "+"; either { "x" } or { "-" } } or { "-" } or { "?" } }' -k max`
    expect run_command("gen {nested} --only x").stdout == "+\nx\n-\n?\n+\nx\n"
    expect run_command("gen {nested} --only + --only -").stdout == "+\n-\n-\n+\n-\n-\n"
  })
}

test "a test that never asks a question is invalid, and a second mark is refused" with scenarios {
  with_tool(() => {
    line = `'2 times { either { "1" } or { "2" } at least once }'`
    expect run_command("check {line}", input: "1\n1\n") == CommandResult {
      exit_code: 1,
      stdout: "stdin:3:1: form \"2\" has to appear at least once, but never does\n",
    }

    twice =
      run_command("{each("check", "gen", "words")} {line.replace(" or", " at least once or")}")
    expect (twice.exit_code, twice.stdout) == (2, "")
  })
}

test "--only can't leave out the alternative that has to appear" with scenarios {
  with_tool(() => {
    line = `'2 times { either { "a"; either { "x" } at least once or { "y" } } or { "b" } }' -k max`
    expect run_command("gen {line} --only x").stdout == "a\nx\nb\n"
    expect run_command("gen {line} --only a").stdout == "a\nx\na\ny\n"
    expect run_command("gen {line} --only {each("y", "b")}")
      == refusal(`--only leaves out form "x", which has to appear at least once`)
  })
}

test "check names the line, the column and the case of each file's mistake" with scenarios {
  with_tool(() => {
    write_file("good.in", "2\n4\n4 3 2 1\n1 2\n3 2\n2 4\n1\n7\n")
    write_file("repeat.in", "1\n3\n5 8 5\n1 2\n2 3\n")
    write_file("cycle.in", "1\n4\n1 2 3 4\n1 2\n2 3\n3 1\n")
    write_file("twice.in", "2\n1\n9\n3\n1 2 3\n1 2\n2 1\n")
    write_file("sum.in", "2\n3\n1 2 3\n1 2\n1 3\n3\n1 2 3\n1 2\n1 3\n")
    line = `'t in 1..3; t cases { n in 1..4; a[n] distinct in 1..9; tree on n }; sum n <= 5'`
    expect run_command("check {line} good.in repeat.in cycle.in twice.in sum.in") == CommandResult {
      exit_code: 1,
      stdout: """
        good.in: ok
        repeat.in:3:5: a[3] is 5, as is a[1], but they have to be distinct (in case 1)
        cycle.in:6:1: edge 3 closes a cycle, so this isn't a tree (in case 1)
        twice.in:7:1: edge 2 repeats edge 1 (in case 2)
        sum.in:6:1: the sum of n passes its limit of 5 here, and is 6 over the whole file

        """,
    }
  })
}

test "check is as strict as a judge" with scenarios {
  with_tool(() => {
    write_file("good.in", "3\n-2 0 0\n")
    write_file("crlf.in", "2\r\n1 2\r\n")
    write_file("padded.in", "2\n1 02\n")
    write_file("space.in", "2\n1 2 \n")
    write_file("unended.in", "2\n1 2")
    write_file("order.in", "3\n1 3 2\n")
    files = "good.in crlf.in padded.in space.in unended.in order.in"
    expect run_command("check 'n in 1..9; a[n] sorted in -9..9' {files}") == CommandResult {
      exit_code: 1,
      stdout: """
        good.in: ok
        crlf.in:1:2: expected the end of the line, but found a carriage return
        padded.in:2:3: a[2] is "02", which isn't a plainly written integer
        space.in:2:4: expected the end of the line, but found a space
        unended.in:2:4: expected the end of the line, but found the end of the file
        order.in:2:5: a[3] is 2, after 3, but a has to be sorted

        """,
    }
  })
}

test "words describes a string and a weighted graph" with scenarios {
  with_tool(() => {
    line = `'n in 2..1e5, m in n-1..2e5; s[n] of "RB"; `
      + `connected graph on n with m edges weights 1..1e9'`
    expect run_command("words {line}") == CommandResult {
      stdout: "The first line contains two integers n and m (2 ≤ n ≤ 10^5; n - 1 ≤ m ≤ 2·10^5). "
        + `The next line contains a string s of length n made of the characters "R" and "B". `
        + "Each of the next m lines contains two integers from 1 to n, the ends of an edge, then "
        + "its weight, an integer from 1 to 10^9. The edges are undirected, and form a connected "
        + "graph on n vertices with no self-loops or multiple edges.\n",
    }
  })
}

test "gen shares a sum among cases, and a value that's no length needn't reach its limit"
    with scenarios {
  with_tool(() => {
    expect run_command(`gen 't in 1..6; t cases { n in 2..10 }; sum n <= 25' --kind many`)
      == CommandResult { stdout: "6\n4\n4\n4\n4\n4\n5\n" }
    expect run_command(`gen 't in 1..9; t cases { n in 3..8 }; sum n <= 9' --kind max`)
      == CommandResult { stdout: "2\n6\n3\n" }
  })
}

test "a seed's test stays the same, for README.md's example and for marked queries" with scenarios {
  with_tool(() => {
    trees =
      `'t in 1..1e4; t cases { n in 1..2e5; a[n] distinct in 1..1e9; tree on n }; sum n <= 2e5'`
    expect run_command("gen {trees} --kind small --seed 2 --set t=1")
      == CommandResult { stdout: "1\n7\n2 16 4 12 9 10 15\n4 7\n5 3\n1 3\n2 3\n1 6\n1 7\n" }

    queries = `'t in 1..3; t cases { n in 1..9, q in 1..4; q times { `
      + `either { "+", k in 1..n, a[k] in 1..99 } or { "-", l in 1..n, r in l..n } `
      + `or { "?", x in n..4 } at least once } }; sum k <= 12'`
    expect run_command("gen {queries} --kind large --seed 3") == CommandResult {
      stdout: "2\n9 4\n+ 9 69 64 22 53 43 40 21 71 94\n- 2 9\n+ 3 68 64 75\n- 7 7\n"
        + "4 4\n- 1 1\n? 4\n- 3 4\n? 4\n",
    }
  })
}
