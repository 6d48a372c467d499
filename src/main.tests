// These tests run the real main on a simulated machine.
import server/scenarios { CommandResult, run_command }

fn with_tool(scene: fn()) {
  scenarios.run(main, autostart: false, files: [("good", "3 2\n"), ("bad", "3 4\n")], scene)
}

const pair = "'n in 1..9, k in 1..n'"

test "check gives a verdict on every file, and exits with the worst" with scenarios {
  with_tool(() => {
    expect run_command("check {pair} good") == CommandResult { stdout: "good: ok\n" }
    expect run_command("check {pair} bad good") == CommandResult {
      exit_code: 1,
      stdout: "bad:1:3: k is 4, but has to be from 1 to 3\ngood: ok\n",
    }

    expect run_command("check {pair} missing good") == CommandResult {
      exit_code: 2,
      stdout: "good: ok\n",
      stderr: "shorthand: \"missing\": no such file or folder\n",
    }
  })
}

test "check reads standard input if there's no file" with scenarios {
  with_tool(() => {
    expect run_command("check {pair}", input: "9 9\n") == CommandResult { stdout: "stdin: ok\n" }
  })
}

test "a file can't send control codes to the terminal" with scenarios {
  with_tool(() => {
    expect run_command("check {pair}", input: [0x1b, 'c', '\n']).stdout
      == "stdin:1:1: n is \"\\x1bc\", which isn't a plainly written integer\n"
  })
}

test "a mistake in the line is pointed at" with scenarios {
  with_tool(() => {
    expect run_command("check 'k in 1..n, n in 1..9' good") == CommandResult {
      exit_code: 2,
      stderr: """
        shorthand: n hasn't been read yet, and a bound may only mention earlier values
          k in 1..n, n in 1..9
                  ^

        """,
    }
  })
}

test "words prints one paragraph" with scenarios {
  with_tool(() => {
    expect run_command("words 'n in 1..9'")
      == CommandResult { stdout: "The only line contains an integer n (1 ≤ n ≤ 9).\n" }
    expect run_command("words 'n in 1..9' --latex").stdout.contains(`($1 \le n \le 9$)`)
    expect run_command("words 'n in 1..m'").exit_code == 2
  })
}
