// Layouts and options that are refused, with exit code 2.
import server/scenarios { CommandResult, run_command }
import ../main { with_tool }

fn refusal(message: Str) -> CommandResult {
  CommandResult { exit_code: 2, stderr: "linktree: {message}\n" }
}

test "bad input exits with 2" with scenarios {
  with_tool(() => {
    expect run_command("x") == refusal("\"x\": no such file or folder")
    expect run_command("farm --loss 101") == refusal("--loss must be 0 to 100 (see --help)")
    expect run_command("-", input: "switch 1\nlink 1 2")
      == refusal("line 2: no earlier line declares switch 2")
    scenarios.write_file("binary", [u8(0xff)])
    expect run_command("binary") == refusal("the layout isn't UTF-8 text")
  })
}

test "a link's cost is refused without the word `cost`" with scenarios {
  with_tool(() => {
    expect run_command("-", input: "switch 1 2\nlink 1 2 5\n")
      == refusal("line 2: expected `switch ID...`, `link ID ID [cost N]` or `at TICK ...`")
  })
}

test "a bad loss is refused, by its line" with scenarios {
  start = "switch 1 2 3\nlink 1 2 loss 5\n"
  with_tool(() => {
    expect run_command("-", input: "{start}link 2 3 cost 19 loss 101\n")
      == refusal("line 3: `101` isn't a loss from 0 to 100")
    expect run_command("-", input: "{start}link 2 3 loss 30 cost 19\n")
      == refusal("line 3: expected `link ID ID [cost N] [loss P]`")
  })
}

test "a cut is refused if it doesn't say which of several cables it means" with scenarios {
  with_tool(() => {
    expect run_command("-", input: "switch 1 2\nlink 1 2\nlink 2 1\nat 5 cut 1 2\n")
      == refusal("line 4: pick a link between 1 and 2 with `cable N`, from 1 to 2")
  })
}

test "random crashes are refused if they could run past the last tick" with scenarios {
  with_tool(() => {
    expect run_command("- --crashes 1", input: "switch 1 2\nlink 1 2\nat 4294967056 restart 1\n")
      == refusal("--crashes 1 with --timeout 60 could run past tick 4294967295")
  })
}

test "a survey is refused with a trace or with random crashes" with scenarios {
  with_tool(() => {
    expect run_command("farm --survey --trace")
      == refusal("--survey can't be used with --trace (see --help)")
    expect run_command("farm --survey --crashes 1")
      == refusal("--survey can't be used with --crashes above 0 (see --help)")
    expect run_command("farm --survey --crashes 0") == run_command("farm --survey")
  })
}

test "a survey is refused if no tick is left to try its failures at" with scenarios {
  with_tool(() => {
    expect run_command("- --survey", input: "switch 1 2\nlink 1 2\nat 4294967295 cut 1 2")
      == refusal("--survey would try its failures past tick 4294967295")
  })
}
