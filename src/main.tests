// These tests run the real main on a simulated machine.
import server/scenarios { CommandResult, run_command, start_command }

const farm: Str = embed "../layouts/farm.txt"
const farm_report: Str = embed "../test/farm.out"
const faultless = "--loss 0 --repeat 0 --delay 1 --timeout 10"

fn with_tool(scene: fn()) {
  scenarios.run(main, autostart: false, files: [("farm", farm)], scene)
}

test "the farm's report is the same from a file and from standard input" with scenarios {
  with_tool(() => {
    expect run_command("farm") == CommandResult { stdout: farm_report }
    expect run_command("-", input: farm) == CommandResult { stdout: farm_report }
  })
}

// The part of a report that shows the switches and the links.
fn tables(report: Str) -> Text { report.split_text("\n\n").list()[1..3].join("\n\n") }

test "another seed, or a worse network, takes another way to the same tree" with scenarios {
  with_tool(() => {
    report =
      run_command(each("farm --seed 2", "farm --loss 40 --repeat 50 --delay 15 --hello 1")).stdout
    expect report != farm_report and tables(report) == tables(farm_report)
  })
}

test "the tree comes back after random crashes" with scenarios {
  with_tool(() => {
    result = run_command("farm --crashes 30 --seed {each(1..4)}")
    expect result.stdout.count("crashes\n") == 31 and result.stdout.count("restarts\n") == 30
    expect result.exit_code == 0 and tables(result.stdout) == tables(farm_report)
  })
}

test "shows blocked links, parallel cables and separate trees" with scenarios {
  input = """
    switch 7 3 9
    link 3 7
    link 7 3
    link 3 7
    link 9 9
    at 20 cut 3 7 cable 1
    at 40 cut 3 7 cable 3
    at 41 mend 3 7 cable 3
    """
  with_tool(() => {
    result = run_command("- {faultless}", input: input)
    expect result.exit_code == 0 and result.stdout.ends_with(", as 2 separate trees.\n")
    expect result.stdout.contains("tick 41: link 3-7 cable 3 is mended\n")
    expect tables(result.stdout) == """
      switch  root  cost  via
      7       3        1  3
      3       3        0  -
      9       9        0  -

      link         cost  state
      3-7             1  cut
      7-3 cable 2     1  forwarding
      3-7 cable 3     1  blocked
      9-9             1  blocked
      """
  })
}

test "a trace shows each change of a root or a link" with scenarios {
  with_tool(() => {
    result = run_command("- --trace {faultless}", input: "switch 1 2\nlink 1 2\nat 20 crash 1")
    expect result.stdout.cut_text("\n\n").0 == """
      tick 2: switch 2 takes 1 as root
      tick 4: link 1-2 starts carrying traffic
      tick 4: the tree is complete
      tick 20: switch 1 crashes
      tick 20: link 1-2 stops carrying traffic
      tick 20: the tree is broken
      tick 29: switch 2 takes 2 as root
      tick 29: the tree is complete
      """
  })
}

test "a trace shows the root of a switch that comes back" with scenarios {
  input = "switch 1 2\nlink 1 2\nat 20 crash 2\nat 30 crash 1\nat 40 restart 2"
  with_tool(() => {
    expect run_command("- --trace {faultless}", input: input).stdout
      .contains("tick 40: switch 2 restarts\ntick 40: switch 2 takes 2 as root\n")
  })
}

test "a network settles no earlier than the tree that's shown came to be" with scenarios {
  input = "switch 1 2\nlink 1 2\nat 100 crash 2\nat 150 crash 1\nat 300 restart 2"
  with_tool(() => {
    verdict = run_command("-", input: input).stdout.lines().last()
    expect verdict == "Settled at tick 300, as one tree."
  })
}

test "says so if no switch is left" with scenarios {
  with_tool(() => {
    expect run_command("-", input: "switch 1\nat 5 crash 1").stdout
      .ends_with("Every switch is down.\n")
  })
}

test "a network that doesn't settle exits with 1" with scenarios {
  with_tool(() => {
    result = run_command("farm --loss 100")
    expect result.exit_code == 1 and result.stdout.contains("NOT SETTLED")
    expect not result.stdout.contains("forwarding")
  })
}

test "so does one whose tree wouldn't last" with scenarios {
  with_tool(() => {
    result =
      run_command(each("- --hello 62 --loss 0", "- --loss 80"), input: "switch 1 2\nlink 1 2")
    expect result.exit_code == 1 and not result.stdout.contains("Settled")
    expect result.stdout.ends_with(
      " ticks, since links in use will keep timing out and breaking this tree. "
        + "Try a longer --timeout or a shorter --hello.\n"
    )
  })
}

fn refusal(message: Str) -> CommandResult {
  CommandResult { exit_code: 2, stderr: "linktree: {message}\n" }
}

test "bad input exits with 2" with scenarios {
  with_tool(() => {
    expect run_command("x") == refusal("\"x\": no such file or folder")
    expect run_command("farm --loss 101") == refusal("--loss must be 0 to 100 (see --help)")
    expect run_command("-", input: "switch 1\nlink 1 2")
      == refusal("line 2: no earlier line declares switch 2")
    scenarios.write_file("binary", [u8(0xff)])
    expect run_command("binary") == refusal("the layout isn't UTF-8 text")
  })
}

test "a reader that goes away ends the tool with 141" with scenarios {
  with_tool(() => {
    process = start_command("farm")
    process.close_output()
    expect process.wait_for_exit(1m) == 141
  })
}
