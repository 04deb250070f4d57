// These tests run the real main on a simulated machine.
import server/scenarios { CommandResult, run_command, start_command }
import ./helpers { clean }

const farm: Str = embed "../layouts/farm.txt"
const farm_report: Str = embed "../test/farm.out"

// Every message arrives once, at the next tick.
pub const faultless = "--loss 0 --repeat 0 --delay 1"

// Five switches in a ring, with a costly spare link across it.
pub const ring = """
  switch 1 2 3 4 5
  link 1 2 cost 4
  link 2 3 cost 4
  link 3 4 cost 4
  link 4 5 cost 4
  link 5 1 cost 4
  link 2 5 cost 19

  """

// Gives a loss to every link of the ring, or only to those that are named by their ends.
pub fn ring_with_loss(loss: Percent, only_on: List<Text> = []) -> Text {
  var text = ""
  for line in ring.lines() {
    is_named = only_on.any(ends => line.starts_with("link {ends} "))
    is_lossy = if only_on.is_empty() { line.starts_with("link") } else { is_named }
    text.add(if is_lossy { "{line} loss {loss}\n" } else { "{line}\n" })
  }

  text
}

pub fn with_tool(scene: fn()) {
  scenarios.run(main, autostart: false, files: [("farm", farm)], scene)
}

test "the farm's report is the same from a file and from standard input" with scenarios {
  with_tool(() => {
    expect run_command("farm") == CommandResult { stdout: farm_report }
    expect run_command("-", input: farm) == CommandResult { stdout: farm_report }
  })
}

// The part of a report that shows the switches and the links.
fn tables(report: Str) -> Text { report.split_text("\n\n").list()[1..3].join("\n\n") }

test "another seed, or a worse network, takes another way to the same tree" with scenarios {
  with_tool(() => {
    report =
      run_command(each("farm --seed 2", "farm --loss 40 --repeat 50 --delay 15 --hello 1")).stdout
    expect report != farm_report and tables(report) == tables(farm_report)
  })
}

test "the tree comes back after random crashes" with scenarios {
  with_tool(() => {
    result = run_command("farm --crashes 30 --seed {each(1..4)}")
    expect result.stdout.count("crashes\n") == 31 and result.stdout.count("restarts\n") == 30
    expect result.exit_code == 0 and tables(result.stdout) == tables(farm_report)
  })
}

test "a report shows blocked links, parallel cables and separate trees" with scenarios {
  input = """
    switch 7 3 9
    link 3 7
    link 7 3
    link 3 7
    link 9 9
    at 20 cut 3 7 cable 1
    at 40 cut 3 7 cable 3
    at 41 mend 3 7 cable 3
    """
  with_tool(() => {
    result = run_command("- {faultless} --timeout 10", input: input)
    expect result.exit_code == 0 and result.stdout.ends_with(", as 2 separate trees.\n")
    expect result.stdout.contains("tick 41: link 3-7 cable 3 is mended\n")
    expect tables(result.stdout) == """
      switch  root  cost  via
      7       3        1  3
      3       3        0  -
      9       9        0  -

      link         cost  state
      3-7             1  cut
      7-3 cable 2     1  forwarding
      3-7 cable 3     1  blocked
      9-9             1  blocked
      """
  })
}

test "a trace shows each change of a root or a link" with scenarios {
  with_tool(() => {
    result = run_command(
      "- --trace {faultless} --timeout 10",
      input: "switch 1 2\nlink 1 2\nat 20 crash 1",
    )
    expect result.stdout.cut_text("\n\n").0 == """
      tick 2: switch 2 takes 1 as root
      tick 4: link 1-2 starts carrying traffic
      tick 4: the tree is complete
      tick 20: switch 1 crashes
      tick 20: link 1-2 stops carrying traffic
      tick 20: the tree is broken
      tick 29: switch 2 takes 2 as root
      tick 29: the tree is complete
      """
  })
}

test "a trace shows the root of a switch that comes back" with scenarios {
  input = "switch 1 2\nlink 1 2\nat 20 crash 2\nat 30 crash 1\nat 40 restart 2"
  with_tool(() => {
    expect run_command("- --trace {faultless} --timeout 10", input: input).stdout
      .contains("tick 40: switch 2 restarts\ntick 40: switch 2 takes 2 as root\n")
  })
}

test "a network settles no earlier than the tree that's shown came to be" with scenarios {
  input = "switch 1 2\nlink 1 2\nat 100 crash 2\nat 150 crash 1\nat 300 restart 2"
  with_tool(() => {
    verdict = run_command("-", input: input).stdout.lines().last()
    expect verdict == "Settled at tick 300, as one tree."
  })
}

test "a report says so if no switch is left" with scenarios {
  with_tool(() => {
    expect run_command("-", input: "switch 1\nat 5 crash 1").stdout
      .ends_with("Every switch is down.\n")
  })
}

test "a reader that goes away ends the tool with 141" with scenarios {
  with_tool(() => {
    process = start_command(each("farm", "farm --survey"))
    process.close_output()
    expect process.wait_for_exit(1m) == 141
  })
}

test "a trial that doesn't settle makes the exit code 1, whatever the others cut off" {
  plan = layout.parse(each("switch 1 2\nlink 1 2\nlink 1 2", "switch 1 2\nlink 1 2", "switch 1 2"))
  var found = survey.run(plan, clean) else panic("it didn't settle")
  found.trials[found.trials.size - 1].recovery = none
  expect survey_exit_code(found) == 1
}

test "a trace follows the loss of the root, and its return" with scenarios {
  input = """
    switch 1 2 3
    link 1 2
    link 2 3
    link 3 1
    at 20 crash 1
    at 60 restart 1
    """
  with_tool(() => {
    result = run_command("- --trace {faultless} --timeout 10", input: input)
    expect result.exit_code == 0 and result.stdout == """
      tick 2: switch 2 takes 1 as root
      tick 2: switch 3 takes 1 as root
      tick 4: link 1-2 starts carrying traffic
      tick 4: link 3-1 starts carrying traffic
      tick 4: the tree is complete
      tick 20: switch 1 crashes
      tick 20: link 1-2 stops carrying traffic
      tick 20: link 3-1 stops carrying traffic
      tick 20: the tree is broken
      tick 30: switch 2 takes 2 as root
      tick 30: switch 3 takes 3 as root
      tick 31: switch 3 takes 2 as root
      tick 33: link 2-3 starts carrying traffic
      tick 33: the tree is complete
      tick 60: switch 1 restarts
      tick 60: switch 1 takes 1 as root
      tick 60: the tree is broken
      tick 61: switch 2 takes 1 as root
      tick 61: switch 3 takes 1 as root
      tick 61: link 2-3 stops carrying traffic
      tick 63: link 1-2 starts carrying traffic
      tick 63: link 3-1 starts carrying traffic
      tick 63: the tree is complete

      switch  root  cost  via
      1       1        0  -
      2       1        1  1
      3       1        1  1

      link  cost  state
      1-2      1  forwarding
      2-3      1  blocked
      3-1      1  forwarding

      Messages: 135 sent, 0 lost at random, 0 repeated.
      Settled at tick 63, as one tree.

      """
  })
}

test "random crashes come after the layout's events, and spare a switch that's down"
    with scenarios {
  input = """
    switch 1 2 3 4
    link 1 2
    link 2 3
    link 3 4
    link 4 2 cost 3
    at 50 crash 1
    """
  with_tool(() => {
    result = run_command("- --crashes 3 --seed 5", input: input)
    expect result.exit_code == 0 and result.stdout == """
      tick 18: the tree is complete
      tick 50: switch 1 crashes
      tick 50: the tree is broken
      tick 127: the tree is complete
      tick 147: switch 2 crashes
      tick 147: the tree is broken
      tick 175: switch 3 crashes
      tick 237: the tree is complete
      tick 248: switch 2 restarts
      tick 248: the tree is broken
      tick 257: the tree is complete
      tick 259: switch 3 restarts
      tick 259: the tree is broken
      tick 272: the tree is complete
      tick 321: switch 2 crashes
      tick 321: the tree is broken
      tick 371: switch 2 restarts
      tick 385: the tree is complete

      switch  root  cost  via
      1       down
      2       2        0  -
      3       2        1  2
      4       2        2  3

      link  cost  state
      1-2      1  switch down
      2-3      1  forwarding
      3-4      1  forwarding
      4-2      3  blocked

      Messages: 883 sent, 72 lost at random, 72 repeated.
      Settled at tick 385, as one tree.

      """
  })
}

test "ties hold with the largest numbers, in a layout with mixed line endings" with scenarios {
  input = "switch 9223372036854775807 7 5 0 # four\r"
    + "link 0 7 cost 4294967295\r\n"
    + "link 0 5 cost 4294967295\n"
    + "link 7 9223372036854775807\r"
    + "link 5 9223372036854775807\r"
    + "link 9223372036854775807 5\n"
    + "link 7 7\n"
  with_tool(() => {
    result = run_command("- {faultless}", input: input)
    expect result.exit_code == 0 and result.stdout == """
      tick 5: the tree is complete

      switch               root        cost  via
      9223372036854775807  0     4294967296  5
      7                    0     4294967295  0
      5                    0     4294967295  0
      0                    0              0  -

      link                                 cost  state
      0-7                            4294967295  forwarding
      0-5                            4294967295  forwarding
      7-9223372036854775807                   1  blocked
      5-9223372036854775807                   1  forwarding
      9223372036854775807-5 cable 2           1  blocked
      7-7                                     1  blocked

      Messages: 281 sent, 0 lost at random, 0 repeated.
      Settled at tick 5, as one tree.

      """
  })
}

test "events happen in order of time, and at the same tick in the file's order" with scenarios {
  input = """
    switch 1 2
    link 1 2
    at 30 restart 2
    at 30 crash 2
    at 10 crash 1
    at 20 crash 1
    """
  with_tool(() => {
    result = run_command("- {faultless}", input: input)
    expect result.exit_code == 0 and result.stdout == """
      tick 4: the tree is complete
      tick 10: switch 1 crashes
      tick 10: the tree is broken
      tick 20: switch 1 crashes
      tick 30: switch 2 restarts
      tick 30: switch 2 crashes
      tick 30: the tree is complete

      switch  root  cost  via
      1       down
      2       down

      link  cost  state
      1-2      1  switch down

      Messages: 15 sent, 0 lost at random, 0 repeated.
      Every switch is down.

      """
  })
}
