// These tests run the real main on a simulated machine. Here are the helpers, and the tests of a
// plain report and of exiting. Each other subject has a file in end_to_end/.
import server/scenarios { CommandResult, run_command, start_command }
import ./helpers { clean }

const farm: Str = embed "../layouts/farm.txt"
pub const farm_report: Str = embed "../test/farm.out"

// Every message arrives once, at the next tick.
pub const faultless = "--loss 0 --repeat 0 --delay 1"

// Five switches in a ring, with a costly spare link across it.
pub const ring = """
  switch 1 2 3 4 5
  link 1 2 cost 4
  link 2 3 cost 4
  link 3 4 cost 4
  link 4 5 cost 4
  link 5 1 cost 4
  link 2 5 cost 19

  """

// Gives a loss to every link of the ring, or only to those that are named by their ends.
pub fn ring_with_loss(loss: Percent, only_on: List<Text> = []) -> Text {
  var text = ""
  for line in ring.lines() {
    is_named = only_on.any(ends => line.starts_with("link {ends} "))
    is_lossy = if only_on.is_empty() { line.starts_with("link") } else { is_named }
    text.add(if is_lossy { "{line} loss {loss}\n" } else { "{line}\n" })
  }

  text
}

pub fn with_tool(scene: fn()) {
  scenarios.run(main, autostart: false, files: [("farm", farm)], scene)
}

// The part of a report that shows the switches and the links.
pub fn tables(report: Str) -> Text { report.split_text("\n\n").list()[1..3].join("\n\n") }

test "the farm's report is the same from a file and from standard input" with scenarios {
  with_tool(() => {
    expect run_command("farm") == CommandResult { stdout: farm_report }
    expect run_command("-", input: farm) == CommandResult { stdout: farm_report }
  })
}

test "another seed, or a worse network, takes another way to the same tree" with scenarios {
  with_tool(() => {
    report =
      run_command(each("farm --seed 2", "farm --loss 40 --repeat 50 --delay 15 --hello 1")).stdout
    expect report != farm_report and tables(report) == tables(farm_report)
  })
}

test "a report shows blocked links, parallel cables and separate trees" with scenarios {
  input = """
    switch 7 3 9
    link 3 7
    link 7 3
    link 3 7
    link 9 9
    at 20 cut 3 7 cable 1
    at 40 cut 3 7 cable 3
    at 41 mend 3 7 cable 3
    """
  with_tool(() => {
    result = run_command("- {faultless} --timeout 10", input: input)
    expect result.exit_code == 0 and result.stdout.ends_with(", as 2 separate trees.\n")
    expect result.stdout.contains("tick 41: link 3-7 cable 3 is mended\n")
    expect tables(result.stdout) == """
      switch  root  cost  via
      7       3        1  3
      3       3        0  -
      9       9        0  -

      link         cost  state
      3-7             1  cut
      7-3 cable 2     1  forwarding
      3-7 cable 3     1  blocked
      9-9             1  blocked
      """
  })
}

test "ties hold with the largest numbers, in a layout with mixed line endings" with scenarios {
  input = "switch 9223372036854775807 7 5 0 # four\r"
    + "link 0 7 cost 4294967295\r\n"
    + "link 0 5 cost 4294967295\n"
    + "link 7 9223372036854775807\r"
    + "link 5 9223372036854775807\r"
    + "link 9223372036854775807 5\n"
    + "link 7 7\n"
  with_tool(() => {
    result = run_command("- {faultless}", input: input)
    expect result.exit_code == 0 and result.stdout == """
      tick 5: the tree is complete

      switch               root        cost  via
      9223372036854775807  0     4294967296  5
      7                    0     4294967295  0
      5                    0     4294967295  0
      0                    0              0  -

      link                                 cost  state
      0-7                            4294967295  forwarding
      0-5                            4294967295  forwarding
      7-9223372036854775807                   1  blocked
      5-9223372036854775807                   1  forwarding
      9223372036854775807-5 cable 2           1  blocked
      7-7                                     1  blocked

      Messages: 281 sent, 0 lost at random, 0 repeated.
      Settled at tick 5, as one tree.

      """
  })
}

test "a report says so if no switch is left" with scenarios {
  with_tool(() => {
    expect run_command("-", input: "switch 1\nat 5 crash 1").stdout
      .ends_with("Every switch is down.\n")
  })
}

test "a reader that goes away ends the tool with 141" with scenarios {
  with_tool(() => {
    process = start_command(each("farm", "farm --survey"))
    process.close_output()
    expect process.wait_for_exit(1m) == 141
  })
}

test "a trial that doesn't settle makes the exit code 1, whatever the others cut off" {
  plan = layout.parse(each("switch 1 2\nlink 1 2\nlink 1 2", "switch 1 2\nlink 1 2", "switch 1 2"))
  var found = survey.run(plan, clean) else panic("it didn't settle")
  found.trials[found.trials.size - 1].recovery = none
  expect survey_exit_code(found) == 1
}
