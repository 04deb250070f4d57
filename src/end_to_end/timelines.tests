// What a run says has happened, and when.
import server/scenarios { run_command }
import ../main { farm_report, faultless, tables, with_tool }

// Events

test "events happen in order of time, and at the same tick in the file's order" with scenarios {
  input = """
    switch 1 2
    link 1 2
    at 30 restart 2
    at 30 crash 2
    at 10 crash 1
    at 20 crash 1
    """
  with_tool(() => {
    result = run_command("- {faultless}", input: input)
    expect result.exit_code == 0 and result.stdout == """
      tick 4: the tree is complete
      tick 10: switch 1 crashes
      tick 10: the tree is broken
      tick 20: switch 1 crashes
      tick 30: switch 2 restarts
      tick 30: switch 2 crashes
      tick 30: the tree is complete

      switch  root  cost  via
      1       down
      2       down

      link  cost  state
      1-2      1  switch down

      Messages: 15 sent, 0 lost at random, 0 repeated.
      Every switch is down.

      """
  })
}

test "a network settles no earlier than the tree that's shown came to be" with scenarios {
  input = "switch 1 2\nlink 1 2\nat 100 crash 2\nat 150 crash 1\nat 300 restart 2"
  with_tool(() => {
    verdict = run_command("-", input: input).stdout.lines().last()
    expect verdict == "Settled at tick 300, as one tree."
  })
}

// Random crashes

test "random crashes come after the layout's events, and spare a switch that's down"
    with scenarios {
  input = """
    switch 1 2 3 4
    link 1 2
    link 2 3
    link 3 4
    link 4 2 cost 3
    at 50 crash 1
    """
  with_tool(() => {
    result = run_command("- --crashes 3 --seed 5", input: input)
    expect result.exit_code == 0 and result.stdout == """
      tick 18: the tree is complete
      tick 50: switch 1 crashes
      tick 50: the tree is broken
      tick 127: the tree is complete
      tick 147: switch 2 crashes
      tick 147: the tree is broken
      tick 175: switch 3 crashes
      tick 237: the tree is complete
      tick 248: switch 2 restarts
      tick 248: the tree is broken
      tick 257: the tree is complete
      tick 259: switch 3 restarts
      tick 259: the tree is broken
      tick 272: the tree is complete
      tick 321: switch 2 crashes
      tick 321: the tree is broken
      tick 371: switch 2 restarts
      tick 385: the tree is complete

      switch  root  cost  via
      1       down
      2       2        0  -
      3       2        1  2
      4       2        2  3

      link  cost  state
      1-2      1  switch down
      2-3      1  forwarding
      3-4      1  forwarding
      4-2      3  blocked

      Messages: 883 sent, 72 lost at random, 72 repeated.
      Settled at tick 385, as one tree.

      """
  })
}

test "the tree comes back after random crashes" with scenarios {
  with_tool(() => {
    result = run_command("farm --crashes 30 --seed {each(1..4)}")
    expect result.stdout.count("crashes\n") == 31 and result.stdout.count("restarts\n") == 30
    expect result.exit_code == 0 and tables(result.stdout) == tables(farm_report)
  })
}

// Traces

test "a trace shows each change of a root or a link" with scenarios {
  with_tool(() => {
    result = run_command(
      "- --trace {faultless} --timeout 10",
      input: "switch 1 2\nlink 1 2\nat 20 crash 1",
    )
    expect result.stdout.cut_text("\n\n").0 == """
      tick 2: switch 2 takes 1 as root
      tick 4: link 1-2 starts carrying traffic
      tick 4: the tree is complete
      tick 20: switch 1 crashes
      tick 20: link 1-2 stops carrying traffic
      tick 20: the tree is broken
      tick 29: switch 2 takes 2 as root
      tick 29: the tree is complete
      """
  })
}

test "a trace shows the root of a switch that comes back" with scenarios {
  input = "switch 1 2\nlink 1 2\nat 20 crash 2\nat 30 crash 1\nat 40 restart 2"
  with_tool(() => {
    expect run_command("- --trace {faultless} --timeout 10", input: input).stdout
      .contains("tick 40: switch 2 restarts\ntick 40: switch 2 takes 2 as root\n")
  })
}

test "a trace follows the loss of the root, and its return" with scenarios {
  input = """
    switch 1 2 3
    link 1 2
    link 2 3
    link 3 1
    at 20 crash 1
    at 60 restart 1
    """
  with_tool(() => {
    result = run_command("- --trace {faultless} --timeout 10", input: input)
    expect result.exit_code == 0 and result.stdout == """
      tick 2: switch 2 takes 1 as root
      tick 2: switch 3 takes 1 as root
      tick 4: link 1-2 starts carrying traffic
      tick 4: link 3-1 starts carrying traffic
      tick 4: the tree is complete
      tick 20: switch 1 crashes
      tick 20: link 1-2 stops carrying traffic
      tick 20: link 3-1 stops carrying traffic
      tick 20: the tree is broken
      tick 30: switch 2 takes 2 as root
      tick 30: switch 3 takes 3 as root
      tick 31: switch 3 takes 2 as root
      tick 33: link 2-3 starts carrying traffic
      tick 33: the tree is complete
      tick 60: switch 1 restarts
      tick 60: switch 1 takes 1 as root
      tick 60: the tree is broken
      tick 61: switch 2 takes 1 as root
      tick 61: switch 3 takes 1 as root
      tick 61: link 2-3 stops carrying traffic
      tick 63: link 1-2 starts carrying traffic
      tick 63: link 3-1 starts carrying traffic
      tick 63: the tree is complete

      switch  root  cost  via
      1       1        0  -
      2       1        1  1
      3       1        1  1

      link  cost  state
      1-2      1  forwarding
      2-3      1  blocked
      3-1      1  forwarding

      Messages: 135 sent, 0 lost at random, 0 repeated.
      Settled at tick 63, as one tree.

      """
  })
}
