// Reports that say NOT SETTLED, with exit code 1.
import server/scenarios { run_command }
import ../main { faultless, with_tool }

// Runs

test "a network that doesn't settle exits with 1" with scenarios {
  with_tool(() => {
    result = run_command("farm --loss 100")
    expect result.exit_code == 1 and result.stdout.contains("NOT SETTLED")
    expect not result.stdout.contains("forwarding")
  })
}

test "a network whose tree wouldn't last exits with 1, and is advised to change its timers"
    with scenarios {
  with_tool(() => {
    result =
      run_command(each("- --hello 62 --loss 0", "- --loss 80"), input: "switch 1 2\nlink 1 2")
    expect result.exit_code == 1 and not result.stdout.contains("Settled")
    expect result.stdout.ends_with(
      " ticks, since links in use may keep timing out and breaking this tree. "
        + "Try a longer --timeout or a shorter --hello.\n"
    )
  })
}

test "a tree that fails the cautious estimate is only told that it may break" with scenarios {
  input = "switch 1 2\nlink 1 2"
  with_tool(() => {
    result = run_command("- --delay 70 --repeat 100", input: input)
    expect result.exit_code == 1 and result.stdout == """
      tick 52: the tree is complete

      switch  root  cost  via
      1       1        0  -
      2       1        1  1

      link  cost  state
      1-2      1  forwarding

      Messages: 122 sent, 9 lost at random, 113 repeated.
      NOT SETTLED after 183 ticks, since links in use may keep timing out and breaking this tree. Try a longer --timeout or a shorter --hello.

      """
  })
}

test "a tree that needs too lossy a link isn't settled, though a good one is spare" with scenarios {
  input = "switch 1 2\nlink 1 2 loss {each(60, 100)}\nlink 1 2 cost 5"
  with_tool(() => {
    result = run_command("- --loss 0", input: input)
    expect result.exit_code == 1 and result.stdout.contains("NOT SETTLED")
  })
}

test "a needed link that loses everything is named, in place of advice about timers"
    with scenarios {
  input = "switch 1 2 3\nlink 1 2\nlink 2 3 loss 100"
  with_tool(() => {
    result = run_command("- {faultless}", input: input)
    expect result.exit_code == 1 and result.stdout == """

      switch  root  cost  via
      1       1        0  -
      2       1        1  1
      3       3        0  -

      link  cost  state
      1-2      1  forwarding
      2-3      1  blocked

      Messages: 830 sent, 415 lost at random, 0 repeated.
      NOT SETTLED after 620 ticks, so the tables show only the last moment. Link 2-3 loses every message, so no timer can help.

      """
  })
}

test "the dead link that's named is one needed after the last event, as the table names it"
    with scenarios {
  input = """
    switch 1 2 3
    link 1 3 cost 19 loss 100
    link 1 3
    link 1 2
    link 2 1 cost 4 loss 100
    at 100 cut 1 2 cable 1
    """
  with_tool(() => {
    result = run_command("- {faultless}", input: input)
    expect result.exit_code == 1 and result.stdout == """
      tick 4: the tree is complete
      tick 100: link 1-2 is cut
      tick 100: the tree is broken

      switch  root  cost  via
      1       1        0  -
      2       2        0  -
      3       1        1  1

      link         cost  state
      1-3            19  blocked
      1-3 cable 2     1  forwarding
      1-2             1  cut
      2-1 cable 2     4  blocked

      Messages: 1926 sent, 962 lost at random, 0 repeated.
      NOT SETTLED after 720 ticks, so the tables show only the last moment. Link 2-1 cable 2 loses every message, so no timer can help.

      """
  })
}

test "of several links that lose everything, the first that's needed is named" with scenarios {
  input = """
    switch 1 2 7 8
    link 7 8 cost 2 loss 100
    link 8 7 loss 100
    link 1 2 loss 100
    """
  with_tool(() => {
    result = run_command("- {faultless}", input: input)
    expect result.exit_code == 1 and result.stdout == """

      switch  root  cost  via
      1       1        0  -
      2       2        0  -
      7       7        0  -
      8       8        0  -

      link         cost  state
      7-8             2  blocked
      8-7 cable 2     1  blocked
      1-2             1  blocked

      Messages: 1242 sent, 1242 lost at random, 0 repeated.
      NOT SETTLED after 620 ticks, so the tables show only the last moment. Link 8-7 cable 2 loses every message, so no timer can help.

      """
  })
}

// Surveys

test "if the plain run doesn't settle, a survey prints just what that would" with scenarios {
  with_tool(() => {
    command = each("farm --loss 100", "farm --loss 60")
    result = run_command("{command} --survey")
    expect result.exit_code == 1 and result == run_command(command)
    expect run_command("- --survey --loss 100", input: "switch 1 2\nlink 1 2").stdout == """

      switch  root  cost  via
      1       1        0  -
      2       2        0  -

      link  cost  state
      1-2      1  blocked

      Messages: 440 sent, 440 lost at random, 0 repeated.
      NOT SETTLED after 660 ticks, so the tables show only the last moment. Link 1-2 loses every message, so no timer can help.

      """
  })
}

test "a survey shows the failure that leaves only too lossy a link, and exits with 1"
    with scenarios {
  input = "switch 1 2\nlink 1 2\nlink 1 2 cost 5 loss {each(60, 100)}"
  with_tool(() => {
    result = run_command("- --survey {faultless}", input: input)
    expect result.exit_code == 1 and result.stdout.cut_text("\n\n").1 == """
      failure          interrupted  outage  cut off
      cut 1 2 cable 1            ?       ?  NOT SETTLED
      crash 1                    0       0  -
      crash 2                    0       0  -
      cut 1 2 cable 2            0       0  -

      Failures: 4 tried, 0 cut off a switch, 1 not settled.

      """
  })
}

test "a trial that doesn't settle still names whom it cuts off, and counts in both totals"
    with scenarios {
  input = "switch 1 2 3 4\nlink 1 2\nlink 2 3\nlink 2 4\nlink 1 3 cost 19 loss 60"
  with_tool(() => {
    result = run_command("- --survey", input: input)
    expect result.exit_code == 1 and result.stdout == """
      Settled at tick 15, as one tree.
      Each failure is tried alone, at tick 82.

      failure  interrupted  outage  cut off
      crash 2            ?       ?  NOT SETTLED, cuts off 4
      cut 1 2            ?       ?  NOT SETTLED
      cut 2 3            ?       ?  NOT SETTLED
      cut 2 4            0       0  4
      crash 1            2      11  -
      crash 3            0       0  -
      crash 4            0       0  -
      cut 1 3            0       0  -

      Failures: 8 tried, 2 cut off a switch, 3 not settled.

      """
  })
}

test "of the trials that don't settle, those that cut off the most come first" with scenarios {
  input = "switch 1 9 10 3\nlink 1 9\nlink 9 10\nlink 9 3\nlink 3 10 loss 100"
  with_tool(() => {
    result = run_command("- --survey {faultless}", input: input)
    expect result.exit_code == 1 and result.stdout == """
      Settled at tick 5, as one tree.
      Each failure is tried alone, at tick 68.

      failure   interrupted  outage  cut off
      cut 1 9             ?       ?  NOT SETTLED, cuts off 3 9 10
      crash 9             ?       ?  NOT SETTLED, cuts off 3 10
      crash 1             ?       ?  NOT SETTLED
      cut 9 10            ?       ?  NOT SETTLED
      cut 9 3             ?       ?  NOT SETTLED
      crash 10            0       0  -
      crash 3             0       0  -
      cut 3 10            0       0  -

      Failures: 8 tried, 2 cut off a switch, 5 not settled.

      """
  })
}
