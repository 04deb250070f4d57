// Surveys in which everything settles.
import server/scenarios { run_command }
import ../main { faultless, ring, with_tool }

test "a survey lists the worst failures first, and exits with 4 if one cuts off a switch"
    with scenarios {
  input = "switch 1 2 3 4 5 6\nlink 1 2\nlink 2 3\nlink 3 4\nlink 4 1\nlink 3 5\nlink 5 6"
  with_tool(() => {
    result = run_command("- --survey {faultless}", input: input)
    expect result.exit_code == 4 and result.stdout == """
      Settled at tick 7, as one tree.
      Each failure is tried alone, at tick 70.

      failure  interrupted  outage  cut off
      crash 3            0       0  5 6
      cut 3 5            0       0  5 6
      crash 5            0       0  6
      cut 5 6            0       0  6
      crash 1            4      64  -
      cut 1 2            4      61  -
      crash 2            3      60  -
      cut 2 3            3      60  -
      cut 4 1            1      59  -
      crash 4            0       0  -
      crash 6            0       0  -
      cut 3 4            0       0  -

      Failures: 12 tried, 4 cut off a switch, 0 not settled.

      """
  })
}

test "a survey exits with 0 if the site survives every failure" with scenarios {
  input = ring
  with_tool(() => {
    result = run_command("- --survey --seed 7", input: input)
    expect result.exit_code == 0 and result.stdout == """
      Settled at tick 16, as one tree.
      Each failure is tried alone, at tick 83.

      failure  interrupted  outage  cut off
      crash 1            3      72  -
      crash 2            1      70  -
      cut 1 2            2      70  -
      cut 5 1            2      66  -
      crash 5            1      61  -
      cut 4 5            1      61  -
      cut 2 3            1      60  -
      crash 3            0       0  -
      crash 4            0       0  -
      cut 3 4            0       0  -
      cut 2 5            0       0  -

      Failures: 11 tried, 0 cut off a switch, 0 not settled.

      """
  })
}

test "a survey begins after the layout's events, and leaves out what has already failed"
    with scenarios {
  with_tool(() => {
    result = run_command("farm --survey")
    expect result.exit_code == 4 and result.stdout == """
      Settled at tick 573, as one tree.
      Each failure is tried alone, at tick 640.

      failure  interrupted  outage  cut off
      crash 2            0       0  4 5
      cut 2 5            0       0  4 5
      crash 5            0       0  4
      cut 2 3            0       0  3
      cut 4 5            0       0  4
      crash 3            0       0  -
      crash 4            0       0  -

      Failures: 7 tried, 5 cut off a switch, 0 not settled.

      """
  })
}

test "a survey names cables as the layout does, and switches in rising order" with scenarios {
  input = """
    switch 30 10 20 9 40
    link 10 9
    link 9 30 cost 2
    link 30 9
    link 30 40
    link 9 20
    link 20 20
    """
  with_tool(() => {
    result = run_command("- --survey {faultless} --timeout 10", input: input)
    expect result.exit_code == 4 and result.stdout == """
      Settled at tick 5, as one tree.
      Each failure is tried alone, at tick 18.

      failure           interrupted  outage  cut off
      crash 9                     0       0  20 30 40
      crash 30                    0       0  40
      cut 10 9                    0       0  10
      cut 30 40                   0       0  40
      cut 9 20                    0       0  20
      cut 30 9 cable 2            2      11  -
      crash 10                    0       0  -
      crash 20                    0       0  -
      crash 40                    0       0  -
      cut 9 30 cable 1            0       0  -
      cut 20 20                   0       0  -

      Failures: 11 tried, 5 cut off a switch, 0 not settled.

      """
  })
}

test "a survey of separate trees exits with 4, though nothing is cut off" with scenarios {
  input = "switch 1 2 3 7 8\nlink 1 2\nlink 2 3\nlink 3 1\nlink 7 8\nlink 7 8"
  with_tool(() => {
    result = run_command("- --survey {faultless}", input: input)
    expect result.exit_code == 4 and result.stdout == """
      Settled at tick 4, as 2 separate trees.
      Each failure is tried alone, at tick 67.

      failure          interrupted  outage  cut off
      crash 1                    1      64  -
      cut 1 2                    1      59  -
      cut 3 1                    1      59  -
      cut 7 8 cable 1            1      59  -
      crash 2                    0       0  -
      crash 3                    0       0  -
      crash 7                    0       0  -
      crash 8                    0       0  -
      cut 2 3                    0       0  -
      cut 7 8 cable 2            0       0  -

      Failures: 10 tried, 0 cut off a switch, 0 not settled.

      """
  })
}

test "a survey with every switch down has nothing to try, and exits with 4" with scenarios {
  input = "switch 1\nat 5 crash 1"
  with_tool(() => {
    expect run_command("- {faultless} --timeout 10", input: input).exit_code == 0
    result = run_command("- --survey {faultless} --timeout 10", input: input)
    expect result.exit_code == 4 and result.stdout == """
      Every switch is down.
      Each failure is tried alone, at tick 18.

      failure  interrupted  outage  cut off

      Failures: 0 tried, 0 cut off a switch, 0 not settled.

      """
  })
}
