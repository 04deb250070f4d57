// Links with a loss of their own, on sites that settle.
import server/scenarios { run_command }
import ../main { faultless, ring_with_loss, with_tool }

test "a link's own loss takes the place of a higher --loss" with scenarios {
  input = """
    switch 1 2 3
    link 1 2 loss 0
    link 2 3 loss 0  # buried
    link 3 1 cost 5 loss 0
    """
  with_tool(() => {
    result = run_command("- --loss 30 --seed 4", input: input)
    expect result.exit_code == 0 and result.stdout == """
      tick 12: the tree is complete

      switch  root  cost  via
      1       1        0  -
      2       1        1  1
      3       1        2  2

      link  cost  state
      1-2      1  forwarding
      2-3      1  forwarding
      3-1      5  blocked

      Messages: 161 sent, 0 lost at random, 15 repeated.
      Settled at tick 12, as one tree.

      """
  })
}

test "a link without a loss of its own follows --loss" with scenarios {
  input = ring_with_loss(25, only_on: ["2 3", "4 5"])
  with_tool(() => {
    result = run_command("- --loss 25 --seed 9", input: input)
    expect result.exit_code == 0 and result.stdout == """
      tick 17: the tree is complete

      switch  root  cost  via
      1       1        0  -
      2       1        4  1
      3       1        8  2
      4       1        8  5
      5       1        4  1

      link  cost  state
      1-2      4  forwarding
      2-3      4  forwarding
      3-4      4  blocked
      4-5      4  forwarding
      5-1      4  forwarding
      2-5     19  blocked

      Messages: 348 sent, 91 lost at random, 19 repeated.
      Settled at tick 17, as one tree.

      """
  })
}

test "each of several cables has its own loss" with scenarios {
  input = """
    switch 1 2 3
    link 1 2
    link 2 1 cost 19 loss 100
    link 2 3
    """
  with_tool(() => {
    result = run_command("- {faultless}", input: input)
    expect result.exit_code == 0 and result.stdout == """
      tick 5: the tree is complete

      switch  root  cost  via
      1       1        0  -
      2       1        1  1
      3       1        2  2

      link         cost  state
      1-2             1  forwarding
      2-1 cable 2    19  blocked
      2-3             1  forwarding

      Messages: 141 sent, 46 lost at random, 0 repeated.
      Settled at tick 5, as one tree.

      """
  })
}

test "a spare link may lose every message" with scenarios {
  input = ring_with_loss(100, only_on: ["2 5"])
  with_tool(() => {
    result = run_command("- {faultless}", input: input)
    expect result.exit_code == 0 and result.stdout == """
      tick 5: the tree is complete

      switch  root  cost  via
      1       1        0  -
      2       1        4  1
      3       1        8  2
      4       1        8  5
      5       1        4  1

      link  cost  state
      1-2      4  forwarding
      2-3      4  forwarding
      3-4      4  blocked
      4-5      4  forwarding
      5-1      4  forwarding
      2-5     19  blocked

      Messages: 284 sent, 46 lost at random, 0 repeated.
      Settled at tick 5, as one tree.

      """
  })
}

test "a link's own loss lasts through cuts, mends and crashes" with scenarios {
  input = ring_with_loss(20) + """
    at 100 cut 1 2
    at 200 crash 5
    at 300 restart 5
    at 400 mend 1 2
    """
  with_tool(() => {
    result = run_command("-", input: input)
    expect result.exit_code == 0 and result.stdout == """
      tick 17: the tree is complete
      tick 100: link 1-2 is cut
      tick 100: the tree is broken
      tick 170: the tree is complete
      tick 200: switch 5 crashes
      tick 200: the tree is broken
      tick 288: the tree is complete
      tick 300: switch 5 restarts
      tick 300: the tree is broken
      tick 332: the tree is complete
      tick 400: link 1-2 is mended
      tick 400: the tree is broken
      tick 421: the tree is complete

      switch  root  cost  via
      1       1        0  -
      2       1        4  1
      3       1        8  2
      4       1        8  5
      5       1        4  1

      link  cost  state
      1-2      4  forwarding
      2-3      4  forwarding
      3-4      4  blocked
      4-5      4  forwarding
      5-1      4  forwarding
      2-5     19  blocked

      Messages: 1878 sent, 379 lost at random, 164 repeated.
      Settled at tick 421, as one tree.

      """
  })
}

test "a link's own loss applies in a survey" with scenarios {
  input = ring_with_loss(30)
  with_tool(() => {
    result = run_command("- --survey --loss 0", input: input)
    expect result.exit_code == 0 and result.stdout == """
      Settled at tick 22, as one tree.
      Each failure is tried alone, at tick 89.

      failure  interrupted  outage  cut off
      crash 1            3      85  -
      cut 5 1            2      78  -
      crash 5            1      69  -
      cut 1 2            2      68  -
      crash 2            1      66  -
      cut 2 3            1      65  -
      cut 4 5            1      63  -
      crash 3            0       0  -
      crash 4            0       0  -
      cut 3 4            0       0  -
      cut 2 5            0       0  -

      Failures: 11 tried, 0 cut off a switch, 0 not settled.

      """
  })
}
