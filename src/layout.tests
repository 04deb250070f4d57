import random

test "reads every kind of line, and sorts the events by time" {
  text = """
    # A comment, and then a blank line.

    switch 30 10
    switch 20  # the barn
    link 30 10
    link 10 20 cost 7
    link 20 10 cost 4294967295
    at 9 restart 20
    at 5 crash 20
    at 9 cut 10 30
    at 9 cut 10 20 cable 2
    at 12 mend 30 10
    at 12 mend 20 10 cable 1
    """
  expect parse(text) == Layout {
    ids: [30, 10, 20],
    cables: [
      Cable { first: 0, second: 1, cost: 1 },
      Cable { first: 1, second: 2, cost: 7 },
      Cable { first: 2, second: 1, cost: 4_294_967_295, parallel_number: 2 },
    ],
    events: [
      Event { tick: 5, action: :crash(2) },
      Event { tick: 9, action: :restart(2) },
      Event { tick: 9, action: :cut(0) },
      Event { tick: 9, action: :cut(2) },
      Event { tick: 12, action: :mend(0) },
      Event { tick: 12, action: :mend(1) },
    ],
  }
}

test "each cable may end with a loss of its own" {
  text = "switch 1 2\nlink 1 2 loss 0\nlink 1 2\nlink 2 1 cost 19 loss 100  # radio"
  expect parse(text).cables == [
    Cable { first: 0, second: 1, cost: 1, loss: 0 },
    Cable { first: 0, second: 1, cost: 1, loss: none, parallel_number: 2 },
    Cable { first: 1, second: 0, cost: 19, loss: 100, parallel_number: 3 },
  ]
}

expect parse("switch 0 9223372036854775807\r\n").ids == [0, Int.max_value()]
expect parse("switch 1 2  # the barns\rlink 1 2\r").cables.size == 1
expect parse("# nothing\n") fails Error { message: "the layout has no switches" }

test "any mix of line endings and comments gives the same layout and line numbers" (seed: u32) {
  lines = ["switch 1 2", "switch 3", "link 1 2", "link 2 3 cost 4", "at 5 cut 1 2"]
  var rng = random.new(seed), text = ""
  for line in lines {
    text.add(
      line + ["", " ", "#", " # link 1 3"][rng.below(4)] + ["\n", "\r\n", "\r"][rng.below(3)]
    )
  }

  expect parse(text) == parse(lines.join("\n"))
  expect parse("{text}switch 3") fails Error { message: "line 6: there's already a switch 3" }
}

// The complaint about this line, when it follows a layout with two cables between 1 and 2.
fn complaint(line: Str) -> Text {
  _ = parse("switch 1 2 3\nlink 1 2\nlink 2 1\n{line}") catch e { return e.message }
  "accepted"
}

test complaint {
  "switch 4 2"                 => "line 4: there's already a switch 2"
  "switch -4"                  => "line 4: `-4` isn't an identifier from 0 to 9223372036854775807"
  "switch 9223372036854775808" => "line 4: `9223372036854775808` isn't an identifier from 0 to 9223372036854775807"
  "switch"                     => "line 4: expected `switch ID...`, `link ID ID [cost N]` or `at TICK ...`"
  "link 1 2 5"                 => "line 4: expected `switch ID...`, `link ID ID [cost N]` or `at TICK ...`"
  "link 1 4"                   => "line 4: no earlier line declares switch 4"
  "link 1 3 cost 0"            => "line 4: `0` isn't a cost from 1 to 4294967295"
  "link 1 3 cost 4294967296"   => "line 4: `4294967296` isn't a cost from 1 to 4294967295"
  "link 1 3 loss 101"          => "line 4: `101` isn't a loss from 0 to 100"
  "link 1 3 loss -1"           => "line 4: `-1` isn't a loss from 0 to 100"
  "link 1 3 cost 2 loss 2.5"   => "line 4: `2.5` isn't a loss from 0 to 100"
  "link 1 3 loss 30%"          => "line 4: `30%` isn't a loss from 0 to 100"
  "link 1 3 cost 0 loss 5"     => "line 4: `0` isn't a cost from 1 to 4294967295"
  "link 1 3 loss"              => "line 4: expected `link ID ID [cost N] [loss P]`"
  "link 1 3 cost 2 loss # 5"   => "line 4: expected `link ID ID [cost N] [loss P]`"
  "link 1 3 loss 5 loss 5"     => "line 4: expected `link ID ID [cost N] [loss P]`"
  "link 1 3 loss 5 cost 2"     => "line 4: expected `link ID ID [cost N] [loss P]`"
  "link loss"                  => "line 4: expected `link ID ID [cost N] [loss P]`"
  "link loss 5"                => "line 4: `loss` isn't an identifier from 0 to 9223372036854775807"
  "link 1 4 cost 0 loss 101"   => "line 4: `0` isn't a cost from 1 to 4294967295"
  "link 1 4 loss 101"          => "line 4: `101` isn't a loss from 0 to 100"
  "at 0 crash 1"               => "line 4: `0` isn't a tick from 1 to 4294967295"
  "at 5"                       => "line 4: expected `crash ID`, `restart ID`, `cut ID ID` or `mend ID ID`"
  "at 5 cut 1 3"               => "line 4: no earlier line links 1 and 3"
  "at 5 cut 1 2"               => "line 4: pick a link between 1 and 2 with `cable N`, from 1 to 2"
  "at 5 mend 1 2 cable 3"      => "line 4: pick a link between 1 and 2 with `cable N`, from 1 to 2"
}
