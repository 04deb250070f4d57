import ./layout
import ./simulator

const usual = Conditions { loss: 10, repeat: 10, delay: 5, hello: 3, timeout: 60, seed: 1 }

test "with no loss, a tree lasts if the slowest hello is in time" {
  expect Conditions { ..usual, loss: 0, hello: 56 }.can_sustain(1_000_000_000)
  expect not Conditions { ..usual, loss: 0, hello: each(57..70) }.can_sustain(1)
}

test "long delays are no harm if enough hellos are in flight" {
  expect Conditions { ..usual, delay: 100, hello: 1 }.can_sustain(100)
}

test "a larger tree can stand less loss, and one with no links can stand any" {
  expect usual.can_sustain(1_000_000_000)
  expect Conditions { ..usual, loss: 40 }.can_sustain(150)
  expect not Conditions { ..usual, loss: 40 }.can_sustain(170)
  expect Conditions { ..usual, loss: 50 }.can_sustain(2)
  expect not Conditions { ..usual, loss: 60 }.can_sustain(1)
  expect Conditions { ..usual, loss: 100 }.can_sustain(0)
}

test "a real link breaks no more often than the estimate, and not far less" {
  conditions = each(
    Conditions { ..usual, loss: 0, repeat: 0, hello: 3, delay: 3, timeout: 4 },
    Conditions { ..usual, loss: 20, repeat: 0, hello: 3, delay: 1, timeout: 6 },
    Conditions { ..usual, loss: 50, hello: 2, timeout: 12 },
    Conditions { ..usual, loss: 0, hello: 1, delay: 20, timeout: 10 },
  )
  ticks = 20_000
  var breaks = 0
  plan = layout.parse("switch 1 2\nlink 1 2\nat {ticks} mend 1 2")
  _ = simulator.run(plan, conditions, (_, change) => if change is :tree_broken { breaks += 1 })
  estimate = 2.0 * conditions.chance_of_timeout() * F64(ticks / conditions.hello)
  expect estimate / 20.0 < F64(breaks) <= estimate
}
