import ./helpers { usual }
import ./layout
import ./simulator

fn links(count: Size, loss: Percent) -> List<Percent> { List.filled(count, loss) }

test "with no loss, a tree lasts if the slowest hello is in time" {
  expect Conditions { ..usual, hello: 56 }.chance_of_timeout(0) == 0.0
  expect Conditions { ..usual, hello: 56 }.can_sustain(links(1_000_000, 0))
  expect not Conditions { ..usual, hello: each(57..70) }.can_sustain([0])
}

test "long delays are no harm if enough hellos are in flight" {
  expect Conditions { ..usual, delay: 100, hello: 1 }.can_sustain(links(100, 10))
}

test "a larger tree can stand less loss, and one with no links can stand any" {
  expect 2.0 * 1e9 * usual.chance_of_timeout(10) * F64(hellos_to_last) <= 1.0  // A billion links.
  expect usual.can_sustain(links(1_000_000, 10))
  expect usual.can_sustain(links(150, 40))
  expect not usual.can_sustain(links(170, 40))
  expect usual.can_sustain([50, 50])
  expect not usual.can_sustain([60])
  expect Conditions { ..usual, loss: 100 }.can_sustain([])
}

test "each link adds the risk of its own loss" {
  expect Conditions { ..usual, loss: 100 }.can_sustain([50, 0, 10, 50])
  expect not usual.can_sustain(links(500, 0) + [60] + links(500, 0))
  expect not usual.can_sustain([50] + links(150, 40) + [50])
}

test "a tree that's right at the limit is judged by its count of links times their risk" {
  // Here the limit is 5, 50, 500 or 5,000 links, but for rounding.
  digits = each(0..4)
  conditions = Conditions { ..usual, delay: 1, hello: 1, timeout: 6 + digits }
  count = 5 * Int(10).pow(digits)
  timeouts = 2.0 * F64(count) * conditions.chance_of_timeout(10) * F64(hellos_to_last)
  expect conditions.can_sustain(links(count, 10)) == (timeouts <= 1.0)
}

test "a real link breaks no more often than the estimate, and not far less" {
  conditions = each(
    Conditions { ..usual, loss: 0, repeat: 0, hello: 3, delay: 3, timeout: 4 },
    Conditions { ..usual, loss: 20, repeat: 0, hello: 3, delay: 1, timeout: 6 },
    Conditions { ..usual, loss: 50, hello: 2, timeout: 12 },
    Conditions { ..usual, loss: 0, hello: 1, delay: 20, timeout: 10 },
  )
  ticks = 20_000
  var breaks = 0
  plan = layout.parse("switch 1 2\nlink 1 2\nat {ticks} mend 1 2")
  _ = simulator.run(plan, conditions, (_, change) => if change is :tree_broken { breaks += 1 })
  estimate = 2.0 * conditions.chance_of_timeout(conditions.loss) * F64(ticks / conditions.hello)
  expect estimate / 20.0 < F64(breaks) <= estimate
}
