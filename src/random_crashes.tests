test "only survivors crash, after the layout's events, and each comes back" (count: u8, seed: Int) {
  var plan = layout.parse("switch 1 2 3\nat 9 crash 1\nat 7 crash 2\nat 8 restart 2")
  own_events = plan.events
  add(edit plan, count, 10, seed)
  expect plan.events[..3] == own_events and plan.events.size == 3 + 2 * Int(count)
  expect plan.events.map(event => event.tick).is_sorted()

  var is_up = [false, true, true]
  for event in plan.events[3..] {
    if event.action is :crash(node) {
      expect is_up[node]
      is_up[node] = false
    } else if event.action is :restart(node) {
      expect not is_up[node]
      is_up[node] = true
    }
  }

  expect is_up == [false, true, true]
}

test "crashes of any length, after an event at any tick" (count: u8, timeout: Ticks, last: Ticks) {
  var plan = layout.parse("switch 1\nat {last} restart 1")
  add(edit plan, count, timeout, 1) catch _ {
    expect last + Int(count) * 4 * timeout > u32.max_value()
    return
  }

  expect plan.events.size == 1 + 2 * Int(count)
}

test "with no survivors, there's nothing to crash" {
  var plan = layout.parse("switch 1\nat 9 crash 1")
  add(edit plan, 5, 10, 1)
  expect plan.events.size == 1
}
