const settings = Settings { hello: 3, timeout: 10, max_age: 4 }

fn switch_with(id: Id, costs: [LinkCost]) -> Switch {
  var switch = Switch(id, settings)
  for cost in costs { _ = switch.add_port(cost) }
  switch
}

// A neighbor's word that it reaches this root at this cost.
fn word(sender: Id, root: Id, cost: Size, age: Size = 0, tick: Size = 1) -> Message {
  Message {
    sender,
    sent: Stamp { boot: 0, tick },
    age,
    proposal: Proposal { rank: Rank { root, cost }, is_uplink: false },
  }
}

// Switch 5, after it has heard one message on each port. Every link costs 10.
fn after_hearing(messages: [Message]) -> Switch {
  var switch = Switch(5, settings)
  for message in messages { switch.receive(switch.add_port(10), message) }
  switch.tick()
  switch
}

test "a switch that hears of no lower one is root" {
  expect after_hearing([]).route == route_of_root(5)
  expect after_hearing([word(6, 6, 0), word(7, 5, 10)]).route == route_of_root(5)
}

test "the lowest root wins, whatever it costs" {
  expect after_hearing([word(2, 2, 0), word(9, 1, 500, age: 2)]).route
    == Route { rank: Rank { root: 1, cost: 510 }, age: 3, uplink: 1 }
}

test "the cheapest path wins, then the lowest neighbor, then the first port" {
  expect after_hearing([word(2, 1, 8), word(9, 1, 7)]).route.uplink == 1
  expect after_hearing([word(9, 1, 7), word(8, 1, 7)]).route.uplink == 1
  expect after_hearing([word(8, 1, 7), word(8, 1, 7)]).route.uplink == 0
}

test "word that has reached the age limit goes no further" {
  expect after_hearing([word(9, 1, 7, age: 3)]).route.age == 4
  expect after_hearing([word(9, 1, 7, age: 4)]).route == route_of_root(5)
}

test "a switch takes no route through itself" {
  var from_below = word(9, 1, 7)
  from_below.proposal.is_uplink = true
  expect after_hearing([from_below, word(5, 1, 7)]).route == route_of_root(5)
}

test "repeats of one message neither keep a neighbor alive nor bring it back" {
  var switch = switch_with(5, [10])
  for tick in 1..=30 {
    switch.receive(0, word(1, 1, 0))
    switch.tick()
    expect switch.route.rank.root == if tick <= settings.timeout { 1 } else { 5 }
  }
}

test "a message that was overtaken is ignored, but a rebooted neighbor is heard" {
  var switch = after_hearing([word(3, 3, 0, tick: 8)])
  switch.receive(0, word(3, 1, 4, tick: 7))
  switch.tick()
  expect switch.route.rank.root == 3

  switch.receive(0, Message { ..word(3, 2, 4), sent: Stamp { boot: 1, tick: 1 } })
  switch.tick()
  expect switch.route.rank.root == 2
}

test "a port speaks at each hello, and at once when it has news" {
  var switch = switch_with(5, [10, 10]), spoke_at = List<Int>()
  for tick in 1..=10 {
    if tick == 6 { switch.receive(0, word(1, 1, 0)) }
    switch.tick()
    if switch.is_due(1) { spoke_at.push(switch.send(1).sent.tick) }
    expect not switch.is_due(1)
  }

  expect spoke_at == [1, 4, 6, 9]
}

test "a reboot forgets the route, and moves on to later stamps" {
  var switch = after_hearing([word(1, 1, 0)])
  before = switch.now
  switch.reboot()
  expect before.is_before(switch.now)
  switch.tick()
  expect switch.route == route_of_root(5)
}
