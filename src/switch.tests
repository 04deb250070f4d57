const settings = Settings { hello: 3, timeout: 10, max_age: 4 }

fn switch_with(id: Id, costs: [LinkCost]) -> Switch {
  var switch = Switch(id, settings)
  for cost in costs { _ = switch.add_port(cost) }
  switch
}

// A neighbor's word that it reaches this root at this cost.
fn word(sender: Id, root: Id, cost: Size, age: Size = 0, tick: Size = 1) -> Message {
  Message {
    sender,
    sent: Stamp { boot: 0, tick },
    age,
    proposal: Proposal {
      made: Stamp { boot: 0, tick },
      rank: Rank { root, cost },
      is_uplink: false,
    },
    agrees_to: none,
  }
}

// Switch 5, after it has heard one message on each port. Every link costs 10.
fn after_hearing(messages: [Message]) -> Switch {
  var switch = Switch(5, settings)
  for message in messages { switch.receive(switch.add_port(10), message) }
  switch.tick()
  switch
}

test "a switch that hears of no lower one is root" {
  expect after_hearing([]).route == route_of_root(5)
  expect after_hearing([word(6, 6, 0), word(7, 5, 10)]).route == route_of_root(5)
}

test "the lowest root wins, whatever it costs" {
  expect after_hearing([word(2, 2, 0), word(9, 1, 500, age: 2)]).route
    == Route { rank: Rank { root: 1, cost: 510 }, age: 3, uplink: 1 }
}

test "the cheapest path wins, then the lowest neighbor, then the first port" {
  expect after_hearing([word(2, 1, 8), word(9, 1, 7)]).route.uplink == 1
  expect after_hearing([word(9, 1, 7), word(8, 1, 7)]).route.uplink == 1
  expect after_hearing([word(8, 1, 7), word(8, 1, 7)]).route.uplink == 0
}

test "word that has reached the age limit goes no further" {
  expect after_hearing([word(9, 1, 7, age: 3)]).route.age == 4
  expect after_hearing([word(9, 1, 7, age: 4)]).route == route_of_root(5)
}

test "a switch takes no route through itself" {
  var from_below = word(9, 1, 7)
  from_below.proposal.is_uplink = true
  expect after_hearing([from_below, word(5, 1, 7)]).route == route_of_root(5)
}

test "repeats of one message neither keep a neighbor alive nor bring it back" {
  var switch = switch_with(5, [10])
  for tick in 1..=30 {
    switch.receive(0, word(1, 1, 0))
    switch.tick()
    expect switch.route.rank.root == if tick <= settings.timeout { 1 } else { 5 }
  }
}

test "a message that was overtaken is ignored, but a rebooted neighbor is heard" {
  var switch = after_hearing([word(3, 3, 0, tick: 8)])
  switch.receive(0, word(3, 1, 4, tick: 7))
  switch.tick()
  expect switch.route.rank.root == 3

  switch.receive(0, Message { ..word(3, 2, 4), sent: Stamp { boot: 1, tick: 1 } })
  switch.tick()
  expect switch.route.rank.root == 2
}

test "a port speaks at each hello, and at once when it has news" {
  var switch = switch_with(5, [10, 10]), spoke_at = List<Int>()
  for tick in 1..=10 {
    if tick == 6 { switch.receive(0, word(1, 1, 0)) }
    switch.tick()
    if switch.is_due(1) { spoke_at.push(switch.send(1).sent.tick) }
    expect not switch.is_due(1)
  }

  expect spoke_at == [1, 4, 6, 9]
}

test "a reboot forgets the route, and moves on to later stamps" {
  var switch = after_hearing([word(1, 1, 0)])
  before = switch.now
  switch.reboot()
  expect before.is_before(switch.now)
  switch.tick()
  expect switch.route == route_of_root(5)
}

// Has a switch tick, and returns what it then says on its first port.
fn speak(edit switch: Switch) -> Message {
  switch.tick()
  switch.send(0)
}

// Switches 2 and 3, joined by their first ports, and the agreement that 3 has just sent to 2.
fn half_agreed() -> (Switch, Switch, Message) {
  var upper = switch_with(2, [10, 10]), lower = switch_with(3, [10, 10])
  lower.receive(0, speak(edit upper))
  agreement = speak(edit lower)
  (upper, lower, agreement)
}

test "each end forwards only once the other has agreed" {
  var (upper, lower, agreement) = half_agreed()
  expect not upper.is_forwarding(0) and not lower.is_forwarding(0)
  upper.receive(0, agreement)
  expect upper.is_forwarding(0) and not lower.is_forwarding(0)
  lower.receive(0, speak(edit upper))
  expect upper.is_forwarding(0) and lower.is_forwarding(0)
}

test "a new route blocks a port until the neighbor agrees again" {
  var (upper, lower, agreement) = half_agreed()
  upper.receive(0, agreement)
  upper.receive(1, word(1, 1, 0))
  proposal = speak(edit upper)
  expect not upper.is_forwarding(0)
  lower.receive(0, proposal)
  upper.receive(0, speak(edit lower))
  expect upper.is_forwarding(0)
}

test "a delayed agreement counts for nothing, even if the same is proposed again" {
  var (upper, _, agreement) = half_agreed()
  first = upper.proposal(0)
  upper.receive(1, word(1, 1, 0))
  for _ in 0..=settings.timeout { upper.tick() }
  expect upper.proposal(0).rank == first.rank
  upper.receive(0, agreement)
  expect not upper.is_forwarding(0)
}

test "an agreement from before a crash counts for nothing" {
  var (upper, _, agreement) = half_agreed()
  upper.reboot()
  _ = speak(edit upper)
  upper.receive(0, agreement)
  expect not upper.is_forwarding(0)
}

test "a port stops forwarding when its neighbor falls silent" {
  var (upper, _, agreement) = half_agreed()
  upper.receive(0, agreement)
  for _ in 0..settings.timeout { upper.tick() }
  expect upper.is_forwarding(0)
  upper.tick()
  expect not upper.is_forwarding(0)
}

test "a switch doesn't agree to a link that's neither end's uplink" {
  expect after_hearing([word(9, 1, 8), word(8, 1, 7)]).message(0).agrees_to is none
}
