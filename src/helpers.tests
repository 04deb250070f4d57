// Conditions to run in, small networks that are driven by hand, and random layouts.
import random
import ./conditions { Conditions }
import ./layout { Action, Cable, Event, Layout }
import ./model
import ./network { Network }
import ./switch { Id, Settings }

// The command's defaults.
pub const usual = Conditions { loss: 10, repeat: 10, delay: 5, hello: 3, timeout: 60, seed: 1 }

// Every message arrives once, at the next tick.
pub const clean = Conditions { loss: 0, repeat: 0, delay: 1, hello: 2, timeout: 10, seed: 1 }

// Here a cut is noticed in the same tick, so one complete tree can give way to another.
pub const hasty = Conditions { ..clean, hello: 1, timeout: 1 }

// Many messages are lost, repeated or overtaken, but the timers can stand it.
pub const stormy = Conditions { loss: 30, repeat: 30, delay: 12, hello: 2, timeout: 60, seed: 1 }

// The same faults in a shorter run, for tests that make many.
pub const short_storm = Conditions { ..stormy, delay: 6, hello: 1, timeout: 25 }

const brisk = Settings { hello: 1, timeout: 6, max_age: 3 }

// Node n has the identifier n, and every link costs 1.
pub fn network_of(node_count: Size, links: [(Size, Size)], settings: Settings = brisk) -> Network {
  var network = Network()
  for id in 0..node_count { network.add_switch(id, settings) }
  for (first, second) in links { network.add_link(first, second, 1) }
  network
}

pub fn triangle() -> Network { network_of(3, [(0, 1), (1, 2), (2, 0)]) }

// Runs some ticks in which every message arrives at once.
pub fn run(edit network: Network, ticks: Size) {
  for _ in 0..ticks {
    for node in 0..network.nodes.size { network.tick(node) }
    for link in 0..network.links.size {
      for side in 0..2 {
        network.send(link, side, [0])
        while not network.links[link].ends[1 - side].inbox.is_empty() {
          network.deliver(link, 1 - side, 0)
        }
      }
    }
  }
}

pub fn in_use(network: Network) -> List<(Size, Size)> {
  var pairs = List<(Size, Size)>()
  for at, link in network.links {
    if network.carries_traffic(at) { pairs.push((link.ends[0].node, link.ends[1].node)) }
  }

  pairs
}

// Whether there'd be a loop now if ports took any agreement as one to their current proposal. A
// test that never gets here hasn't tried the rule about names.
pub fn is_saved_by_names(network: Network) -> Bool {
  var pairs = List<(Size, Size)>()
  for at, link in network.links {
    is_fooled = link.ends.all(end => {
      switch = network.nodes[end.node].switch
      switch.ports[end.port].heard is some(message)
        and message.agrees_to is not none
        and switch.proposal(end.port).fits(message.proposal)
    })

    if is_fooled and network.is_working(at) { pairs.push((link.ends[0].node, link.ends[1].node)) }
  }

  model.has_loop(network.nodes.size, pairs)
}

// Up to eight switches, cabled any which way. Most costs are small, so that paths often tie.
pub fn random_layout(edit rng: random.Rng) -> Layout {
  var ids = List.filled_by(rng.between(1, 8), id => Id(id * 3))
  rng.shuffle(edit ids)
  var cables = List<Cable>(), events = List<Event>(), tick = 1
  for _ in 0..rng.between(1, 2 * ids.size) {
    cost = if rng.below(8) == 0 { 1_000_000 } else { rng.between(1, 3) }
    cables.push(Cable { first: rng.below(ids.size), second: rng.below(ids.size), cost })
  }

  for _ in 0..rng.below(10) {
    tick += rng.below(if rng.below(2) == 0 { 5 } else { 100 })
    action: Action = match rng.below(4) {
      0 => :crash(rng.below(ids.size))
      1 => :restart(rng.below(ids.size))
      2 => :cut(rng.below(cables.size))
      else => :mend(rng.below(cables.size))
    }

    events.push(Event { tick, action })
  }

  Layout { ids, cables, events }
}

// Gives about half of the links a loss of their own, which is often one of the extremes.
pub fn with_random_losses(take plan: Layout, edit rng: random.Rng) -> Layout {
  for edit cable in plan.cables {
    if rng.below(2) == 0 { cable.loss = [0, 100, rng.between(1, 99)][rng.below(3)] }
  }

  plan
}
