import ./helpers { clean, hasty, random_layout, stormy }
import ./model
import ./traces { TraceReader }

pub fn tree_of(network: Network) -> model.Tree {
  var places = List<model.Place?>(), links = List<Size>()
  for node in network.nodes {
    rank = node.switch.route.rank
    places.push(if node.is_up { model.Place { root: rank.root, cost: rank.cost } } else { none })
  }

  for link in 0..network.links.size {
    if network.carries_traffic(link) { links.push(link) }
  }

  model.Tree { places, links }
}

pub fn expect_right_tree(layout: Layout, conditions: Conditions) {
  outcome = run(layout, conditions)
  expect outcome.verdict is :settled(_)
  expect tree_of(outcome.network) == model.final_tree(layout)
}

test "any layout settles on the model's tree, after any events" (seed: u32) {
  var rng = random.new(seed)
  expect_right_tree(random_layout(edit rng), Conditions { ..each(clean, stormy), seed })
}

// Repeats a run's first ticks, and shows the network at the end of each.
pub fn replay(layout: Layout, conditions: Conditions, ticks: Size, look: fn(Size, Network)) {
  var simulation = Simulation(layout, conditions)
  for tick in 1..=ticks {
    for event in layout.events {
      if event.tick == tick { simulation.apply(event.action) }
    }

    simulation.step()
    look(tick, simulation.network)
  }
}

test "a run that's ended can go on to one more event, as if its layout had had it" (seed: u32) {
  var rng = random.new(seed)
  plan = random_layout(edit rng)
  conditions = Conditions { ..each(clean, stormy, hasty), seed }
  var simulation = Simulation(plan, conditions)
  _ = simulation.play(plan.events)

  action = each(Action.crash(rng.below(plan.ids.size)), Action.cut(rng.below(plan.cables.size)))
  event = Event { tick: simulation.now + 1, action }
  verdict = simulation.play([event])
  whole = run(Layout { ..plan, events: plan.events + [event] }, conditions)
  expect verdict == whole.verdict and simulation.now == whole.ticks
  expect simulation.counts == whole.counts and simulation.network.nodes == whole.network.nodes
}

test "a trace never shows a loop, and ends at the model's tree" (seed: u32) {
  var rng = random.new(seed)
  plan = random_layout(edit rng)
  var reader = TraceReader(plan, Conditions { ..stormy, seed })
  while reader.read_next() {
    expect not model.has_loop(plan.ids.size, reader.pairs_in_use())
  }

  expect reader.links_in_use.sorted() == model.final_tree(plan).links
}

test "a trace tells every living switch's root and every link in use, at every tick" (seed: u32) {
  var rng = random.new(seed)
  plan = random_layout(edit rng)
  conditions = Conditions { ..each(clean, stormy, hasty), seed }
  var reader = TraceReader(plan, conditions)
  replay(plan, conditions, reader.outcome.ticks, (now, network) => {
    reader.read_tick(now)
    for at, node in network.nodes {
      expect not node.is_up or reader.roots[at] == node.switch.route.rank.root
    }

    expect reader.links_in_use.sorted() == tree_of(network).links
  })
}

// Again and again, a root comes and goes, while a link of the ring that hangs from it drops out for
// a moment. The ends of that link may then hold agreements to proposals that are long gone.
fn flickering_ring(edit rng: random.Rng) -> Layout {
  var text = "switch 0 1 2 3 4\nlink 0 4\nlink 4 1\nlink 1 2\nlink 2 3\nlink 3 1 cost 5\n"
  text.add("switch 5 6\n")  // These only raise the age limit, so that word can get round the ring.
  for start in 50..5000 by 50 {
    cut_at = start + rng.between(3, 5)
    lost_at = start + rng.between(3, 6)
    text.add("at {start} restart 0\nat {lost_at} crash 0\nat {lost_at} restart 4\n")
    text.add("at {cut_at} cut 1 2\nat {cut_at + rng.between(4, 8)} mend 1 2\n")
  }

  layout.parse(text) catch e { panic("{e.message}") }
}

test "there's no loop at any tick when a flickering link keeps old agreements" (seed: u32) {
  var rng = random.new(seed), close_calls = 0
  plan = flickering_ring(edit rng)
  var simulation = Simulation(plan, Conditions { ..clean, loss: 3, hello: 7, timeout: 25, seed })
  for event in plan.events {
    while simulation.now + 1 < event.tick {
      simulation.step()
      expect not model.has_loop(plan.ids.size, helpers.in_use(simulation.network))
      if helpers.is_saved_by_names(simulation.network) { close_calls += 1 }
    }

    simulation.apply(event.action)
  }

  expect close_calls > 0
}

// Every switch is linked to every other, and the root dies at tick 100.
pub fn doomed_mesh(size: Size) -> Layout {
  var text = ""
  for first in 1..=size {
    text.add("switch {first}\n")
    for second in 1..first { text.add("link {first} {second}\n") }
  }

  layout.parse("{text}at 100 crash 1") catch e { panic("{e.message}") }
}

test "word of a dead root ages out of a mesh, in which every survivor repeats it" {
  expect_right_tree(doomed_mesh(6), Conditions { ..each(clean, stormy), seed: each(0..10) })
}

test "word of a dead root is gone in the proved time, even if most messages are lost" (seed: u32) {
  conditions = Conditions { loss: 60, repeat: 50, delay: 12, hello: 1, timeout: 20, seed }
  plan = layout.parse("switch 1 2 3 4\nlink 1 2\nlink 2 3\nlink 3 4\nlink 4 2")
  var simulation = Simulation(plan, conditions)
  while simulation.network.nodes.any(node => node.switch.route.rank.root != 1) { simulation.step() }
  simulation.apply(:crash(0))
  simulation.wait(4 * (12 + 20))
  expect simulation.network.nodes[1..].all(node => node.switch.route.rank.root != 1)
}

test "stale word in a cheap ring soon gives way to a very costly spare link" {
  ring = "switch 1 2 3 4\nlink 1 2\nlink 2 3\nlink 3 4\nlink 4 2\nlink 1 4 cost 4294967295\n"
  expect_right_tree(layout.parse("{ring}at 100 cut 1 2"), each(clean, stormy))
}

test "the age limit lets word reach the far end of a chain" {
  var text = "switch 0\n"
  for id in 1..40 { text.add("switch {id}\nlink {id - 1} {id}\n") }
  expect_right_tree(layout.parse(text), each(clean, stormy))
}

test "a settled network that's run on keeps its tree, whatever its timers are" (seed: u32) {
  var rng = random.new(seed)
  plan = random_layout(edit rng)
  delay = rng.between(1, 6)
  hello = rng.between(1, 12)

  // This is within a few ticks of the shortest timeout that would do, on either side.
  timeout = max(hello + delay + rng.between(-4, 2), 1)
  conditions = Conditions { loss: 0, repeat: 20, delay, hello, timeout, seed }
  outcome = run(plan, conditions)
  has_links_in_use = not model.final_tree(plan).links.is_empty()
  if has_links_in_use {
    expect (outcome.verdict is :settled(_)) == (timeout >= hello + delay - 1)
  }

  if outcome.verdict is :settled(_) {
    start = Simulation(plan, conditions)
    var simulation = Simulation { ..start, network: outcome.network, rng, now: outcome.ticks }
    tree_then = tree_of(simulation.network)
    for _ in 0..200 {
      simulation.step()
      expect tree_of(simulation.network) == tree_then
    }
  }
}

test "a run waits for its last event, and tells what happened when" {
  text = "switch 1 2 3\nlink 1 2\nlink 2 3\nlink 3 1\nat 50 cut 2 3\nat 90 restart 2"
  var changes = List<(Size, Change)>()
  outcome = run(layout.parse(text), clean, (tick, change) => changes.push((tick, change)))
  expect changes == [
    (4, :tree_complete),
    (50, :event(:cut(1))),
    (90, :event(:restart(1))),
    (90, :tree_broken),
    (92, :tree_complete),  // A hello arrives at 90, and the handshake takes two more ticks.
  ]
  expect outcome.verdict == :settled(92) and outcome.ticks == 92 + 12
}

test "messages are lost, repeated and delayed as the conditions say" {
  var simulation = Simulation(layout.parse("switch 1 2\nlink 1 2"), stormy)
  for _ in 0..10_000 { simulation.send(0, 0) }
  counts = simulation.counts
  inbox = simulation.network.links[0].ends[1].inbox
  expect 2800 < counts.lost < 3200 and 1900 < counts.repeated < 2300
  expect inbox.size == counts.sent - counts.lost + counts.repeated
  expect inbox.map(packet => packet.due).min() == 1 and inbox.map(packet => packet.due).max() == 12

  later = inbox.count(packet => packet.due > 5)
  simulation.now = 5
  simulation.deliver_arrivals(0, 1)
  expect simulation.network.links[0].ends[1].inbox.size == later
}

test "a link's own loss decides for its messages both ways, and for no other link's" {
  text = "switch 1 2\nlink 1 2 loss 0\nlink 1 2\nlink 2 1 loss 70\nlink 1 2 loss 100"
  var simulation = Simulation(layout.parse(text), Conditions { ..stormy, repeat: 0 })
  side = each(0, 1)
  for _ in 0..10_000 {
    for link in 0..4 { simulation.send(link, side) }
  }

  lost = simulation.network.links.map(link => 10_000 - link.ends[1 - side].inbox.size)
  expect lost[0] == 0 and 2800 < lost[1] < 3200 and 6800 < lost[2] < 7200 and lost[3] == 10_000
  expect simulation.counts.lost == lost.sum()
}

test "the same loss on every link goes as that loss for the run does" (seed: u32) {
  var rng = random.new(seed)
  plan = random_layout(edit rng)
  loss = each(rng.between(0, 100), 100)
  own = Layout { ..plan, cables: plan.cables.map(cable => layout.Cable { ..cable, loss }) }
  conditions = Conditions { ..each(clean, stormy), seed }
  outcome = run(own, Conditions { ..conditions, loss: rng.between(0, 100) })
  expected = run(plan, Conditions { ..conditions, loss })
  expect outcome.verdict == expected.verdict and outcome.ticks == expected.ticks
  expect outcome.counts == expected.counts and outcome.network.nodes == expected.network.nodes
}
