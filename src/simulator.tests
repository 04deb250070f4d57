import ./helpers { clean, hasty, random_layout, stormy, usual, with_random_losses }
import ./model
import ./traces { TraceReader }

fn tree_of(network: Network) -> model.Tree {
  var places = List<model.Place?>(), links = List<Size>()
  for node in network.nodes {
    rank = node.switch.route.rank
    places.push(if node.is_up { model.Place { root: rank.root, cost: rank.cost } } else { none })
  }

  for link in 0..network.links.size {
    if network.carries_traffic(link) { links.push(link) }
  }

  model.Tree { places, links }
}

fn expect_right_tree(layout: Layout, conditions: Conditions) {
  outcome = run(layout, conditions)
  expect outcome.verdict is :settled(_)
  expect tree_of(outcome.network) == model.final_tree(layout)
}

test "any layout settles on the model's tree, after any events" (seed: u32) {
  var rng = random.new(seed)
  expect_right_tree(random_layout(edit rng), Conditions { ..each(clean, stormy), seed })
}

// Repeats a run's first ticks, and shows the network at the end of each.
fn replay(layout: Layout, conditions: Conditions, ticks: Size, look: fn(Size, Network)) {
  var simulation = Simulation(layout, conditions)
  for tick in 1..=ticks {
    for event in layout.events {
      if event.tick == tick { simulation.apply(event.action) }
    }

    simulation.step()
    look(tick, simulation.network)
  }
}

test "a run settles at the tick since which its final tree has stood complete" (seed: u32) {
  var rng = random.new(seed)
  plan = random_layout(edit rng)
  conditions = Conditions { ..each(clean, stormy, hasty), seed }
  outcome = run(plan, conditions)
  final_tree = model.final_tree(plan)
  var since = 1
  replay(plan, conditions, outcome.ticks, (tick, network) => {
    if tree_of(network) != final_tree or not tree.is_complete(network) { since = tick + 1 }
  })

  expect outcome.verdict == :settled(since)
}

test "a run that's ended can go on to one more event, as if its layout had had it" (seed: u32) {
  var rng = random.new(seed)
  plan = random_layout(edit rng)
  conditions = Conditions { ..each(clean, stormy, hasty), seed }
  var simulation = Simulation(plan, conditions)
  _ = simulation.play(plan.events)

  action = each(Action.crash(rng.below(plan.ids.size)), Action.cut(rng.below(plan.cables.size)))
  event = Event { tick: simulation.now + 1, action }
  verdict = simulation.play([event])
  whole = run(Layout { ..plan, events: plan.events + [event] }, conditions)
  expect verdict == whole.verdict and simulation.now == whole.ticks
  expect simulation.counts == whole.counts and simulation.network.nodes == whole.network.nodes
}

test "a trace never shows a loop, and ends at the model's tree" (seed: u32) {
  var rng = random.new(seed)
  plan = random_layout(edit rng)
  var reader = TraceReader(plan, Conditions { ..stormy, seed })
  while reader.read_next() {
    expect not model.has_loop(plan.ids.size, reader.pairs_in_use())
  }

  expect reader.links_in_use.sorted() == model.final_tree(plan).links
}

test "a trace tells every living switch's root and every link in use, at every tick" (seed: u32) {
  var rng = random.new(seed)
  plan = random_layout(edit rng)
  conditions = Conditions { ..each(clean, stormy, hasty), seed }
  var reader = TraceReader(plan, conditions)
  replay(plan, conditions, reader.outcome.ticks, (now, network) => {
    reader.read_tick(now)
    for at, node in network.nodes {
      expect not node.is_up or reader.roots[at] == node.switch.route.rank.root
    }

    expect reader.links_in_use.sorted() == tree_of(network).links
  })
}

// Again and again, a root comes and goes, while a link of the ring that hangs from it drops out for
// a moment. The ends of that link may then hold agreements to proposals that are long gone.
fn flickering_ring(edit rng: random.Rng) -> Layout {
  var text = "switch 0 1 2 3 4\nlink 0 4\nlink 4 1\nlink 1 2\nlink 2 3\nlink 3 1 cost 5\n"
  text.add("switch 5 6\n")  // These only raise the age limit, so that word can get round the ring.
  for start in 50..5000 by 50 {
    cut_at = start + rng.between(3, 5)
    lost_at = start + rng.between(3, 6)
    text.add("at {start} restart 0\nat {lost_at} crash 0\nat {lost_at} restart 4\n")
    text.add("at {cut_at} cut 1 2\nat {cut_at + rng.between(4, 8)} mend 1 2\n")
  }

  layout.parse(text) catch e { panic("{e.message}") }
}

test "there's no loop at any tick when a flickering link keeps old agreements" (seed: u32) {
  var rng = random.new(seed), close_calls = 0
  plan = flickering_ring(edit rng)
  var simulation = Simulation(plan, Conditions { ..clean, loss: 3, hello: 7, timeout: 25, seed })
  for event in plan.events {
    while simulation.now + 1 < event.tick {
      simulation.step()
      expect not model.has_loop(plan.ids.size, helpers.in_use(simulation.network))
      if helpers.is_saved_by_names(simulation.network) { close_calls += 1 }
    }

    simulation.apply(event.action)
  }

  expect close_calls > 0
}

// Every switch is linked to every other, and the root dies at tick 100.
fn doomed_mesh(size: Size) -> Layout {
  var text = ""
  for first in 1..=size {
    text.add("switch {first}\n")
    for second in 1..first { text.add("link {first} {second}\n") }
  }

  layout.parse("{text}at 100 crash 1") catch e { panic("{e.message}") }
}

test "word of a dead root ages out of a mesh, in which every survivor repeats it" {
  expect_right_tree(doomed_mesh(6), Conditions { ..each(clean, stormy), seed: each(0..10) })
}

test "a run waits for a large mesh in which heavy loss slows that down" {
  set_time_limit(120s)
  expect_right_tree(doomed_mesh(64), Conditions { ..clean, loss: 80, hello: 1, timeout: 76 })
}

test "word of a dead root is gone in the proved time, even if most messages are lost" (seed: u32) {
  conditions = Conditions { loss: 60, repeat: 50, delay: 12, hello: 1, timeout: 20, seed }
  plan = layout.parse("switch 1 2 3 4\nlink 1 2\nlink 2 3\nlink 3 4\nlink 4 2")
  var simulation = Simulation(plan, conditions)
  while simulation.network.nodes.any(node => node.switch.route.rank.root != 1) { simulation.step() }
  simulation.apply(:crash(0))
  simulation.wait(4 * (12 + 20))
  expect simulation.network.nodes[1..].all(node => node.switch.route.rank.root != 1)
}

test "stale word in a cheap ring soon gives way to a very costly spare link" {
  ring = "switch 1 2 3 4\nlink 1 2\nlink 2 3\nlink 3 4\nlink 4 2\nlink 1 4 cost 4294967295\n"
  expect_right_tree(layout.parse("{ring}at 100 cut 1 2"), each(clean, stormy))
}

test "the age limit lets word reach the far end of a chain" {
  var text = "switch 0\n"
  for id in 1..40 { text.add("switch {id}\nlink {id - 1} {id}\n") }
  expect_right_tree(layout.parse(text), each(clean, stormy))
}

test "a run doesn't come to rest on the wrong side of a tie, when the right side goes unheard" {
  plan = layout.parse("switch 1 2 3 4\nlink 1 2\nlink 1 3\nlink 2 4\nlink 3 4")
  var rested = 0
  for seed in 100..130 {
    conditions = Conditions { ..usual, loss: 90, seed }
    outcome = run(plan, conditions)
    if outcome.verdict is :gave_up { continue }
    expect outcome.verdict is :fragile and tree_of(outcome.network) == model.final_tree(plan)
    rested += 1
  }

  expect rested > 0
}

test "a run goes on while a change of age is still on its way down a complete tree" {
  // Switch 3 goes from two hops to one at the same cost, so no rank below it changes.
  var text = "switch 1 2 3\nlink 1 2\nlink 2 3\nlink 1 3 cost 2\nat 1 cut 1 3\nat 99 mend 1 3\n"
  for id in 4..=40 { text.add("switch {id}\nlink {id - 1} {id}\n") }
  outcome = run(layout.parse(text), clean)
  :settled(since) = outcome.verdict else panic("it didn't settle")
  expect outcome.ticks > since + settling_time(clean)
  expect outcome.network.nodes[39].switch.route.age == 38
}

test "a network that loses every message isn't called settled" {
  outcome = run(layout.parse("switch 1 2\nlink 1 2"), Conditions { ..clean, loss: 100 })
  expect outcome.verdict is :gave_up and outcome.counts.lost == outcome.counts.sent
}

test "nor is one whose links keep timing out between hellos" {
  conditions = Conditions { ..clean, hello: 20, timeout: 10 }
  var changes = List<Change>()
  outcome =
    run(layout.parse("switch 1 2\nlink 1 2"), conditions, (_, change) => changes.push(change))
  expect outcome.verdict is :gave_up and changes.has(:tree_complete)
}

test "nor is one that's at rest for now, but whose next hello may be too late" {
  conditions = Conditions { ..usual, loss: 0, hello: each(57..=62) }
  expect run(layout.parse("switch 1 2\nlink 1 2"), conditions).verdict is not :settled(_)
}

test "a run doesn't wait for hellos that are far too slow to keep a link up" {
  conditions = Conditions { ..clean, hello: 100_000 }
  outcome = run(layout.parse("switch 1 2\nlink 1 2"), conditions)
  expect outcome.verdict is :gave_up and outcome.ticks < 1000
}

test "whatever the loss and the hello, a run ends within some timeouts per switch" (seed: u32) {
  var rng = random.new(seed)
  plan = random_layout(edit rng)
  conditions = Conditions { ..clean, loss: rng.between(0, 100), hello: rng.between(1, 500), seed }
  waited = run(plan, conditions).ticks - (plan.events.last()?.tick else 0)
  expect waited <= (4 * plan.ids.size + 11) * (conditions.delay + conditions.timeout + 1)
}

test "each link in use adds to the risk of a timeout, and a spare one doesn't" {
  conditions = Conditions { ..usual, loss: 50 }
  triangle = layout.parse("switch 1 2 3\nlink 1 2\nlink 2 3\nlink 3 1")
  chain = layout.parse("switch 1 2 3 4\nlink 1 2\nlink 2 3\nlink 3 4")
  expect run(triangle, conditions).verdict is :settled(_)
  expect run(chain, conditions).verdict is :fragile
}

test "a settled network that's run on keeps its tree, whatever its timers are" (seed: u32) {
  var rng = random.new(seed)
  plan = random_layout(edit rng)
  delay = rng.between(1, 6)
  hello = rng.between(1, 12)

  // This is within a few ticks of the shortest timeout that would do, on either side.
  timeout = max(hello + delay + rng.between(-4, 2), 1)
  conditions = Conditions { loss: 0, repeat: 20, delay, hello, timeout, seed }
  outcome = run(plan, conditions)
  has_links_in_use = not model.final_tree(plan).links.is_empty()
  if has_links_in_use {
    expect (outcome.verdict is :settled(_)) == (timeout >= hello + delay - 1)
  }

  if outcome.verdict is :settled(_) {
    start = Simulation(plan, conditions)
    var simulation = Simulation { ..start, network: outcome.network, rng, now: outcome.ticks }
    tree_then = tree_of(simulation.network)
    for _ in 0..200 {
      simulation.step()
      expect tree_of(simulation.network) == tree_then
    }
  }
}

test "a run waits for its last event, and tells what happened when" {
  text = "switch 1 2 3\nlink 1 2\nlink 2 3\nlink 3 1\nat 50 cut 2 3\nat 90 restart 2"
  var changes = List<(Size, Change)>()
  outcome = run(layout.parse(text), clean, (tick, change) => changes.push((tick, change)))
  expect changes == [
    (4, :tree_complete),
    (50, :event(:cut(1))),
    (90, :event(:restart(1))),
    (90, :tree_broken),
    (92, :tree_complete),  // A hello arrives at 90, and the handshake takes two more ticks.
  ]
  expect outcome.verdict == :settled(92) and outcome.ticks == 92 + 12
}

test "messages are lost, repeated and delayed as the conditions say" {
  var simulation = Simulation(layout.parse("switch 1 2\nlink 1 2"), stormy)
  for _ in 0..10_000 { simulation.send(0, 0) }
  counts = simulation.counts
  inbox = simulation.network.links[0].ends[1].inbox
  expect 2800 < counts.lost < 3200 and 1900 < counts.repeated < 2300
  expect inbox.size == counts.sent - counts.lost + counts.repeated
  expect inbox.map(packet => packet.due).min() == 1 and inbox.map(packet => packet.due).max() == 12

  later = inbox.count(packet => packet.due > 5)
  simulation.now = 5
  simulation.deliver_arrivals(0, 1)
  expect simulation.network.links[0].ends[1].inbox.size == later
}

test "a link's own loss decides for its messages both ways, and for no other link's" {
  text = "switch 1 2\nlink 1 2 loss 0\nlink 1 2\nlink 2 1 loss 70\nlink 1 2 loss 100"
  var simulation = Simulation(layout.parse(text), Conditions { ..stormy, repeat: 0 })
  side = each(0, 1)
  for _ in 0..10_000 {
    for link in 0..4 { simulation.send(link, side) }
  }

  lost = simulation.network.links.map(link => 10_000 - link.ends[1 - side].inbox.size)
  expect lost[0] == 0 and 2800 < lost[1] < 3200 and 6800 < lost[2] < 7200 and lost[3] == 10_000
  expect simulation.counts.lost == lost.sum()
}

test "the same loss on every link goes as that loss for the run does" (seed: u32) {
  var rng = random.new(seed)
  plan = random_layout(edit rng)
  loss = each(rng.between(0, 100), 100)
  own = Layout { ..plan, cables: plan.cables.map(cable => layout.Cable { ..cable, loss }) }
  conditions = Conditions { ..each(clean, stormy), seed }
  outcome = run(own, Conditions { ..conditions, loss: rng.between(0, 100) })
  expected = run(plan, Conditions { ..conditions, loss })
  expect outcome.verdict == expected.verdict and outcome.ticks == expected.ticks
  expect outcome.counts == expected.counts and outcome.network.nodes == expected.network.nodes
}

test "a layout with losses settles on the model's tree, just if that tree's links would last" (
  seed: u32,
) {
  var rng = random.new(seed)
  plan = with_random_losses(random_layout(edit rng), edit rng)
  conditions = Conditions { ..each(clean, stormy), seed }
  final_tree = model.final_tree(plan)
  losses = final_tree.links.map(link => plan.cables[link].loss else conditions.loss)
  outcome = run(plan, conditions)
  expect (outcome.verdict is :settled(_)) == conditions.can_sustain(losses)
  if outcome.verdict is not :gave_up { expect tree_of(outcome.network) == final_tree }
}

test "a run isn't given up for lossy links that are only in use while stale word ages out" {
  // Once the root is dead, the tree is a star of cables round switch 2. The rest are radio hops.
  var plan = doomed_mesh(32)
  for edit cable in plan.cables {
    if cable.second > 1 { cable.loss = 80 }
  }

  expect_right_tree(plan, Conditions { ..clean, hello: 1, timeout: 20, seed: each(1..4) })
}

test "a run whose needed tree wouldn't last is given up with no wait for each switch" {
  (text, conditions) = each(
    ("switch 1 2 3\nlink 1 2\nlink 2 3 loss 100", clean),
    ("switch 1 2 3\nlink 1 2\nlink 2 3", Conditions { ..clean, loss: 100 }),
    ("switch 1 2 3\nlink 1 2\nlink 2 3", Conditions { ..clean, hello: 200 }),
  )
  outcome = run(layout.parse(text), conditions)
  expect outcome.verdict is :gave_up and outcome.ticks == 10 * (1 + 10 + 1)
}

test "a tree that's complete just then is given its time" {
  plan = layout.parse("switch 1 2 3\nlink 1 2\nlink 2 3")
  var changes = List<(Size, Change)>()
  outcome =
    run(plan, Conditions { ..clean, hello: 100 }, (tick, change) => changes.push((tick, change)))
  expect changes.last_items(2) == [(117, :tree_complete), (125, :tree_broken)]
  expect outcome.verdict is :gave_up and outcome.ticks == 125
}

test "if the model's tree wouldn't last, a run ends at its deadline or sooner at rest" (seed: u32) {
  var rng = random.new(seed)
  plan = with_random_losses(random_layout(edit rng), edit rng)
  conditions = Conditions {
    loss: each(0, rng.between(0, 100)),
    repeat: 20,
    delay: rng.between(1, 6),
    hello: rng.between(1, 12),
    timeout: rng.between(1, 20),
    seed,
  }

  losses = model.final_tree(plan).links.map(link => plan.cables[link].loss else conditions.loss)
  outcome = run(plan, conditions)
  expect (outcome.verdict is :settled(_)) == conditions.can_sustain(losses)
  if outcome.verdict is :settled(_) { return }

  // A tree that's complete at the deadline has until it breaks, or has stood for one settling time.
  settling = conditions.delay + conditions.timeout + 1
  last_event_at = plan.events.last()?.tick else 0
  deadline = last_event_at + 10 * settling
  var since = last_event_at, end: Int? = none
  replay(plan, conditions, deadline + settling, (tick, network) => {
    is_complete = tree.is_complete(network)
    if not is_complete { since = max(since, tick + 1) }
    if end is none and (not is_complete or tick >= since + settling) {
      if tick >= deadline or (is_complete and rest.is_at_rest(network)) { end = tick }
    }
  })

  expect outcome.ticks == end
}
