import random
import ./helpers { clean, hasty, random_layout, stormy, usual, with_random_losses }
import ./layout { Layout }
import ./model
import ./simulator { doomed_mesh, expect_right_tree, replay, run, tree_of }
import ./timeline { Change }
import ./tree

fn would_model_tree_last(plan: Layout, conditions: Conditions) -> Bool {
  losses = model.final_tree(plan).links.map(link => plan.cables[link].loss else conditions.loss)
  conditions.can_sustain(losses)
}

// Which runs are called settled

test "a run settles at the tick since which its final tree has stood complete" (seed: u32) {
  var rng = random.new(seed)
  plan = random_layout(edit rng)
  conditions = Conditions { ..each(clean, stormy, hasty), seed }
  outcome = run(plan, conditions)
  final_tree = model.final_tree(plan)
  var since = 1
  replay(plan, conditions, outcome.ticks, (tick, network) => {
    if tree_of(network) != final_tree or not tree.is_complete(network) { since = tick + 1 }
  })

  expect outcome.verdict == :settled(since)
}

test "a run doesn't come to rest on the wrong side of a tie, when the right side goes unheard" {
  plan = layout.parse("switch 1 2 3 4\nlink 1 2\nlink 1 3\nlink 2 4\nlink 3 4")
  var rested = 0
  for seed in 100..130 {
    conditions = Conditions { ..usual, loss: 90, seed }
    outcome = run(plan, conditions)
    if outcome.verdict is :gave_up { continue }
    expect outcome.verdict is :fragile and tree_of(outcome.network) == model.final_tree(plan)
    rested += 1
  }

  expect rested > 0
}

test "a run goes on while a change of age is still on its way down a complete tree" {
  // Switch 3 goes from two hops to one at the same cost, so no rank below it changes.
  var text = "switch 1 2 3\nlink 1 2\nlink 2 3\nlink 1 3 cost 2\nat 1 cut 1 3\nat 99 mend 1 3\n"
  for id in 4..=40 { text.add("switch {id}\nlink {id - 1} {id}\n") }
  outcome = run(layout.parse(text), clean)
  :settled(since) = outcome.verdict else panic("it didn't settle")
  expect outcome.ticks > since + settling_time(clean)
  expect outcome.network.nodes[39].switch.route.age == 38
}

test "a network that loses every message isn't called settled" {
  outcome = run(layout.parse("switch 1 2\nlink 1 2"), Conditions { ..clean, loss: 100 })
  expect outcome.verdict is :gave_up and outcome.counts.lost == outcome.counts.sent
}

test "a network whose links keep timing out between hellos isn't called settled" {
  conditions = Conditions { ..clean, hello: 20, timeout: 10 }
  var changes = List<Change>()
  outcome =
    run(layout.parse("switch 1 2\nlink 1 2"), conditions, (_, change) => changes.push(change))
  expect outcome.verdict is :gave_up and changes.has(:tree_complete)
}

test "a network at rest isn't called settled if its next hello may be too late" {
  conditions = Conditions { ..usual, loss: 0, hello: each(57..=62) }
  expect run(layout.parse("switch 1 2\nlink 1 2"), conditions).verdict is not :settled(_)
}

test "each link in use adds to the risk of a timeout, and a spare one doesn't" {
  conditions = Conditions { ..usual, loss: 50 }
  triangle = layout.parse("switch 1 2 3\nlink 1 2\nlink 2 3\nlink 3 1")
  chain = layout.parse("switch 1 2 3 4\nlink 1 2\nlink 2 3\nlink 3 4")
  expect run(triangle, conditions).verdict is :settled(_)
  expect run(chain, conditions).verdict is :fragile
}

test "a layout with losses settles on the model's tree, just if that tree's links would last" (
  seed: u32,
) {
  var rng = random.new(seed)
  plan = with_random_losses(random_layout(edit rng), edit rng)
  conditions = Conditions { ..each(clean, stormy), seed }
  final_tree = model.final_tree(plan)
  outcome = run(plan, conditions)
  expect (outcome.verdict is :settled(_)) == would_model_tree_last(plan, conditions)
  if outcome.verdict is not :gave_up { expect tree_of(outcome.network) == final_tree }
}

// When a run is given up

// This states the rule, and the tests below are cases of it. A run's deadline is ten settling times
// after its last event, with more for each switch if the model's tree would last. It ends sooner if
// it comes to rest. A tree that's complete at the deadline has until it breaks, or has stood for
// one settling time.
fn expect_ends_on_time(plan: Layout, conditions: Conditions) {
  would_last = would_model_tree_last(plan, conditions)
  outcome = run(plan, conditions)
  expect (outcome.verdict is :settled(_)) == would_last

  settling = conditions.delay + conditions.timeout + 1
  per_switch = if would_last { 4 * (conditions.delay + conditions.timeout) } else { 0 }
  last_event_at = plan.events.last()?.tick else 0
  deadline = last_event_at + 10 * settling + plan.ids.size * per_switch
  var since = max(last_event_at, 1), end: Int? = none  // The first tick is 1.
  replay(plan, conditions, deadline + settling, (tick, network) => {
    is_complete = tree.is_complete(network)
    if not is_complete { since = max(since, tick + 1) }
    if end is none and (not is_complete or tick >= since + settling) {
      if tick >= deadline or (is_complete and rest.is_at_rest(network)) { end = tick }
    }
  })

  expect outcome.ticks == end
}

test "a run whose needed tree wouldn't last is given up with no wait for each switch" {
  (text, conditions) = each(
    ("switch 1 2 3\nlink 1 2\nlink 2 3 loss 100", clean),
    ("switch 1 2 3\nlink 1 2\nlink 2 3", Conditions { ..clean, loss: 100 }),
    ("switch 1 2 3\nlink 1 2\nlink 2 3", Conditions { ..clean, hello: 200 }),
    ("switch 1 2\nlink 1 2", Conditions { ..clean, hello: 100_000 }),
  )
  outcome = run(layout.parse(text), conditions)
  expect outcome.verdict is :gave_up and outcome.ticks == 10 * (1 + 10 + 1)
}

test "a tree that's complete at the deadline is given its time" {
  plan = layout.parse("switch 1 2 3\nlink 1 2\nlink 2 3")
  var changes = List<(Size, Change)>()
  outcome =
    run(plan, Conditions { ..clean, hello: 100 }, (tick, change) => changes.push((tick, change)))
  expect changes.last_items(2) == [(117, :tree_complete), (125, :tree_broken)]
  expect outcome.verdict is :gave_up and outcome.ticks == 125
}

test "a tree that's complete from the start stands for a settling time after the first tick" {
  plan = layout.parse("switch 0\nlink 0 0 cost 2")
  expect run(plan, clean).ticks == 1 + 12
  expect_ends_on_time(plan, clean)
}

test "whatever the losses and the timers, a run ends at rest or at its deadline" (seed: u32) {
  var rng = random.new(seed)
  plan = with_random_losses(random_layout(edit rng), edit rng)
  conditions = Conditions {
    loss: each(0, rng.between(0, 100)),
    repeat: 20,
    delay: rng.between(1, 6),
    hello: rng.between(1, 12),
    timeout: rng.between(1, 20),
    seed,
  }

  expect_ends_on_time(plan, conditions)
}

test "even with very slow hellos, a run ends at rest or at its deadline" (seed: u32) {
  var rng = random.new(seed)
  plan = random_layout(edit rng)
  conditions = Conditions { ..clean, loss: rng.between(0, 100), hello: rng.between(1, 500), seed }
  expect_ends_on_time(plan, conditions)
}

test "a run waits while word of a dead root ages out of a large mesh with heavy loss" {
  set_time_limit(120s)
  expect_right_tree(doomed_mesh(64), Conditions { ..clean, loss: 80, hello: 1, timeout: 76 })
}

test "a run isn't given up for lossy links that are only in use while stale word ages out" {
  // Once the root is dead, the tree is a star of cables round switch 2. The rest are radio hops.
  var plan = doomed_mesh(32)
  for edit cable in plan.cables {
    if cable.second > 1 { cable.loss = 80 }
  }

  expect_right_tree(plan, Conditions { ..clean, hello: 1, timeout: 20, seed: each(1..4) })
}
