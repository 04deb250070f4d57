import random
import ./helpers { clean, short_storm }
import ./layout { Action }
import ./model
import ./traces { TraceReader }

// The numbers that a survey should give an event, from the trace of a whole run that has it.
fn recovery_by_rerun(plan: Layout, conditions: Conditions, event: Event) -> Recovery? {
  var reader = TraceReader(Layout { ..plan, events: plan.events + [event] }, conditions)
  if reader.outcome.verdict is not :settled(_) { return none }

  cut_off = model.cut_off(plan, event)
  var hubs = model.hubs(plan, event), outages = Map<Size, Int>()
  hubs.retain((node, _) => not cut_off.has(node))
  for now in 1..=reader.outcome.ticks {
    reader.read_tick(now)
    if now < event.tick { continue }
    pairs = reader.pairs_in_use()
    expect not model.has_loop(plan.ids.size, pairs)
    for node, hub in hubs {
      if not model.reach(hub, pairs).has(node) { outages.increment(node) }
    }
  }

  Recovery { interrupted: outages.size, outage: outages.values().max() else 0 }
}

// The crash of each switch that the layout leaves up, and the cut of each link left working.
fn actions_to_try(plan: Layout) -> List<Action> {
  places = model.final_tree(plan).places
  var actions = List<Action>()
  for node, place in places {
    if place is not none { actions.push(:crash(node)) }
  }

  for link, cable in plan.cables {
    last =
      plan.events.last_where(event => event.action == :cut(link) or event.action == :mend(link))
    has_both_ends = places[cable.first] is not none and places[cable.second] is not none
    if has_both_ends and last?.action != :cut(link) { actions.push(:cut(link)) }
  }

  actions
}

test "each failure is tried once, as a whole run with that event would go, with no loop" (
  seed: u32,
) {
  set_time_limit(120s)
  var rng = random.new(seed)
  expect_trials_match_reruns(helpers.random_layout(edit rng), Conditions {
    ..each(clean, short_storm),
    seed,
  })
}

test "each trial goes as a whole run would, even if it needs a spare link that loses too much" (
  seed: u32,
) {
  set_time_limit(120s)
  var rng = random.new(seed)
  var plan = helpers.with_random_losses(helpers.random_layout(edit rng), edit rng)
  for link in model.final_tree(plan).links { plan.cables[link].loss = 0 }
  expect_trials_match_reruns(plan, Conditions { ..short_storm, seed })
}

fn expect_trials_match_reruns(plan: Layout, conditions: Conditions) {
  survey = run(plan, conditions) else panic("it didn't settle")
  expect survey.tick == simulator.run(plan, conditions).ticks + 1

  actions = actions_to_try(plan)
  expect survey.trials.size == actions.size
  for action in actions {
    [trial] = survey.trials.filter(trial => trial.failure.action() == action)
      else panic("it wasn't tried once")
    event = Event { tick: survey.tick, action }
    expect trial.cut_off == model.cut_off(plan, event)
    expect trial.recovery == recovery_by_rerun(plan, conditions, event)
  }
}

test "there's no survey of a run that gives up, or whose tree wouldn't last" {
  conditions = Conditions { ..clean, loss: each(100, 20) }
  expect run(layout.parse("switch 1 2\nlink 1 2"), conditions) is none
}

test "a trial that gives up, or whose tree wouldn't last, tells only whom it cuts off" {
  plan = layout.parse("switch 1 2 3\nlink 1 2\nlink 2 3")
  start = Simulation(plan, Conditions { ..clean, loss: each(100, 20) })
  expect try_alone(start, 1, :crash(2)) == Trial { failure: :crash(2), cut_off: [], recovery: none }
  expect try_alone(start, 1, :cut(1)) == Trial { failure: :cut(1), cut_off: [2], recovery: none }
}

expect tick_after(4_294_967_294) == 4_294_967_295
expect tick_after(4_294_967_295) fails Error { .. }

// A survey is sure to be too late if its last event's tick plus `delay + timeout + 1` is 2^32 - 1
// or more. Here that adds 12, so 4,294,967,282 is the last tick that leaves one over.
test "a survey is refused without a run from just the tick that's too late, whatever the losses" {
  expect run(layout.parse("switch 1 2\nlink 1 2\nat 50 mend 1 2"), clean)?.tick == 50 + 13

  (links, action, loss) = each(
    ("link 1 2", "mend 1 2", 0),
    ("link 1 2", "mend 1 2", 100),
    ("link 1 2 loss 0", "restart 1", 100),
    ("link 1 2 loss 100\nlink 1 2 cost 5", "restart 1", 0),
  )
  conditions = Conditions { ..clean, loss }
  in_time = layout.parse("switch 1 2\n{links}\nat 4294967282 {action}")
  late = layout.parse("switch 1 2\n{links}\nat 4294967283 {action}")
  expect not is_sure_to_end_too_late(in_time, conditions)
  expect run(late, conditions) fails Error { .. }
}

// Making the run, or judging whether its tree would last, would take this past its time limit.
test "any survey that's sure to be too late is refused at once" (seed: u32) {
  var rng = random.new(seed)
  var plan = helpers.with_random_losses(helpers.random_layout(edit rng), edit rng)
  conditions = Conditions {
    ..clean,
    loss: rng.between(0, 100),
    delay: each(1, rng.between(1, 1_000_000_000)),
    timeout: each(10, rng.between(1, 3_000_000_000)),
  }

  first_too_late = 4_294_967_295 - (conditions.delay + conditions.timeout + 1)
  tick = each(first_too_late, rng.between(first_too_late, 4_294_967_295))
  plan.events.push(Event { tick, action: :restart(0) })
  expect run(plan, conditions) fails Error { .. }
}

test "the worst come first: not settled, then most cut off, then the longest outage" {
  results: List<(List<Size>, Recovery?)> = [
    ([], Recovery { interrupted: 1, outage: 7 }),
    ([], Recovery { interrupted: 5, outage: 7 }),
    ([], Recovery { interrupted: 1, outage: 90 }),
    ([], none),
    ([1], Recovery { interrupted: 0, outage: 0 }),
    ([1], Recovery { interrupted: 1, outage: 3 }),
    ([1, 2], Recovery { interrupted: 0, outage: 0 }),
    ([], none),
    ([2], none),
    ([1, 2], none),
    ([1], none),
  ]
  trials = List.filled_by(results.size, at => {
    Trial { failure: :cut(at), cut_off: results[at].0, recovery: results[at].1 }
  })

  expect worst_first(trials) == [9, 8, 10, 3, 7, 6, 5, 4, 2, 0, 1].map(at => trials[at])
}
