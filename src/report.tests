import random
import ./conditions { Conditions }
import ./failures
import ./helpers { clean }
import ./model
import ./simulator { Simulation }
import ./survey { Recovery }

test "a survey shows each kind of row, and counts those that cut off a switch or didn't settle" {
  plan = layout.parse("switch 10 9 30\nlink 10 9\nlink 30 9\nlink 9 30")
  trials = [
    Trial { failure: :cut(2), cut_off: [2], recovery: none },
    Trial { failure: :cut(1), cut_off: [], recovery: none },
    Trial { failure: :crash(1), cut_off: [0, 2], recovery: Recovery { interrupted: 0, outage: 0 } },
    Trial { failure: :cut(0), cut_off: [], recovery: Recovery { interrupted: 2, outage: 1234567 } },
  ]
  plain = simulator.run(plan, clean)
  expect survey_summary(plan, Survey { plain, tick: 16, trials }) == """
    Settled at tick 4, as one tree.
    Each failure is tried alone, at tick 16.

    failure           interrupted   outage  cut off
    cut 9 30 cable 2            ?        ?  NOT SETTLED, cuts off 30
    cut 30 9 cable 1            ?        ?  NOT SETTLED
    crash 9                     0        0  10 30
    cut 10 9                    2  1234567  -

    Failures: 4 tried, 2 cut off a switch, 2 not settled.

    """
}

test "a failure's name can be pasted into any layout" (links: [(Bool, Bool, Bool); 5]) {
  var text = "switch 7 3 12\n"
  for (is_from_7, is_to_7, is_far) in links {
    other = if is_far { 12 } else { 3 }
    text.add("link {if is_from_7 { 7 } else { 3 }} {if is_to_7 { 7 } else { other }}\n")
  }

  plan = layout.parse(text)
  for failure in failures.all(Simulation(plan, clean).network) {
    [event] =
      layout.parse("{text}at 5 {failure_name(plan, failure)}").events else panic("it's one event")
    expect event.action == failure.action()
  }
}

test "every row of a survey, settled or not, names just whom it cuts off, and is counted" (
  seed: u32,
) {
  var rng = random.new(seed)
  var plan = helpers.with_random_losses(helpers.random_layout(edit rng), edit rng)
  for link in model.final_tree(plan).links { plan.cables[link].loss = 0 }
  found = survey.run(plan, Conditions { ..clean, loss: each(0, 100), seed })
    else panic("it didn't settle")
  lines = survey_summary(plan, found).lines()

  var weak_points = 0, unsettled = 0
  for at, trial in found.trials {
    event = layout.Event { tick: found.tick, action: trial.failure.action() }
    ids = model.cut_off(plan, event).map(node => "{plan.ids[node]}").join(" ")
    row = lines[4 + at]
    expect row.starts_with("{failure_name(plan, trial.failure)}  ")
    if row.contains("?") {
      expect row.ends_with(
        if ids == "" { "  NOT SETTLED" } else { "  NOT SETTLED, cuts off {ids}" }
      )
      unsettled += 1
    } else {
      expect row.ends_with(if ids == "" { "  -" } else { "  {ids}" })
    }

    if ids != "" { weak_points += 1 }
  }

  expect lines.last()
    == "Failures: {found.trials.size} tried, {weak_points} cut off a switch, {unsettled} not settled."
}

test "timers are advised just if no needed link loses everything, or else the first is named" (
  seed: u32,
) {
  var rng = random.new(seed)
  var plan = helpers.with_random_losses(helpers.random_layout(edit rng), edit rng)
  for link, edit cable in plan.cables { cable.parallel_number = link + 1 }  // No two share a name.
  conditions = Conditions { ..clean, loss: each(0, 99, 100), hello: each(2, 30), seed }
  outcome = simulator.run(plan, conditions)
  if outcome.verdict is :settled(_) { return }

  dead = model.final_tree(plan).links
    .filter(link => (plan.cables[link].loss else conditions.loss) == 100)
  advice = match dead.min() {
    some(link) => "Link {link_name(plan, link)} loses every message, so no timer can help.\n"
    none => "Try a longer --timeout or a shorter --hello.\n"
  }

  expect summary(plan, outcome).cut_text("NOT SETTLED").1?.cut_text(". ").1 == advice
}

// A run only sees what has happened, and the estimate of the rest errs on the safe side.
test "any report tells of what's to come only as a risk, and only of a fragile tree" (seed: u32) {
  var rng = random.new(seed)
  plan = helpers.random_layout(edit rng)
  conditions = Conditions {
    ..clean,
    loss: each(0, rng.between(0, 100)),
    repeat: rng.between(0, 100),
    delay: rng.between(1, 15),
    seed,
  }

  outcome = simulator.run(plan, conditions)
  words = summary(plan, outcome).words().list()
  expect not words.has("will")
  expect words.has("may") == (outcome.verdict is :fragile)
}
