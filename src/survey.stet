// Tries each single failure on a network that has settled, and measures who loses traffic.
import parallel
import ./conditions { Conditions }
import ./ending
import ./failures { Failure, are_just_those_cut_off, can_happen }
import ./layout { Error, Event, Layout, last_tick }
import ./rest
import ./simulator { Outcome, Simulation }
import ./switch { Ticks }

// How the switches that a failure doesn't cut off got over it.
pub data Recovery {
  interrupted: Size,  // How many of them were parted from their hubs for a time.
  outage: Size,       // The most ticks, in all, that any one was parted for.
}

pub data Trial {
  failure: Failure,
  cut_off: List<Size>,  // The nodes that can't be joined to their hubs, by rising identifier.
  recovery: Recovery?,  // This is none if the trial didn't settle.
}

// The plain run, the tick after it at which each failure was tried, and the trials, worst first.
pub data Survey { plain: Outcome, tick: Ticks, trials: List<Trial> }

pub fn Survey.unsettled_count(self) -> Size { @trials.count(trial => trial.recovery is none) }

// How many of the failures cut off a switch.
pub fn Survey.weak_point_count(self) -> Size {
  @trials.count(trial => not trial.cut_off.is_empty())
}

// Returns none if the plain run doesn't settle, and fails if it leaves no tick to try failures at.
pub fn run(layout: Layout, conditions: Conditions) -> Survey? {
  claim if succeeds and result is some(survey) {
    survey.plain.verdict is :settled(_)
      and rest.is_at_rest(survey.plain.network)
      and survey.tick == survey.plain.ticks + 1
  }

  // Each failure is tried once, and its trial names just the switches that it cuts off.
  claim if succeeds and result is some(survey) {
    every failure: Failure {
      survey.trials.count(trial => trial.failure == failure)
        == if can_happen(survey.plain.network, failure) { 1 } else { 0 }
    }
  }

  claim if succeeds and result is some(survey) {
    every trial in survey.trials {
      are_just_those_cut_off(survey.plain.network, trial.failure, trial.cut_off)
    }
  }

  // Whatever the losses, it's refused if the last event and the timers leave no tick over.
  spec last_event_at = layout.events.last()?.tick else 0
  claim if last_event_at + conditions.delay + conditions.timeout + 1 >= 4_294_967_295 { fails }

  if is_sure_to_end_too_late(layout, conditions) { fail too_late() }
  var plain = Simulation(layout, conditions)
  verdict = plain.play(layout.events)
  if verdict is not :settled(_) { return none }

  tick = tick_after(plain.now)
  to_try = failures.all(plain.network)
  trials = parallel.map(to_try, failure => try_alone(plain, tick, failure))
  prove every failure: Failure {
    trials.count(trial => trial.failure == failure) == to_try.count_of(failure)
  } by {
    counts_match(trials, to_try, failure)
  }

  Survey { plain: plain.outcome(verdict), tick, trials: worst_first(trials) }
}

// A failure has to come at a tick that a layout could name, or it couldn't be reproduced.
fn tick_after(end: Size) -> Ticks { Ticks.of(end + 1) else fail too_late() }

// No run ends sooner than a settling time after its last event. Going by that alone saves up to
// half an hour's wait for a refusal.
fn is_sure_to_end_too_late(layout: Layout, conditions: Conditions) -> Bool {
  earliest_end = last_tick(layout.events) + ending.settling_time(conditions)
  earliest_end >= u32.max_value()
}

fn too_late() -> Error {
  Error { message: "--survey would try its failures past tick {u32.max_value()}" }
}

// Goes on from a copy of the plain run, which saves simulating all of that again for each failure.
fn try_alone(plain: Simulation, tick: Ticks, failure: Failure) -> Trial {
  claim result.failure == failure
  claim are_just_those_cut_off(plain.network, failure, result.cut_off)
  claim if result.recovery is not none {
    any Simulation.play(_, _, _, _) returned verdict { verdict is :settled(_) }
  }

  survivors = failures.survivors(plain.network, failure)
  var trial = copy plain, ticks_parted = List.filled(plain.network.nodes.size, 0)
  verdict = trial.play([Event { tick, action: failure.action() }], look: network => {
    for node in failures.parted(network, network.use_by_link(), survivors) {
      ticks_parted[node] += 1
    }
  })

  cut_off = failures.cut_off(plain.network, failure)
  if verdict is not :settled(_) { return Trial { failure, cut_off, recovery: none } }

  for node in cut_off { ticks_parted[node] = 0 }
  interrupted = ticks_parted.count(ticks => ticks > 0)
  Trial { failure, cut_off, recovery: Recovery { interrupted, outage: ticks_parted.max() else 0 } }
}

// Trials that tie stay in the order that they're in.
fn worst_first(trials: [Trial]) -> List<Trial> {
  claim is_permutation(result, trials)

  trials.sorted_by(trial => match trial.recovery {
    none => (0, -trial.cut_off.size, 0)
    some(recovery) => (1, -trial.cut_off.size, -recovery.outage)
  })
}

proof fn counts_match(trials: [Trial], tried: [Failure], failure: Failure) {
  require trials.size == tried.size, every at, trial in trials { trial.failure == tried[at] }
  claim trials.count(trial => trial.failure == failure) == tried.count_of(failure)
}
