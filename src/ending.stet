// The rules for ending a run: when it may be called settled, and when it's given up.
import ./conditions { Conditions, Percent }
import ./layout { Event }
import ./needed
import ./network { Network, has_same_wiring }
import ./rest

pub type Verdict =
  | settled(since: Size)  // This tree has been complete since this tick, and should last.
  | fragile               // It came to rest, but a link in use is too likely to time out.
  | gave_up

// A network at rest changes only if a link in use times out. Is that rare enough?
pub fn will_last(network: Network, losses: [Percent], conditions: Conditions) -> Bool {
  conditions.can_sustain(network.links_in_use().map(link => losses[link]))
}

// The needed tree wouldn't last, so there's no use in waiting for it. The links in use now can't be
// judged in its place, since a lossy one may yet be blocked.
pub fn is_hopeless(network: Network, losses: [Percent], conditions: Conditions) -> Bool {
  // Waiting wouldn't change the verdict. However the network came to rest with no further event, it
  // would be called settled just if it isn't hopeless now.
  claim every later: Network {
    if will_last(later, losses, conditions) returns lasts {
      if has_same_wiring(network, later) and rest.is_at_rest(later) { lasts == not result }
    }
  }

  links = needed.links(network)
  prove every later: Network {
    if has_same_wiring(network, later) and rest.is_at_rest(later) {
      identical(links, later.links_in_use())
    }
  } by {
    same_members_sorted(links, later.links_in_use(), (a, b) => a < b)
  }

  not conditions.can_sustain(links.map(link => losses[link]))
}

// How long a complete tree has to last before the run may end. By then, whatever was in flight when
// it formed has arrived, and has timed out unless it was renewed.
pub fn settling_time(conditions: Conditions) -> Int { conditions.delay + conditions.timeout + 1 }

// How long even a hopeless run waits after the last event, which is several timeouts.
pub fn least_patience(conditions: Conditions) -> Int { 10 * settling_time(conditions) }

// How long any other run waits. Stale word takes up to one exchange per switch to age out, and true
// word as many again to spread. It can wait at each port for up to a timeout. This adds twice that.
pub fn patience(network: Network, conditions: Conditions) -> Int {
  least_patience(conditions) + 4 * network.nodes.size * (conditions.timeout + conditions.delay)
}

// What has to hold if a run is given up at the tick `now`. After its last event, every run gets ten
// settling times. Unless it's hopeless, it also gets four times as long as word of a lost root can
// take to be gone (see `Simulation.wait`). This checks the functions above, so it has its own sums.
pub spec fn has_waited_enough(
  network: Network,
  losses: [Percent],
  conditions: Conditions,
  events: [Event],
  now: Int,
) -> Bool {
  waited = now - (events.last()?.tick else 0)
  time_to_settle = conditions.delay + conditions.timeout + 1
  time_to_age_out = network.nodes.size * (conditions.delay + conditions.timeout)
  waited >= 10 * time_to_settle
    and (waited >= 10 * time_to_settle + 4 * time_to_age_out
      or is_hopeless(network, losses, conditions))
}
