// Why word of a lost root is gone within a set time. To be passed on, word spends at most `delay`
// ticks in flight and `timeout` at a port. So word of each age has a tick by which it has expired.
part of simulator

// A root that was lost by the tick `since`, and the most that any switch's settings allow.
spec data Watch { lost: Lost, since: Int, max_age: Int, timeout: Int, delay: Int }

spec fn watch_from(simulation: Simulation, lost: Lost) -> Watch {
  Watch {
    lost,
    since: simulation.now,
    max_age: simulation.network.nodes.size - 1,
    timeout: simulation.conditions.timeout,
    delay: simulation.conditions.delay,
  }
}

// The last tick at which a switch can follow word of this age.
spec fn expiry(watch: Watch, age: Int) -> Int {
  opaque
  watch.since + min(age, watch.max_age) * (watch.delay + watch.timeout)
}

proof fn expiry_grows(watch: Watch, age: Int) {
  about expiry(watch, age)
  claim if age < watch.max_age {
    expiry(watch, age + 1) == expiry(watch, age) + watch.delay + watch.timeout
  }

  claim if age >= 0 and watch.max_age >= 0 and watch.delay >= 0 and watch.timeout >= 0 {
    watch.since <= expiry(watch, age) <= watch.since + watch.max_age * (watch.delay + watch.timeout)
  }
}

// As of the end of the tick `now`, no word of the root has outlived its age.
spec fn is_fading(simulation: Simulation, watch: Watch, now: Int) -> Bool {
  simulation.conditions.delay == watch.delay
    and is_out_of_reach(simulation.network, watch.lost)
    and (every at, node in simulation.network.nodes {
      if watch.lost.nodes.has(at) and node.is_up { is_fading_at(node, watch, now) }
    })
    and every link in simulation.network.links {
      is_fading_toward(link.ends[0], watch, now) and is_fading_toward(link.ends[1], watch, now)
    }
}

spec fn is_fading_at(node: Node, watch: Watch, now: Int) -> Bool {
  switch = node.switch
  switch.settings.max_age <= watch.max_age
    and switch.settings.timeout <= watch.timeout
    and (if switch.route.rank.root == watch.lost.root { now <= expiry(watch, switch.route.age) })
    and every port in switch.ports {
      if port.heard is some(message) and tells_of(message, watch.lost) {
        held_for = switch.now.tick - port.heard_at
        held_for <= watch.timeout and now - held_for < expiry(watch, message.age) + watch.delay
      }
    }
}

spec fn is_fading_toward(end: End, watch: Watch, now: Int) -> Bool {
  every packet in end.inbox {
    if watch.lost.nodes.has(end.node) and tells_of(packet.message, watch.lost) {
      max(packet.due, now + 1) <= expiry(watch, packet.message.age) + watch.delay
    }
  }
}

spec fn is_waiting(end: End, now: Int) -> Bool {
  every packet in end.inbox { packet.due > now }
}

spec fn has_nothing_due(simulation: Simulation) -> Bool {
  every link in simulation.network.links {
    is_waiting(link.ends[0], simulation.now) and is_waiting(link.ends[1], simulation.now)
  }
}

spec fn has_same_other_inboxes(before: Network, after: Network, link: Size, side: Side) -> Bool {
  after.links.size == before.links.size and every at, was in before.links {
    (at == link or after.links[at].ends[side].inbox == was.ends[side].inbox)
      and after.links[at].ends[1 - side].inbox == was.ends[1 - side].inbox
  }
}

// If the node is up, its clock has moved on, and it follows only word that it still holds.
spec fn has_ticked(before: Node, after: Node) -> Bool {
  (was, switch) = (before.switch, after.switch)
  after.is_up == before.is_up
    and switch.id == was.id
    and switch.settings == was.settings
    and if before.is_up {
      switch.now.tick == was.now.tick + 1
        and switch.ports.size == was.ports.size
        and is_founded(switch.route, switch.id, switch.ports, switch.settings.max_age)
        and every number, port in switch.ports {
          port.heard is none
            or (port.heard == was.ports[number].heard
              and port.heard_at == was.ports[number].heard_at
              and switch.now.tick - port.heard_at <= switch.settings.timeout)
        }
    }
}
