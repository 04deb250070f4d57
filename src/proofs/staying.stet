// Why a network at rest stays so. No move changes a route or a proposal, so every message is still
// up to date, and so the same ports forward.
part of rest

spec fn has_same_proposals(before: Switch, after: Switch) -> Bool {
  after.route == before.route
    and after.ports.size == before.ports.size
    and every number, port in before.ports { after.ports[number].proposed == port.proposed }
}

// By `after`, all that's held or in flight on this hop is what `before` calls up to date. If the
// link was in use, its port still holds a message.
spec fn has_no_news(before: Network, after: Network, hop: Hop) -> Bool {
  (match after.heard(hop.link, 1 - hop.side) {
    some(message) => before.is_working(hop.link) and is_up_to_date(before, hop, message)
    none => not before.carries_traffic(hop.link)
  })
    and every packet in after.links[hop.link].ends[1 - hop.side].inbox {
      is_up_to_date(before, hop, packet.message)
    }
}

spec fn is_unmoved(before: Network, after: Network) -> Bool {
  has_same_wiring(before, after)
    and (every at, node in before.nodes { has_same_proposals(node.switch, after.nodes[at].switch) })
    and every link in 0..before.links.size {
      has_no_news(before, after, Hop { link, side: 0 })
        and has_no_news(before, after, Hop { link, side: 1 })
    }
}

spec fn has_same_links_in_use(before: Network, after: Network) -> Bool {
  after.links.size == before.links.size and every link in 0..before.links.size {
    after.carries_traffic(link) == before.carries_traffic(link)
  }
}

// The neighbors' messages that the switch holds, or any of them that include its uplink's, bear out
// the route that it has.
proof fn route_is_still_best(network: Network, node: Size, ports: [Port]) {
  require is_at_rest(network), node < network.nodes.size, network.nodes[node].is_up

  switch = network.nodes[node].switch

  require ports.size == switch.ports.size
  require every number, port in switch.ports {
    ports[number].cost == port.cost
      and (ports[number].heard == port.heard
        or (ports[number].heard is none and not switch.is_forwarding(number)))
  }

  claim is_founded(switch.route, switch.id, ports, switch.settings.max_age)
  claim is_unbeaten(switch.route, switch.id, ports, switch.settings.max_age)

  prove every number, port in switch.ports {
    if port.heard is some(message) { is_from_neighbor(network, node, number, message) }
  } by {
    holds_the_truth(network, node, number)
  }
}

// The link on this port works, and the message tells how things stand at its far end.
spec fn is_from_neighbor(network: Network, node: Size, number: Size, message: Message) -> Bool {
  node < network.nodes.size and number < network.nodes[node].exits.size and {
    hop = network.nodes[node].exits[number]
    far_end = network.links[hop.link].ends[1 - hop.side]
    neighbor = network.nodes[far_end.node].switch
    network.is_working(hop.link)
      and network.nodes[node].switch.ports[number].cost == network.links[hop.link].cost
      and message.sender == neighbor.id
      and message.age == neighbor.route.age
      and message.proposal == neighbor.proposal(far_end.port)
  }
}

proof fn holds_the_truth(network: Network, node: Size, number: Size) {
  require is_at_rest(network), node < network.nodes.size, number < network.nodes[node].exits.size
  claim if network.nodes[node].switch.ports[number].heard is some(message) {
    is_from_neighbor(network, node, number, message)
  }

  hop = network.nodes[node].exits[number]
  prove is_quiet(network, Hop { link: hop.link, side: 1 - hop.side })
}

proof fn tick_leaves_the_tree(network: Network, node: Size) {
  require is_at_rest(network), is_uneventful(network, :tick(node))
  claim if moves.after(network, :tick(node)) returns next { is_unmoved(network, next) }

  if moves.after(network, :tick(node)) returns next {
    prove has_same_wiring(network, next)
    if network.nodes[node].is_up {
      route_is_still_best(network, node, next.nodes[node].switch.ports)
    }

    prove every at, each in network.nodes { has_same_proposals(each.switch, next.nodes[at].switch) }
    prove every link in 0..network.links.size { has_no_news(network, next, Hop { link, side: 0 }) }
    prove every link in 0..network.links.size { has_no_news(network, next, Hop { link, side: 1 }) }
  }
}

proof fn send_leaves_the_tree(network: Network, link: Size, side: Side, arrivals: List<Int>) {
  require is_at_rest(network)
  claim if moves.after(network, :send(link, side, arrivals)) returns next {
    is_unmoved(network, next)
  }

  if moves.after(network, :send(link, side, arrivals)) returns next {
    prove has_same_wiring(network, next)
    prove every at, each in network.nodes { has_same_proposals(each.switch, next.nodes[at].switch) }
    prove every at in 0..network.links.size {
      has_no_news(network, next, Hop { link: at, side: 0 })
    }

    prove every at in 0..network.links.size {
      has_no_news(network, next, Hop { link: at, side: 1 })
    }
  }
}

proof fn delivery_leaves_the_tree(network: Network, link: Size, side: Side, position: Size) {
  require is_at_rest(network)
  claim if moves.after(network, :deliver(link, side, position)) returns next {
    is_unmoved(network, next)
  }
}

proof fn same_ports_forward(network: Network, next: Network) {
  require is_at_rest(network), is_unmoved(network, next)
  claim is_same_tree(network, next)
  claim has_same_links_in_use(network, next)

  prove every at, node in network.nodes {
    every number, hop in node.exits {
      next.nodes[at].switch.is_forwarding(number) == node.switch.is_forwarding(number)
    }
  } by {
    same_ends_forward(network, next, hop.link)
  }
}

proof fn same_ends_forward(network: Network, next: Network, link: Size) {
  require is_at_rest(network), is_unmoved(network, next), link < network.links.size
  claim every end in network.links[link].ends {
    next.nodes[end.node].switch.is_forwarding(end.port)
      == network.nodes[end.node].switch.is_forwarding(end.port)
  }

  other_links_are_blocked(network, link)
}

proof fn still_complete(network: Network, next: Network) {
  require tree.is_complete(network), is_unmoved(network, next), has_same_links_in_use(network, next)
  claim tree.is_complete(next)
}

proof fn still_at_rest(network: Network, next: Network) {
  require is_at_rest(network), is_unmoved(network, next), has_same_links_in_use(network, next)
  require tree.is_complete(next)
  claim is_at_rest(next)

  // The same reason serves for both directions of each link.
  prove every link in 0..next.links.size {
    is_quiet(next, Hop { link, side: 0 }) and is_quiet(next, Hop { link, side: 1 })
  } by {
    still_quiet(network, next, Hop { link, side: 0 })
    still_quiet(network, next, Hop { link, side: 1 })
  }
}

proof fn still_quiet(network: Network, next: Network, hop: Hop) {
  require is_unmoved(network, next), has_same_links_in_use(network, next)
  require hop.link < network.links.size
  claim is_quiet(next, hop)

  prove every message: Message {
    is_up_to_date(next, hop, message) == is_up_to_date(network, hop, message)
  }
}
