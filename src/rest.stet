// Judges whether a network is at rest: its tree is complete, and nothing is left over from before.
//
// A complete tree is a fact about one moment. An old message, held or in flight, could still undo
// it, or keep one end of a spare link forwarding.
import ./moves { Move }
import ./network { Hop, Network, Side, has_same_wiring }
import ./switch { Message, Port, Switch, is_founded, is_unbeaten }
import ./tree

part proofs/staying

pub fn is_at_rest(network: Network) -> Bool {
  claim never panics

  tree.is_complete(network)
    and (every at in 0..network.nodes.size { has_true_age(network, at) })
    and every link in 0..network.links.size {
      is_quiet(network, Hop { link, side: 0 }) and is_quiet(network, Hop { link, side: 1 })
    }
}

// If the node has an uplink, that leads to another switch, whose word of the root is one younger.
fn has_true_age(network: Network, node: Size) -> Bool {
  require node < network.nodes.size
  claim never panics

  hop = tree.uplink_of(network, node) else return true
  switch = network.nodes[node].switch
  neighbor = network.nodes[network.target(hop)].switch
  neighbor.id != switch.id and neighbor.route.age == switch.route.age - 1
}

// Whatever has made this hop, or is making it, is up to date. Nothing is held from a dead link.
fn is_quiet(network: Network, hop: Hop) -> Bool {
  require hop.link < network.links.size
  claim never panics

  for packet in network.links[hop.link].ends[1 - hop.side].inbox {
    if not is_up_to_date(network, hop, packet.message) { return false }
  }

  message = network.heard(hop.link, 1 - hop.side) else return true
  network.is_working(hop.link) and is_up_to_date(network, hop, message)
}

// The message's sender is up, and would say the same now.
fn is_up_to_date(network: Network, hop: Hop, message: Message) -> Bool {
  require hop.link < network.links.size
  claim never panics

  from = network.links[hop.link].ends[hop.side]
  to = network.links[hop.link].ends[1 - hop.side]
  sender = network.nodes[from.node].switch
  network.nodes[from.node].is_up
    and message.sender == sender.id
    and message.age == sender.route.age
    and message.proposal == sender.proposal(from.port)
    and (message.agrees_to == network.nodes[to.node].switch.ports[to.port].proposed
      or not network.carries_traffic(hop.link))
}

// The switch on this side of the link is up, and the link is the first of its path to the root.
pub spec fn is_uplink(network: Network, hop: Hop) -> Bool {
  hop.link < network.links.size
    and network.nodes[network.source(hop)].is_up
    and tree.uplink_of(network, network.source(hop)) == hop
}

// A link that's some switch's uplink forwards at both ends. Every other is blocked at both ends.
pub proof fn other_links_are_blocked(network: Network, link: Size) {
  require is_at_rest(network), link < network.links.size

  is_in_tree =
    is_uplink(network, Hop { link, side: 0 }) or is_uplink(network, Hop { link, side: 1 })
  claim network.carries_traffic(link) == is_in_tree
  claim every end in network.links[link].ends {
    network.nodes[end.node].switch.is_forwarding(end.port) == is_in_tree
  }
}

// The move isn't a crash, a restart, a cut or a mend. Nor is it a tick at which a port gives up on
// the neighbor that it forwards to.
pub spec fn is_uneventful(network: Network, move: Move) -> Bool {
  match move {
    :send(_, _, _) | :deliver(_, _, _) => true
    :tick(node) => node < network.nodes.size and not loses_a_neighbor(network.nodes[node].switch)
    else => false
  }
}

pub spec fn loses_a_neighbor(switch: Switch) -> Bool {
  any number, port in switch.ports {
    switch.is_forwarding(number) and switch.now.tick - port.heard_at >= switch.settings.timeout
  }
}

// Each switch has the same route in both, and the same ports forwarding.
pub spec fn is_same_tree(before: Network, after: Network) -> Bool {
  after.nodes.size == before.nodes.size and every at, node in before.nodes {
    switch = after.nodes[at].switch
    switch.route == node.switch.route
      and switch.ports.size == node.switch.ports.size
      and every number in 0..switch.ports.size {
        switch.is_forwarding(number) == node.switch.is_forwarding(number)
      }
  }
}

// A network at rest stays at rest, with the same tree, whatever is delayed, repeated or reordered.
// Only an event can disturb it, or a link in use that's silent for a whole timeout.
pub proof fn stays_at_rest(network: Network, move: Move) {
  require is_at_rest(network), is_uneventful(network, move)
  claim if moves.after(network, move) returns next {
    is_at_rest(next) and is_same_tree(network, next)
  }

  if moves.after(network, move) returns next {
    if move is :tick(node) { tick_leaves_the_tree(network, node) }
    if move is :send(link, side, arrivals) { send_leaves_the_tree(network, link, side, arrivals) }
    if move is :deliver(link, side, at) { delivery_leaves_the_tree(network, link, side, at) }
    same_ports_forward(network, next)
    still_complete(network, next)
    still_at_rest(network, next)
  }
}
