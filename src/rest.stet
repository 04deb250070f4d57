// Judges whether a network is at rest: its tree is complete, and nothing is left over from before.
//
// A complete tree is a fact about one moment. An old message, held or in flight, could still undo
// it, or keep one end of a spare link forwarding.
import ./network { Hop, Network }
import ./switch { Message }
import ./tree

pub fn is_at_rest(network: Network) -> Bool {
  tree.is_complete(network)
    and (every at in 0..network.nodes.size { has_true_age(network, at) })
    and every link in 0..network.links.size {
      is_quiet(network, Hop { link, side: 0 }) and is_quiet(network, Hop { link, side: 1 })
    }
}

// If the node has an uplink, its word of the root is one older than that neighbor's is now.
fn has_true_age(network: Network, node: Size) -> Bool {
  hop = tree.uplink_of(network, node) else return true
  network.nodes[node].switch.route.age - 1 == network.nodes[network.target(hop)].switch.route.age
}

// Whatever has made this hop, or is making it, is up to date. Nothing is held from a dead link.
fn is_quiet(network: Network, hop: Hop) -> Bool {
  if network.heard(hop) is some(message)
      and not (network.is_working(hop.link) and is_up_to_date(network, hop, message)) {
    return false
  }

  network.links[hop.link].ends[1 - hop.side].inbox.all(
    packet => is_up_to_date(network, hop, packet.message)
  )
}

// The message's sender is up, and would say the same now.
fn is_up_to_date(network: Network, hop: Hop, message: Message) -> Bool {
  from = network.links[hop.link].ends[hop.side]
  to = network.links[hop.link].ends[1 - hop.side]
  sender = network.nodes[from.node].switch
  network.nodes[from.node].is_up
    and message.sender == sender.id
    and message.age == sender.route.age
    and message.proposal == sender.proposal(from.port)
    and (message.agrees_to == network.nodes[to.node].switch.ports[to.port].proposed
      or not network.carries_traffic(hop.link))
}

// The switch on this side of the link is up, and the link is the first of its path to the root.
pub spec fn is_uplink(network: Network, hop: Hop) -> Bool {
  hop.link < network.links.size
    and network.nodes[network.source(hop)].is_up
    and tree.uplink_of(network, network.source(hop)) == hop
}

// A link that's some switch's uplink forwards at both ends. Every other is blocked at both ends.
pub proof fn other_links_are_blocked(network: Network, link: Size) {
  require is_at_rest(network), link < network.links.size

  is_in_tree =
    is_uplink(network, Hop { link, side: 0 }) or is_uplink(network, Hop { link, side: 1 })
  claim network.carries_traffic(link) == is_in_tree
  claim every end in network.links[link].ends {
    network.nodes[end.node].switch.is_forwarding(end.port) == is_in_tree
  }
}
