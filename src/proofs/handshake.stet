// Why two ports that forward have agreed on proposals that both still stand by.
part of network

spec fn has_port(nodes: [Node], end: End) -> Bool {
  end.node < nodes.size and end.port < nodes[end.node].switch.ports.size
}

spec fn is_plugged_in(link: Link, nodes: [Node]) -> Bool {
  has_port(nodes, link.ends[0]) and has_port(nodes, link.ends[1])
}

// The port on the hop's side of this link knows where it leads, and what the link costs.
spec fn leads_into(link: Link, hop: Hop, nodes: [Node]) -> Bool {
  end = link.ends[hop.side]
  has_port(nodes, end)
    and nodes[end.node].exits.get(end.port) == hop
    and nodes[end.node].switch.ports[end.port].cost == link.cost
}

spec fn is_same_port(a: End, b: End) -> Bool { a.node == b.node and a.port == b.port }

// No port has two cables in it.
spec fn are_ports_distinct(links: [Link]) -> Bool {
  every i in 0..links.size {
    not is_same_port(links[i].ends[0], links[i].ends[1]) and every j in 0..links.size {
      i == j
        or not (is_same_port(links[i].ends[0], links[j].ends[0])
          or is_same_port(links[i].ends[0], links[j].ends[1])
          or is_same_port(links[i].ends[1], links[j].ends[1]))
    }
  }
}

spec fn proposal_at(nodes: [Node], end: End) -> Proposal {
  nodes[end.node].switch.proposal(end.port)
}

spec fn heard_at(nodes: [Node], end: End) -> Message? {
  nodes[end.node].switch.ports[end.port].heard
}

// The message carries its sender's current proposal or an older one, and agrees to nothing that its
// receiver has yet to propose.
spec fn is_honest(message: Message, sender: Proposal, receiver: Proposal) -> Bool {
  (message.proposal == sender or message.proposal.made.is_before(sender.made))
    and not (message.agrees_to is some(made) and receiver.made.is_before(made))
}

// `reply` agrees to a later proposal than `message` carries, so it was sent after `message` was.
spec fn is_provably_after(reply: Message, message: Message) -> Bool {
  reply.agrees_to is some(made) and message.proposal.made.is_before(made)
}

// All that's in flight to this end, or held by its port, was sent from the far one.
spec fn is_accounted_for(end: End, far_end: End, nodes: [Node]) -> Bool {
  (every packet in end.inbox { end.history.has(packet.message) })
    and (if heard_at(nodes, end) is some(message) { end.history.has(message) })
    and every message in end.history {
      is_honest(message, proposal_at(nodes, far_end), proposal_at(nodes, end))
    }
}

// Two messages can't each have been sent after the other.
spec fn is_consistent(link: Link, nodes: [Node]) -> Bool {
  is_plugged_in(link, nodes)
    and is_accounted_for(link.ends[0], link.ends[1], nodes)
    and is_accounted_for(link.ends[1], link.ends[0], nodes)
    and every a in link.ends[0].history {
      every b in link.ends[1].history { not (is_provably_after(a, b) and is_provably_after(b, a)) }
    }
}

// Each port holds a message that agrees to its current proposal. If both messages carried old
// proposals, each would have been sent after the other. So one is current, and was seen to fit.
pub proof fn links_in_use_fit(network: Network, link: Size) {
  require link < network.links.size, network.carries_traffic(link)
  claim proposal_at(network.nodes, network.links[link].ends[0])
    .fits(proposal_at(network.nodes, network.links[link].ends[1]))
}
