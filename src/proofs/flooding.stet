// Why flooding finds the groups. A label only spreads along chosen links, so nodes that share one
// are joined. It spreads along all of them, so it's the same at both ends of any path.
part of groups

// Each node that has a label is joined to the node that the label names.
spec fn is_sound(network: Network, is_chosen: [Bool], labels: [Size?]) -> Bool {
  every node, label in labels {
    if label is some(start) { are_joined(network, is_chosen, node, start) }
  }
}

// The two ends of a chosen link have the same label, or neither has one yet.
spec fn is_closed(network: Network, is_chosen: [Bool], labels: [Size?]) -> Bool {
  labels.size == network.nodes.size
    and is_chosen.size == network.links.size
    and every at, link in network.links {
      not is_chosen[at] or labels[link.ends[0].node] == labels[link.ends[1].node]
    }
}

// Each chosen link out of this node leads to one that has a label.
spec fn has_spread(network: Network, is_chosen: [Bool], labels: [Size?], node: Int) -> Bool {
  labels.size == network.nodes.size
    and is_chosen.size == network.links.size
    and 0 <= node < labels.size
    and every hop in network.nodes[node].exits {
      not is_chosen[hop.link] or labels[network.target(hop)] is not none
    }
}

proof fn path_joins(network: Network, is_chosen: [Bool], from: Int, path: Path, to: Int) {
  require is_path(network, is_chosen, from, path.hops, to)
  claim are_joined(network, is_chosen, from, to)
}

proof fn joined_to_itself(network: Network, is_chosen: [Bool], node: Int) {
  claim are_joined(network, is_chosen, node, node)

  path_joins(network, is_chosen, node, Path { hops: [] }, node)
}

// What's joined to the node that a chosen hop leaves is joined to the node that it reaches.
proof fn joined_by_one_more(network: Network, is_chosen: [Bool], hop: Hop, to: Int) {
  require hop.link < network.links.size, is_chosen.get(hop.link) == true
  require are_joined(network, is_chosen, network.source(hop), to)
  claim are_joined(network, is_chosen, network.target(hop), to)

  back = Hop { link: hop.link, side: 1 - hop.side }
  prove any path: Path {
    is_path(network, is_chosen, network.source(hop), path.hops, to)
  } by {
    unfold are_joined(network, is_chosen, network.source(hop), to)
  }

  prove every path: Path {
    if is_path(network, is_chosen, network.source(hop), path.hops, to) {
      are_joined(network, is_chosen, network.target(hop), to)
    }
  } by {
    path_joins(network, is_chosen, network.target(hop), Path { hops: [back] + path.hops }, to)
  }
}

// The two ends of a path are joined to the same nodes, and have the same label.
proof fn follow(
  network: Network,
  is_chosen: [Bool],
  labels: [Size?],
  from: Int,
  hops: [Hop],
  to: Int,
  other: Int,
) {
  require is_closed(network, is_chosen, labels), is_path(network, is_chosen, from, hops, to)
  claim are_joined(network, is_chosen, from, other) == are_joined(network, is_chosen, to, other)
  claim labels.get(from) == labels.get(to)
  decreases hops.size

  if hops.first() is some(hop) {
    // The first hop is crossed one way and then the other, since the claim goes both ways.
    if are_joined(network, is_chosen, from, other) {
      joined_by_one_more(network, is_chosen, hop, other)
    }

    if are_joined(network, is_chosen, network.target(hop), other) {
      joined_by_one_more(network, is_chosen, Hop { link: hop.link, side: 1 - hop.side }, other)
    }

    follow(network, is_chosen, labels, network.target(hop), hops[1..], to, other)
  }
}

proof fn joined_nodes_are_alike(
  network: Network,
  is_chosen: [Bool],
  labels: [Size?],
  from: Int,
  to: Int,
  other: Int,
) {
  require is_closed(network, is_chosen, labels), are_joined(network, is_chosen, from, to)

  is_alike = are_joined(network, is_chosen, from, other)
      == are_joined(network, is_chosen, to, other)
    and labels.get(from) == labels.get(to)
  claim is_alike

  prove every path: Path {
    if is_path(network, is_chosen, from, path.hops, to) { is_alike }
  } by {
    follow(network, is_chosen, labels, from, path.hops, to, other)
  }
}

proof fn labels_tell_groups(
  network: Network,
  is_chosen: [Bool],
  labels: [Size?],
  from: Int,
  to: Int,
) {
  require is_sound(network, is_chosen, labels), is_closed(network, is_chosen, labels)
  require 0 <= from < labels.size, 0 <= to < labels.size, labels[from] is not none
  claim (labels[from] == labels[to]) == are_joined(network, is_chosen, from, to)

  if are_joined(network, is_chosen, from, to) {
    joined_nodes_are_alike(network, is_chosen, labels, from, to, to)
  }

  if labels[from] == labels[to] and labels[from] is some(start) {
    joined_to_itself(network, is_chosen, to)
    joined_nodes_are_alike(network, is_chosen, labels, to, start, to)
    joined_nodes_are_alike(network, is_chosen, labels, from, start, to)
  }
}
