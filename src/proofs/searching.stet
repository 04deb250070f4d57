// Why the search finds the tree that the switches end on. Each rank that it tries comes from a real
// path, so none beats the rank in a complete tree. It stops only when no link offers a better one,
// so none is worse either. Equal ranks then make for the same uplinks.
part of needed

// `later` has the same switches up and the same links working, and its tree is complete.
spec fn is_completion(network: Network, later: Network) -> Bool {
  has_same_wiring(network, later) and tree.is_complete(later)
}

// No rank is better than the node's rank in `later`.
spec fn is_attainable(later: Network, ranks: [Rank]) -> Bool {
  ranks.size == later.nodes.size
    and every node, rank in ranks { not rank.is_better_than(tree.rank_of(later, node)) }
}

// No node would do better as its own root.
spec fn beats_standing_alone(network: Network, ranks: [Rank]) -> Bool {
  ranks.size == network.nodes.size and every node, rank in ranks {
    id = network.nodes[node].switch.id
    rank.root < id or (rank.root == id and rank.cost == 0)
  }
}

// The node that the hop reaches would do no better by going back along it.
spec fn offers_nothing(network: Network, ranks: [Rank], hop: Hop) -> Bool {
  hop.link < network.links.size and ranks.size == network.nodes.size and {
    from = ranks[network.source(hop)]
    to = ranks[network.target(hop)]
    not network.is_working(hop.link)
      or to.root < from.root
      or (to.root == from.root and to.cost <= from.cost + network.links[hop.link].cost)
  }
}

spec fn has_offered(network: Network, ranks: [Rank], node: Int) -> Bool {
  0 <= node < network.nodes.size
    and every hop in network.nodes[node].exits { offers_nothing(network, ranks, hop) }
}

// The node's rank is no worse than in a complete tree, since that holds one step up the tree.
proof fn is_no_worse(network: Network, later: Network, ranks: [Rank], node: Size) {
  require is_completion(network, later), node < network.nodes.size
  require beats_standing_alone(network, ranks)
  require every at in 0..ranks.size { has_offered(network, ranks, at) }
  claim not tree.rank_of(later, node).is_better_than(ranks[node])
  decreases tree.rank_of(later, node).cost

  if tree.uplink_of(later, node) is some(hop) {
    is_no_worse(network, later, ranks, later.target(hop))

    // The neighbor up there has offered this node a way back along the same link.
    prove has_offered(network, ranks, later.target(hop))
    prove offers_nothing(network, ranks, Hop { link: hop.link, side: 1 - hop.side })
  }
}

// These are the ranks in `later`.
spec fn are_ranks_of(later: Network, ranks: [Rank]) -> Bool {
  ranks.size == later.nodes.size and every node, rank in ranks { rank == tree.rank_of(later, node) }
}
