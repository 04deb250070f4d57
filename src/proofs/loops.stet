// Why proposals that fit leave no loop. A loop would have a switch of the worst rank, and both of
// the loop's links at that switch would have to be its uplink. But it has only one.
part of network

// The rank of the switch that a hop leaves.
spec fn rank_at(network: Network, hop: Hop) -> Rank {
  if hop.link >= network.links.size { return Rank { root: 0, cost: 0 } }
  network.nodes[network.links[hop.link].ends[hop.side].node].switch.route.rank
}

spec fn ranks_along(network: Network, hops: [Hop]) -> [Rank] {
  hops.map(hop => rank_at(network, hop))
}

spec fn find_worst(ranks: [Rank]) -> Int {
  require ranks.size > 0
  claim 0 <= result < ranks.size
  claim every rank in ranks { not ranks[result].is_better_than(rank) }

  last = ranks.size - 1
  if last == 0 { return 0 }
  so_far = find_worst(ranks[..last])
  if ranks[so_far].is_better_than(ranks[last]) { last } else { so_far }
}

proof fn no_way_through_a_low_point(network: Network, before: Hop, hop: Hop, after: Hop) {
  require network.can_follow(before, hop), network.can_follow(hop, after)
  claim rank_at(network, hop).is_better_than(rank_at(network, before))
    or rank_at(network, hop).is_better_than(rank_at(network, after))

  links_in_use_fit(network, before.link)
  links_in_use_fit(network, hop.link)
}
