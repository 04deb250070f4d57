// Works out the needed tree: the one that a network's switches should end on, in every group. That
// depends only on which switches are up and which links work, and not on what the switches believe.
import ./network { Hop, Network, has_same_wiring }
import ./rest
import ./switch { Rank }
import ./tree

part proofs/searching

// The links that the needed tree has, in the layout's order.
pub fn links(network: Network) -> List<Size> {
  claim result.strictly_sorted((a, b) => a < b)

  // If the network comes to rest with no further event, just these links carry traffic.
  claim every later: Network {
    if has_same_wiring(network, later) and rest.is_at_rest(later) {
      every link: Size {
        result.has(link) == (link < later.links.size and later.carries_traffic(link))
      }
    }
  }

  ranks = best_ranks(network)
  uplinks = List.filled_by(network.nodes.size, node => best_uplink(network, ranks, node))
  List
    .filled_by(network.links.size, link => Size(link))
    .filter(link => network.links[link].ends.any(end => uplinks[end.node]?.link == link))
}

// A node whose neighbors haven't yet been offered a way through it at this rank.
data Reached { node: Size, rank: Rank }

fn comes_first(one: Reached, other: Reached) -> Bool { one.rank.is_better_than(other.rank) }

// The lowest root that each node can reach, and the cost of its cheapest path there. This is
// Dijkstra's search from every node at once, so each group is swept by its lowest before any other.
fn best_ranks(network: Network) -> List<Rank> {
  claim result.size == network.nodes.size
  claim every later: Network {
    if is_completion(network, later) { are_ranks_of(later, result) }
  }

  var ranks = network.nodes.map(node => Rank { root: node.switch.id, cost: 0 })
  var frontier =
    Heap.of(List.filled_by(ranks.size, node => Reached { node, rank: ranks[node] }), comes_first)
  while frontier.pop(comes_first) is some(reached) {
    invariant beats_standing_alone(network, ranks)
    invariant every later: Network {
      if is_completion(network, later) { is_attainable(later, ranks) }
    }

    invariant every at, rank in ranks {
      frontier.items().has(Reached { node: at, rank }) or has_offered(network, ranks, at)
    }

    if reached.rank != ranks[reached.node] { continue }
    for number, hop in network.nodes[reached.node].exits {
      invariant beats_standing_alone(network, ranks) and ranks[reached.node] == reached.rank
      invariant every later: Network {
        if is_completion(network, later) { is_attainable(later, ranks) }
      }

      invariant every at, rank in ranks {
        at == reached.node
          or frontier.items().has(Reached { node: at, rank })
          or has_offered(network, ranks, at)
      }

      invariant every done in network.nodes[reached.node].exits[..number] {
        offers_nothing(network, ranks, done)
      }

      node = network.target(hop)
      rank = Rank { ..reached.rank, cost: reached.rank.cost + network.links[hop.link].cost }
      if network.is_working(hop.link) and rank.is_better_than(ranks[node]) {
        ranks[node] = rank
        frontier.push(Reached { node, rank }, comes_first)
      }
    }
  }

  prove every later: Network {
    if is_completion(network, later) { are_ranks_of(later, ranks) }
  } by {
    prove every node, rank in ranks { rank == tree.rank_of(later, node) } by {
      is_no_worse(network, later, ranks, node)
    }
  }

  ranks
}

// Of the hops that begin a cheapest path to the root, the one to the lowest neighbor, and then by
// the first link. A root has none, and nor does a switch that's down.
fn best_uplink(network: Network, ranks: [Rank], node: Size) -> Hop? {
  claim every later: Network {
    if is_completion(network, later) and are_ranks_of(later, ranks) {
      result?.link == tree.uplink_of(later, node)?.link
    }
  }

  network.nodes[node].exits
    .filter(hop => {
      saved = ranks[node].cost - ranks[network.target(hop)].cost
      network.is_working(hop.link) and saved == network.links[hop.link].cost
    })
    .min_by(hop => (network.nodes[network.target(hop)].switch.id, hop.link))
}
