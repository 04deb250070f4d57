// Works out the needed tree: the one that a network's switches should end on, in every group. That
// depends only on which switches are up and which links work, and not on what the switches believe.
import ./network { Hop, Network }
import ./switch { Rank }

// The links that the needed tree has, in the layout's order.
pub fn links(network: Network) -> List<Size> {
  ranks = best_ranks(network)
  uplinks = List.filled_by(network.nodes.size, node => best_uplink(network, ranks, node))
  List
    .filled_by(network.links.size, link => Size(link))
    .filter(link => network.links[link].ends.any(end => uplinks[end.node]?.link == link))
}

// A node whose neighbors haven't yet been offered a way through it at this rank.
data Reached { node: Size, rank: Rank }

fn comes_first(one: Reached, other: Reached) -> Bool { one.rank.is_better_than(other.rank) }

// The lowest root that each node can reach, and the cost of its cheapest path there. This is
// Dijkstra's search from every node at once, so each group is swept by its lowest before any other.
fn best_ranks(network: Network) -> List<Rank> {
  var ranks = network.nodes.map(node => Rank { root: node.switch.id, cost: 0 })
  var frontier =
    Heap.of(List.filled_by(ranks.size, node => Reached { node, rank: ranks[node] }), comes_first)
  while frontier.pop(comes_first) is some(reached) {
    if reached.rank != ranks[reached.node] { continue }
    for hop in network.nodes[reached.node].exits {
      node = network.target(hop)
      rank = Rank { ..reached.rank, cost: reached.rank.cost + network.links[hop.link].cost }
      if network.is_working(hop.link) and rank.is_better_than(ranks[node]) {
        ranks[node] = rank
        frontier.push(Reached { node, rank }, comes_first)
      }
    }
  }

  ranks
}

// Of the hops that begin a cheapest path to the root, the one to the lowest neighbor, and then by
// the first link. A root has none, and nor does a switch that's down.
fn best_uplink(network: Network, ranks: [Rank], node: Size) -> Hop? {
  network.nodes[node].exits
    .filter(hop => {
      saved = ranks[node].cost - ranks[network.target(hop)].cost
      network.is_working(hop.link) and saved == network.links[hop.link].cost
    })
    .min_by(hop => (network.nodes[network.target(hop)].switch.id, hop.link))
}
