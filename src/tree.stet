// Judges, with a view of the whole network that no switch has, whether the tree is complete.
//
// The test looks only at each switch and its neighbors. The lemmas at the end show that this is
// enough: if it passes, every group has its lowest living switch as root, by the cheapest paths.
import ./network { Hop, Network }
import ./switch { Id, Rank }

pub fn is_complete(network: Network) -> Bool {
  (every at, node in network.nodes { not node.is_up or has_way_up(network, at) })
    and every link in 0..network.links.size {
      not network.is_working(link)
        or not (offers_better(network, link)
          or wins_tie(network, Hop { link, side: 0 })
          or wins_tie(network, Hop { link, side: 1 }))
    }
}

// What tells one complete tree from another: the rank and the uplink of each switch that's up.
pub data Shape { places: List<(Rank, Size?)?> }

pub fn shape_if_complete(network: Network) -> Shape? {
  if not is_complete(network) { return none }
  Shape {
    places: network.nodes.map(node => {
      route = node.switch.route
      if node.is_up { some((route.rank, route.uplink)) } else { none }
    }),
  }
}

// How many living switches take themselves for a root. Once it's complete, each tree has one.
pub fn root_count(network: Network) -> Size {
  network.nodes.count(node => node.is_up and node.switch.route.uplink is none)
}

pub fn rank_of(network: Network, node: Size) -> Rank {
  require node < network.nodes.size
  claim never panics

  network.nodes[node].switch.route.rank
}

// The hop that this node's traffic takes toward the root, if it isn't the root itself.
pub fn uplink_of(network: Network, node: Size) -> Hop? {
  require node < network.nodes.size
  claim never panics

  network.nodes[node].exits[try network.nodes[node].switch.route.uplink]
}

// The node is a root, or its uplink carries traffic to a node that's nearer by that link's cost.
fn has_way_up(network: Network, node: Size) -> Bool {
  id = network.nodes[node].switch.id
  rank = rank_of(network, node)
  hop = uplink_of(network, node) else return rank == Rank { root: id, cost: 0 }
  rank.root < id
    and network.carries_traffic(hop.link)
    and rank.cost - rank_of(network, network.target(hop)).cost == network.links[hop.link].cost
}

// One end of the link would get a lower root or a cheaper path by going through the other.
fn offers_better(network: Network, link: Size) -> Bool {
  first = rank_of(network, network.links[link].ends[0].node)
  second = rank_of(network, network.links[link].ends[1].node)
  first.root != second.root or (first.cost - second.cost).abs() > network.links[link].cost
}

// The hop is as cheap a way to the root as the uplink of the node that it leaves, and leads to a
// lower neighbor, or to the same one by an earlier link.
fn wins_tie(network: Network, hop: Hop) -> Bool {
  node = network.source(hop)
  saved = rank_of(network, node).cost - rank_of(network, network.target(hop)).cost
  saved == network.links[hop.link].cost
    and uplink_of(network, node) is some(uplink)
    and (neighbor_id(network, hop), hop.link) < (neighbor_id(network, uplink), uplink.link)
}

fn neighbor_id(network: Network, hop: Hop) -> Id { network.nodes[network.target(hop)].switch.id }

// The hops lead from one living node to another, over links that work.
pub spec fn is_path(network: Network, from: Size, hops: [Hop], to: Size) -> Bool {
  if from >= network.nodes.size or not network.nodes[from].is_up { return false }
  hop = hops.first() else return from == to
  hop.link < network.links.size
    and network.is_working(hop.link)
    and network.source(hop) == from
    and is_path(network, network.target(hop), hops[1..], to)
}

pub spec fn path_cost(network: Network, hops: [Hop]) -> Int {
  hop = hops.first() else return 0
  if hop.link >= network.links.size { return 0 }
  network.links[hop.link].cost + path_cost(network, hops[1..])
}

// Every switch that a node can reach has the same root as it, and none is lower than that root. No
// path to the root costs less than the node's own.
pub proof fn nothing_is_better(network: Network, from: Size, hops: [Hop], to: Size) {
  require is_complete(network), to < network.nodes.size, is_path(network, from, hops, to)
  claim rank_of(network, from).root == rank_of(network, to).root
  claim rank_of(network, from).root <= network.nodes[to].switch.id
  claim if rank_of(network, from).root == network.nodes[to].switch.id {
    rank_of(network, from).cost <= path_cost(network, hops)
  }

  if hops.first() is some(hop) {
    nothing_is_better(network, network.target(hop), hops[1..], to)
  }
}

// Of all the cheapest paths to the root, a node's uplink begins the one through the neighbor with
// the lowest identifier, and then by the link that comes first.
pub proof fn ties_go_to_the_lowest(network: Network, from: Size, hops: [Hop], root: Size) {
  require is_complete(network), root < network.nodes.size, is_path(network, from, hops, root)
  require hops.size > 0, network.nodes[root].switch.id == rank_of(network, from).root
  require path_cost(network, hops) == rank_of(network, from).cost
  claim uplink_of(network, from) is some(uplink)
    and (network.nodes[network.target(uplink)].switch.id, uplink.link)
      <= (network.nodes[network.target(hops[0])].switch.id, hops[0].link)

  nothing_is_better(network, network.target(hops[0]), hops[1..], root)
}

// Each living node's root is alive, and links that carry traffic lead there at the cost it states.
pub proof fn root_is_reached(network: Network, from: Size) {
  require is_complete(network), from < network.nodes.size, network.nodes[from].is_up

  hops = climb(network, from).0
  root = climb(network, from).1
  claim is_path(network, from, hops, root)
  claim root < network.nodes.size and network.nodes[root].switch.id == rank_of(network, from).root
  claim every hop in hops {
    hop.link < network.links.size and network.carries_traffic(hop.link)
  }

  claim path_cost(network, hops) == rank_of(network, from).cost

  decreases rank_of(network, from).cost

  if uplink_of(network, from) is some(hop) { root_is_reached(network, network.target(hop)) }
}

// Follows uplinks for as long as the cost falls, and returns those hops and the node that they
// reach.
pub spec fn climb(network: Network, from: Size) -> ([Hop], Size) {
  require from < network.nodes.size
  decreases rank_of(network, from).cost

  hop = uplink_of(network, from) else return ([], from)
  next = network.target(hop)
  if rank_of(network, next).cost >= rank_of(network, from).cost { return ([], from) }
  (rest, top) = climb(network, next)
  ([hop] + rest, top)
}
