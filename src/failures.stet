// The single failures that a network could have, and whom each would part from whom.
import ./groups
import ./layout { Action }
import ./network { Network }

// Nodes and links are referred to by their positions, as in a layout.
pub type Failure = crash(Size) | cut(Size)

pub fn Failure.action(self) -> Action {
  match self {
    :crash(node) => :crash(node)
    :cut(link) => :cut(link)
  }
}

// The crash of each switch that's up, and then the cut of each link that works.
pub fn all(network: Network) -> List<Failure> {
  var failures = List<Failure>()
  for at, node in network.nodes {
    if node.is_up { failures.push(:crash(at)) }
  }

  for link in 0..network.links.size {
    if network.is_working(link) { failures.push(:cut(link)) }
  }

  failures
}

// A node that lives through a failure, and the lowest such node in the group that it was in before.
pub data Survivor { node: Size, hub: Size }

// In rising order of their identifiers. Here and below, `network` is as it was before the failure.
pub fn survivors(network: Network, failure: Failure) -> List<Survivor> {
  is_working = List.filled_by(network.links.size, link => network.is_working(link))
  labels = groups.label(network, is_working)
  living = List
    .filled_by(network.nodes.size, node => Size(node))
    .filter(node => spares_node(network, failure, node))
    .sorted_by(node => network.nodes[node].switch.id)
  living.map(node => {
    hub = living.first_where(other => labels[other] == labels[node]) else panic("it's in its group")
    Survivor { node, hub }
  })
}

// The survivors that no working links can join to their hubs, in the same order.
pub fn cut_off(network: Network, failure: Failure) -> List<Size> {
  is_working = List.filled_by(network.links.size, link => spares_link(network, failure, link))
  parted(network, is_working, survivors(network, failure))
}

// Those of the survivors that the open links don't join to their hubs.
pub fn parted(network: Network, is_open: [Bool], among: [Survivor]) -> List<Size> {
  labels = groups.label(network, is_open)
  among.filter(one => labels[one.node] != labels[one.hub]).map(one => one.node)
}

fn spares_node(network: Network, failure: Failure, node: Size) -> Bool {
  network.nodes[node].is_up and failure != :crash(node)
}

fn spares_link(network: Network, failure: Failure, link: Size) -> Bool {
  network.is_working(link)
    and failure != :cut(link)
    and network.links[link].ends.all(end => failure != :crash(end.node))
}
