// The single failures that a network could have, and whom each would part from whom.
import ./groups { are_joined }
import ./layout { Action }
import ./network { Network }

// Nodes and links are referred to by their positions, as in a layout.
pub type Failure = crash(Size) | cut(Size)

pub fn Failure.action(self) -> Action {
  match self {
    :crash(node) => :crash(node)
    :cut(link) => :cut(link)
  }
}

// The crash of each switch that's up, and then the cut of each link that works.
pub fn all(network: Network) -> List<Failure> {
  claim every failure: Failure {
    result.count_of(failure) == if can_happen(network, failure) { 1 } else { 0 }
  }

  var failures = List<Failure>()
  for at, node in network.nodes {
    invariant every failure: Failure {
      failures.count_of(failure)
        == if failure is :crash(done) and done < at and can_happen(network, failure) {
          1
        } else {
          0
        }
    }

    if node.is_up { failures.push(:crash(at)) }
  }

  for link in 0..network.links.size {
    invariant every failure: Failure {
      is_to_come = failure is :cut(later) and later >= link
      failures.count_of(failure)
        == if can_happen(network, failure) and not is_to_come { 1 } else { 0 }
    }

    if network.is_working(link) { failures.push(:cut(link)) }
  }

  failures
}

// A node that lives through a failure, and the lowest such node in the group that it was in before.
pub data Survivor { node: Size, hub: Size }

// In rising order of their identifiers. Here and below, `network` is as it was before the failure.
pub fn survivors(network: Network, failure: Failure) -> List<Survivor> {
  claim every one in result {
    lives(network, failure, one.node) and is_hub(network, failure, one.node, one.hub)
  }

  claim every node in 0..network.nodes.size {
    if lives(network, failure, node) {
      any one in result { one.node == node }
    }
  }

  is_working = List.filled_by(network.links.size, link => network.is_working(link))
  prove identical(is_working[..], links_before(network))
  labels = groups.label(network, is_working)
  living = List
    .filled_by(network.nodes.size, node => Size(node))
    .filter(node => spares_node(network, failure, node))
    .sorted_by(node => network.nodes[node].switch.id)
  living.map(node => {
    hub = living.first_where(other => labels[other] == labels[node]) else panic("it's in its group")
    Survivor { node, hub }
  })
}

// The survivors that no working links can join to their hubs, in the same order.
pub fn cut_off(network: Network, failure: Failure) -> List<Size> {
  claim are_just_those_cut_off(network, failure, result)

  is_working = List.filled_by(network.links.size, link => spares_link(network, failure, link))
  prove identical(is_working[..], links_after(network, failure))
  parted(network, is_working, survivors(network, failure))
}

// Those of the survivors that the chosen links don't join to their hubs.
pub fn parted(network: Network, is_chosen: [Bool], among: [Survivor]) -> List<Size> {
  claim every node: Size {
    result.has(node) == any one in among {
      one.node == node and not are_joined(network, is_chosen, node, one.hub)
    }
  }

  labels = groups.label(network, is_chosen)
  among.filter(one => labels[one.node] != labels[one.hub]).map(one => one.node)
}

fn spares_node(network: Network, failure: Failure, node: Size) -> Bool {
  network.nodes[node].is_up and failure != :crash(node)
}

fn spares_link(network: Network, failure: Failure, link: Size) -> Bool {
  network.is_working(link)
    and failure != :cut(link)
    and network.links[link].ends.all(end => failure != :crash(end.node))
}

// It's the crash of a switch that's up, or the cut of a link that's forwarding or blocked.
pub spec fn can_happen(network: Network, failure: Failure) -> Bool {
  match failure {
    :crash(node) => node < network.nodes.size and network.nodes[node].is_up
    :cut(link) => link < network.links.size and network.is_working(link)
  }
}

pub spec fn lives(network: Network, failure: Failure, node: Int) -> Bool {
  0 <= node < network.nodes.size
    and network.nodes[node].is_up
    and not (failure is :crash(dead) and dead == node)
}

// Which links work before the failure, and which after.
pub spec fn links_before(network: Network) -> [Bool] {
  range_list(0, network.links.size).map(link => network.is_working(link))
}

pub spec fn links_after(network: Network, failure: Failure) -> [Bool] {
  range_list(0, network.links.size).map(at => {
    link = network.links[at]
    not link.is_cut
      and not (failure is :cut(broken) and broken == at)
      and lives(network, failure, link.ends[0].node)
      and lives(network, failure, link.ends[1].node)
  })
}

// The hub is the lowest switch still living in the group that the node was in before the failure.
pub spec fn is_hub(network: Network, failure: Failure, node: Int, hub: Int) -> Bool {
  lives(network, failure, hub)
    and are_joined(network, links_before(network), node, hub)
    and every other in 0..network.nodes.size {
      if lives(network, failure, other)
          and are_joined(network, links_before(network), node, other) {
        network.nodes[hub].switch.id <= network.nodes[other].switch.id
      }
    }
}

// The list has each living switch that no path of working links joins to its hub, and no other.
pub spec fn are_just_those_cut_off(network: Network, failure: Failure, nodes: [Size]) -> Bool {
  (every node in nodes { lives(network, failure, node) }) and every node in 0..network.nodes.size {
    if lives(network, failure, node) {
      any hub in 0..network.nodes.size {
        is_hub(network, failure, node, hub)
          and nodes.has(node) != are_joined(network, links_after(network, failure), node, hub)
      }
    }
  }
}
