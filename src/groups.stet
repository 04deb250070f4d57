// Finds which nodes are joined to which, by whichever of a network's links the caller chooses.
import ./network { Hop, Network }

part proofs/flooding

// Gives each node a label, which it shares with just those that the chosen links join it to.
pub fn label(network: Network, is_chosen: [Bool]) -> List<Size?> {
  require is_chosen.size == network.links.size
  claim result.size == network.nodes.size
  claim every from in 0..result.size {
    every to in 0..result.size {
      (result[from] == result[to]) == are_joined(network, is_chosen, from, to)
    }
  }

  var labels: List<Size?> = List.filled(network.nodes.size, none)
  for start in 0..network.nodes.size {
    // Between floods, each group is either labeled in full or not at all.
    invariant is_sound(network, is_chosen, labels) and is_closed(network, is_chosen, labels)

    if labels[start] is none { flood(network, is_chosen, start, edit labels) }
  }

  prove every from in 0..labels.size {
    every to in 0..labels.size {
      (labels[from] == labels[to]) == are_joined(network, is_chosen, from, to)
    }
  } by {
    labels_tell_groups(network, is_chosen, labels, from, to)
  }

  labels
}

// Labels the group that `start` is in, with `start`.
fn flood(network: Network, is_chosen: [Bool], start: Size, edit labels: [Size?]) {
  proved require is_chosen.size == network.links.size and labels.size == network.nodes.size
  proved require start < labels.size and labels[start] is none
  proved require is_sound(network, is_chosen, labels) and is_closed(network, is_chosen, labels)
  claim is_sound(network, is_chosen, labels) and is_closed(network, is_chosen, labels)
  claim labels[start] is not none
  claim every at, was in old labels { was is none or labels[at] == was }

  proof joined_to_itself(network, is_chosen, start)
  labels[start] = start
  var frontier: List<Size> = [start]
  while frontier.pop() is some(node) {
    invariant every at, was in old labels {
      labels[at] == was or (was is none and labels[at] == start)
    }

    invariant every at in 0..labels.size {
      labels[at] is none or frontier.has(at) or has_spread(network, is_chosen, labels, at)
    }

    for number, hop in network.nodes[node].exits {
      invariant labels[start] == start and labels[node] == start
      invariant every at, was in old labels {
        labels[at] == was or (was is none and labels[at] == start)
      }

      invariant every at in frontier {
        at < labels.size and labels[at] == start and (old labels)[at] is none
      }

      invariant is_sound(network, is_chosen, labels)
      invariant every at in 0..labels.size {
        at == node
          or labels[at] is none
          or frontier.has(at)
          or has_spread(network, is_chosen, labels, at)
      }

      invariant every done in network.nodes[node].exits[..number] {
        not is_chosen[done.link] or labels[network.target(done)] is not none
      }

      next = network.target(hop)
      if is_chosen[hop.link] and labels[next] is none {
        proof joined_by_one_more(network, is_chosen, hop, start)
        labels[next] = start
        frontier.push(next)
      }
    }
  }
}

// The hops lead from one node to the other, over chosen links.
pub spec fn is_path(network: Network, is_chosen: [Bool], from: Int, hops: [Hop], to: Int) -> Bool {
  hop = hops.first() else return from == to
  hop.link < network.links.size
    and is_chosen.get(hop.link) == true
    and network.source(hop) == from
    and is_path(network, is_chosen, network.target(hop), hops[1..], to)
}

pub spec data Path { hops: List<Hop> }

pub spec fn are_joined(network: Network, is_chosen: [Bool], from: Int, to: Int) -> Bool {
  opaque
  any path: Path { is_path(network, is_chosen, from, path.hops, to) }
}
