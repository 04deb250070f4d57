// What becomes of word of a root that has vanished, across the whole network. This is all proof.
import ./moves { Move }
import ./network { Network }
import ./switch { Message }

// A root, and the positions of some nodes that have lost it. For a dead root, that's all of them.
pub spec data Lost { root: Int, nodes: SpecSet<Int> }

// None of those nodes is the root and up, and no other that's up has a whole link to any of them.
pub spec fn is_out_of_reach(network: Network, lost: Lost) -> Bool {
  (every at, node in network.nodes {
    not (lost.nodes.has(at) and node.is_up and node.switch.id == lost.root)
  })
    and every link in network.links {
      (a, b) = (link.ends[0].node, link.ends[1].node)
      link.is_cut
        or lost.nodes.has(a) == lost.nodes.has(b)
        or not network.nodes[if lost.nodes.has(a) { b } else { a }].is_up
    }
}

pub spec fn tells_of(message: Message, lost: Lost) -> Bool {
  message.proposal.rank.root == lost.root
}

// All word of the root among those nodes is at least this old, whether it's a switch's route, is
// held at a port or is in flight.
pub spec fn is_aged(network: Network, lost: Lost, age: Int) -> Bool {
  (every at, node in network.nodes {
    if lost.nodes.has(at) {
      (if node.is_up and node.switch.route.rank.root == lost.root { node.switch.route.age >= age })
        and every port in node.switch.ports {
          if port.heard is some(message) and tells_of(message, lost) { message.age >= age }
        }
    }
  })
    and every link in network.links {
      every end in link.ends {
        every packet in end.inbox {
          if lost.nodes.has(end.node) and tells_of(packet.message, lost) {
            packet.message.age >= age
          }
        }
      }
    }
}

// None of those nodes that's up follows the root or holds word of it, and none is on its way to
// them.
pub spec fn is_gone(network: Network, lost: Lost) -> Bool {
  (every at, node in network.nodes {
    if lost.nodes.has(at) and node.is_up {
      node.switch.route.rank.root != lost.root and every port in node.switch.ports {
        not (port.heard is some(message) and tells_of(message, lost))
      }
    }
  })
    and every link in network.links {
      every end in link.ends {
        every packet in end.inbox {
          not (lost.nodes.has(end.node) and tells_of(packet.message, lost))
        }
      }
    }
}

// Whatever happens, short of the root's return, word of it can only get older or go. A switch that
// follows it after a tick has it older than the youngest word that there was.
pub proof fn only_gets_older(network: Network, move: Move, lost: Lost, age: Int) {
  require is_out_of_reach(network, lost), is_aged(network, lost, age)
  claim if moves.after(network, move) returns next {
    if is_out_of_reach(next, lost) { is_aged(next, lost, age) }
  }

  claim if moves.after(network, move) returns next {
    if move is :tick(at) and lost.nodes.has(at) and next.nodes[at].is_up {
      route = next.nodes[at].switch.route
      route.rank.root != lost.root or age < route.age <= next.nodes[at].switch.settings.max_age
    }
  }
}

// Every node has lost a root that's down, however they're cabled.
pub proof fn a_dead_root_is_out_of_reach(network: Network, lost: Lost) {
  require every at, node in network.nodes {
    lost.nodes.has(at) and not (node.is_up and node.switch.id == lost.root)
  }

  claim is_out_of_reach(network, lost)
}
