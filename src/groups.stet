// Finds which nodes are joined to which, by some of a network's links.
import ./network { Network }

// Gives each node a label, which it shares with just those that the open links join it to.
pub fn label(network: Network, is_open: [Bool]) -> List<Size?> {
  require is_open.size == network.links.size

  var labels: List<Size?> = List.filled(network.nodes.size, none)
  for start in 0..network.nodes.size {
    if labels[start] is none { flood(network, is_open, start, edit labels) }
  }

  labels
}

// Labels the group that `start` is in, with `start`.
fn flood(network: Network, is_open: [Bool], start: Size, edit labels: [Size?]) {
  labels[start] = start
  var frontier: List<Size> = [start]
  while frontier.pop() is some(node) {
    for hop in network.nodes[node].exits {
      next = network.target(hop)
      if is_open[hop.link] and labels[next] is none {
        labels[next] = start
        frontier.push(next)
      }
    }
  }
}
