import random
import ./helpers { network_of, run }

// The age of the youngest word of root 0 that a survivor follows or holds, or that's in flight.
fn youngest_word(network: Network) -> Size? {
  var ages = List<Size>(), messages = List<Message>()
  for node in network.nodes[1..] {
    if node.switch.route.rank.root == 0 { ages.push(node.switch.route.age) }
    messages.append(node.switch.ports.filter_map(port => port.heard))
  }

  for link in network.links {
    for end in link.ends {
      if end.node != 0 { messages.append(end.inbox.map(packet => packet.message)) }
    }
  }

  for message in messages {
    if message.proposal.rank.root == 0 { ages.push(message.age) }
  }

  ages.min()
}

test "word of a dead root gets older until it's gone, in any order of moves" (seed: u32) {
  var rng = random.new(seed), network = network_of(4, [(0, 1), (1, 2), (2, 3), (3, 1)])
  run(edit network, 5)
  network.crash(0)
  var youngest = youngest_word(network)
  expect youngest == 0
  for _ in 0..3000 {
    (link, side) = (rng.below(4), rng.below(2))
    waiting = network.links[link].ends[side].inbox.size

    // Deliveries outpace sends, or an old packet could wait in flight until the test ends.
    match rng.below(5) {
      0 => network.tick(rng.below(4))
      1 => network.send(link, side, List.filled(rng.below(3), 0))
      else => if waiting > 0 { network.deliver(link, side, rng.below(waiting)) }
    }

    now = youngest_word(network)
    if now is some(age) { expect youngest is some(before) and before <= age }
    youngest = now
  }

  expect youngest is none
}
