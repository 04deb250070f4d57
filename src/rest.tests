import ./helpers { network_of, run, triangle }

fn forwarding_ends(network: Network, link: Size) -> Size {
  network.links[link].ends.count(end => network.nodes[end.node].switch.is_forwarding(end.port))
}

test "a triangle comes to rest, with its spare link blocked at both ends" {
  var network = triangle()
  expect not is_at_rest(network)
  run(edit network, 5)
  expect is_at_rest(network)
  expect [0, 1, 2].map(link => forwarding_ends(network, link)) == [2, 0, 2]
}

test "a complete tree isn't at rest while a port still forwards to a dead leaf" {
  var network = network_of(2, [(0, 1)])
  run(edit network, 5)
  network.crash(1)
  expect tree.is_complete(network) and forwarding_ends(network, 0) == 1
  expect not is_at_rest(network)
  run(edit network, 7)
  expect is_at_rest(network) and forwarding_ends(network, 0) == 0
}

test "a complete tree isn't at rest while an old message is in flight" {
  var network = network_of(2, [(0, 1)])
  network.send(0, 1, [0])
  for round in 0..5 {
    for side in 0..2 {
      network.tick(side)
      network.send(0, side, [round])
      network.deliver(0, 1 - side, network.links[0].ends[1 - side].inbox.size - 1)
    }
  }

  expect tree.is_complete(network) and not is_at_rest(network)
  network.deliver(0, 0, 0)
  expect is_at_rest(network)
}

test "it stays at rest until a link in use has been silent for the whole timeout" {
  var network = triangle()
  run(edit network, 5)
  for _ in 0..6 {
    network = moves.after(network, :tick(1))
    expect is_at_rest(network)
  }

  expect not is_at_rest(moves.after(network, :tick(1)))
}
