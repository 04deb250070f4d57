import ./helpers { in_use, network_of, run, triangle }

test "the tree isn't complete until the last handshake is" {
  var network = network_of(2, [(0, 1)])
  run(edit network, 1)
  expect not is_complete(network)
  run(edit network, 1)
  expect rank_of(network, 1).root == 0 and not is_complete(network)
  run(edit network, 1)
  expect is_complete(network)
}

test "switches with no links are each a complete tree" { expect is_complete(network_of(3, [])) }

test "losing a spare link leaves the tree complete, but losing one in use doesn't" {
  var network = triangle()
  run(edit network, 5)
  network.set_cut(1, true)
  expect is_complete(network)
  network.set_cut(0, true)
  expect not is_complete(network)
}

test "the tree isn't complete while the survivors follow a dead root" {
  var network = triangle()
  run(edit network, 5)
  network.crash(0)
  expect not is_complete(network)
  run(edit network, 20)
  expect is_complete(network)
}

test "a tree that misses a cheaper path isn't complete" {
  var network = triangle()
  network.set_cut(0, true)
  run(edit network, 8)
  expect is_complete(network)
  network.set_cut(0, false)
  expect in_use(network).size == 2 and not is_complete(network)
}

test "a tree that breaks a tie the wrong way isn't complete" {
  // The first link is the one that should win: by its neighbor, or else by coming first.
  var network = each(
    network_of(4, [(1, 3), (0, 1), (0, 2), (2, 3)]),
    network_of(4, [(3, 1), (0, 1), (0, 2), (3, 2)]),
    network_of(2, [(0, 1), (1, 0)]),
  )
  network.set_cut(0, true)
  run(edit network, 8)
  expect is_complete(network)
  network.set_cut(0, false)
  expect not is_complete(network)
  run(edit network, 4)
  expect is_complete(network) and network.carries_traffic(0)
}

test "in a tie, a lower neighbor comes before an earlier link" {
  var network = network_of(4, [(0, 1), (0, 2), (2, 3), (1, 3)])
  run(edit network, 8)
  expect is_complete(network) and in_use(network) == [(0, 1), (0, 2), (1, 3)]
}
