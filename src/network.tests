import random
import ./helpers { in_use, network_of, run, triangle }
import ./model

test "a triangle blocks one link, and uses it while another is cut" {
  var network = triangle()
  run(edit network, 5)
  expect in_use(network) == [(0, 1), (2, 0)]
  network.set_cut(0, true)
  expect in_use(network) == [(2, 0)]
  run(edit network, 12)
  expect in_use(network) == [(1, 2), (2, 0)]
  network.set_cut(0, false)
  run(edit network, 5)
  expect in_use(network) == [(0, 1), (2, 0)]
}

test "a second cable, and one from a switch to itself, are blocked" {
  var network = network_of(2, [(0, 0), (1, 0), (0, 1), (1, 1)])
  run(edit network, 5)
  expect in_use(network) == [(1, 0)]
}

test "word of a crashed root goes round a ring of survivors, and ages out" {
  var network = network_of(4, [(0, 1), (1, 2), (2, 3), (3, 1)])
  run(edit network, 5)
  network.crash(0)
  run(edit network, 20)
  expect network.nodes[1..].all(node => node.switch.route.rank.root == 1)
  expect in_use(network) == [(1, 2), (3, 1)]

  network.restart(0)
  run(edit network, 6)
  expect network.nodes.all(node => node.switch.route.rank.root == 0)
}

// Makes one move at random. A packet may wait any length of time, and clocks run at any pace.
fn Network.meddle(edit self, edit rng: random.Rng) {
  node = rng.below(@nodes.size)
  link = rng.below(@links.size)
  side = rng.below(2)
  waiting = @links[link].ends[side].inbox.size
  match rng.below(200) {
    0 => @crash(node)
    1..=6 => @restart(node)
    7..=9 => @set_cut(link, rng.below(4) == 0)
    10..=29 => @tick(node)
    30..=109 => @send(link, side, List.filled(rng.below(3), 0))
    else => if waiting > 0 { @deliver(link, side, rng.below(waiting)) }
  }
}

test "there's no loop after any step, whatever order things happen in" (seed: u32) {
  var rng = random.new(seed), links_opened = 0
  var network = network_of(4, [(0, 1), (1, 2), (2, 3), (3, 1), (2, 3), (0, 2)])
  for _ in 0..5000 {
    count_before = in_use(network).size
    network.meddle(edit rng)
    expect not model.has_loop(4, in_use(network))
    if in_use(network).size > count_before { links_opened += 1 }
  }

  expect links_opened > 0  // A network that never forwards would have no loop either.
}
