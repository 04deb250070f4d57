import random
import ./helpers { in_use, is_saved_by_names, network_of, run, triangle }
import ./model

test "a triangle blocks one link, and uses it while another is cut" {
  var network = triangle()
  run(edit network, 5)
  expect in_use(network) == [(0, 1), (2, 0)]
  network.set_cut(0, true)
  expect in_use(network) == [(2, 0)]
  run(edit network, 12)
  expect in_use(network) == [(1, 2), (2, 0)]
  network.set_cut(0, false)
  run(edit network, 5)
  expect in_use(network) == [(0, 1), (2, 0)]
}

test "a second cable, and one from a switch to itself, are blocked" {
  var network = network_of(2, [(0, 0), (1, 0), (0, 1), (1, 1)])
  run(edit network, 5)
  expect in_use(network) == [(1, 0)]
}

test "word of a crashed root goes round a ring of survivors, and ages out" {
  var network = network_of(4, [(0, 1), (1, 2), (2, 3), (3, 1)])
  run(edit network, 5)
  network.crash(0)
  run(edit network, 20)
  expect network.nodes[1..].all(node => node.switch.route.rank.root == 1)
  expect in_use(network) == [(1, 2), (3, 1)]

  network.restart(0)
  run(edit network, 6)
  expect network.nodes.all(node => node.switch.route.rank.root == 0)
}

// Makes one move at random. A packet may wait any length of time, and clocks run at any pace.
fn Network.meddle(edit self, edit rng: random.Rng) {
  node = rng.below(@nodes.size)
  link = rng.below(@links.size)
  side = rng.below(2)
  waiting = @links[link].ends[side].inbox.size
  match rng.below(200) {
    0 => @crash(node)
    1..=6 => @restart(node)
    7..=9 => @set_cut(link, rng.below(4) == 0)
    10..=29 => @tick(node)
    30..=109 => @send(link, side, List.filled(rng.below(3), 0))
    else => if waiting > 0 { @deliver(link, side, rng.below(waiting)) }
  }
}

test "there's no loop after any step, whatever order things happen in" (seed: u32) {
  var rng = random.new(seed), times_brought_into_use = 0
  var network = network_of(4, [(0, 1), (1, 2), (2, 3), (3, 1), (2, 3), (0, 2)])
  for _ in 0..5000 {
    count_before = in_use(network).size
    network.meddle(edit rng)
    expect not model.has_loop(4, in_use(network))
    if in_use(network).size > count_before { times_brought_into_use += 1 }
  }

  expect times_brought_into_use > 0  // A network that never forwards would have no loop either.
}

// The ring 1-2-3 hangs from root 0 by way of switch 4. Its last link is costly, so word of the root
// goes the long way round to 3, which offers it back to 1.
fn ring_on_a_tail() -> Network {
  settings = Settings { hello: 1, timeout: 30, max_age: 8 }
  var network = network_of(5, [(0, 4), (4, 1), (1, 2), (2, 3)], settings)
  network.add_link(3, 1, 5)
  network
}

// Makes one move at random. What's sent on the stalled hop waits, and the rest mostly arrives at
// once.
fn Network.creep(edit self, stalled: Hop, edit rng: random.Rng) {
  if rng.below(3) == 0 {
    @tick(rng.below(@nodes.size))
    return
  }

  hop = Hop { link: rng.below(@links.size), side: rng.below(2) }
  @send(hop.link, hop.side, List.filled(rng.between(1, 2), 0))
  while not @links[hop.link].ends[1 - hop.side].inbox.is_empty() {
    if rng.below(20) < (if hop == stalled { 20 } else { 1 }) { return }
    @deliver(hop.link, 1 - hop.side, 0)
  }
}

// Moves that are all equally likely almost never leave an agreement in place for long enough to
// close a ring. So here one hop of the ring stalls, while the root comes and goes.
test "there's no loop when stale word meets an old agreement" (seed: u32) {
  var rng = random.new(seed), network = ring_on_a_tail(), close_calls = 0
  for _ in 0..2000 {
    run(edit network, 15)
    stalled = Hop { link: rng.between(2, 4), side: rng.below(2) }
    network.restart(0)
    for has_root in [true, false] {
      if not has_root {
        network.crash(0)
        network.crash(4)  // It forgets the root, and says so at once.
        network.restart(4)
      }

      for _ in 0..rng.between(50, 250) {
        network.creep(stalled, edit rng)
        expect not model.has_loop(5, in_use(network))
        if is_saved_by_names(network) { close_calls += 1 }
      }
    }

    if close_calls > 0 { break }
  }

  expect close_calls > 0
}
