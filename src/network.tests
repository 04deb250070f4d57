import random
import ./model

const settings = Settings { hello: 1, timeout: 6, max_age: 3 }

// Node n has the identifier n, and every link costs 1.
fn network_of(node_count: Size, links: [(Size, Size)]) -> Network {
  var network = Network()
  for id in 0..node_count { network.add_switch(id, settings) }
  for (first, second) in links { network.add_link(first, second, 1) }
  network
}

fn triangle() -> Network { network_of(3, [(0, 1), (1, 2), (2, 0)]) }

// Runs some ticks in which every message arrives at once.
fn Network.run(edit self, ticks: Size) {
  for _ in 0..ticks {
    for node in 0..@nodes.size { @tick(node) }
    for link in 0..@links.size {
      for side in 0..2 {
        @send(link, side, [0])
        while not @links[link].ends[1 - side].inbox.is_empty() { @deliver(link, 1 - side, 0) }
      }
    }
  }
}

fn Network.in_use(self) -> List<(Size, Size)> {
  var pairs = List<(Size, Size)>()
  for at, link in @links {
    if @carries_traffic(at) { pairs.push((link.ends[0].node, link.ends[1].node)) }
  }

  pairs
}

test "a triangle blocks one link, and uses it while another is cut" {
  var network = triangle()
  network.run(5)
  expect network.in_use() == [(0, 1), (2, 0)]
  network.set_cut(0, true)
  expect network.in_use() == [(2, 0)]
  network.run(12)
  expect network.in_use() == [(1, 2), (2, 0)]
  network.set_cut(0, false)
  network.run(5)
  expect network.in_use() == [(0, 1), (2, 0)]
}

test "a second cable, and one from a switch to itself, are blocked" {
  var network = network_of(2, [(0, 0), (1, 0), (0, 1), (1, 1)])
  network.run(5)
  expect network.in_use() == [(1, 0)]
}

test "word of a crashed root goes round a ring of survivors, and ages out" {
  var network = network_of(4, [(0, 1), (1, 2), (2, 3), (3, 1)])
  network.run(5)
  network.crash(0)
  network.run(20)
  expect network.nodes[1..].all(node => node.switch.route.rank.root == 1)
  expect network.in_use() == [(1, 2), (3, 1)]

  network.restart(0)
  network.run(6)
  expect network.nodes.all(node => node.switch.route.rank.root == 0)
}

// Makes one move at random. A packet may wait any length of time, and clocks run at any pace.
fn Network.meddle(edit self, edit rng: random.Rng) {
  node = rng.below(@nodes.size)
  link = rng.below(@links.size)
  side = rng.below(2)
  waiting = @links[link].ends[side].inbox.size
  match rng.below(200) {
    0 => @crash(node)
    1..=6 => @restart(node)
    7..=9 => @set_cut(link, rng.below(4) == 0)
    10..=29 => @tick(node)
    30..=109 => @send(link, side, List.filled(rng.below(3), 0))
    else => if waiting > 0 { @deliver(link, side, rng.below(waiting)) }
  }
}

test "there's no loop after any step, whatever order things happen in" (seed: u32) {
  var rng = random.new(seed), links_opened = 0
  var network = network_of(4, [(0, 1), (1, 2), (2, 3), (3, 1), (2, 3), (0, 2)])
  for _ in 0..5000 {
    count_before = network.in_use().size
    network.meddle(edit rng)
    expect not model.has_loop(4, network.in_use())
    if network.in_use().size > count_before { links_opened += 1 }
  }

  expect links_opened > 0  // A network that never forwards would have no loop either.
}
