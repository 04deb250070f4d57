// How messages cross the links: each is lost, or else is delayed and perhaps repeated.
part of simulator

fn Simulation.deliver_all(edit self) {
  claim every watch: Watch {
    if is_fading(old self, watch, @now - 1) { is_fading(self, watch, @now - 1) }
  }

  claim has_nothing_due(self)

  for link in 0..@network.links.size {
    invariant every done in 0..link {
      is_waiting(@network.links[done].ends[0], @now)
        and is_waiting(@network.links[done].ends[1], @now)
    }

    @deliver_arrivals(link, 0)
    @deliver_arrivals(link, 1)
  }
}

fn Simulation.deliver_arrivals(edit self, link: Size, side: Side) {
  claim every watch: Watch {
    if is_fading(old self, watch, @now - 1) { is_fading(self, watch, @now - 1) }
  }

  claim is_waiting(@network.links[link].ends[side], @now)
  claim has_same_other_inboxes(old @network, @network, link, side)

  // This goes backward because each delivery moves the last packet into the gap.
  for position in reverse 0..@network.links[link].ends[side].inbox.size {
    invariant every at, packet in @network.links[link].ends[side].inbox {
      at < position or packet.due > @now
    }

    invariant every watch: Watch {
      if is_fading(old self, watch, @now - 1) { is_fading(self, watch, @now - 1) }
    }

    if @network.links[link].ends[side].inbox[position].due <= @now {
      @network.deliver(link, side, position)
    }
  }
}

fn Simulation.send_all(edit self) {
  claim every watch: Watch {
    if is_fading(old self, watch, @now) { is_fading(self, watch, @now) }
  }

  for link in 0..@network.links.size {
    if @network.is_due(link, 0) { @send(link, 0) }
    if @network.is_due(link, 1) { @send(link, 1) }
  }
}

fn Simulation.send(edit self, link: Size, side: Side) {
  claim every watch: Watch {
    if is_fading(old self, watch, @now) { is_fading(self, watch, @now) }
  }

  // On either side, the dice and this link's loss alone decide whether the message is lost.
  spec is_lost = next_roll(old @rng) < (old @losses)[link]
  claim @counts.lost == old @counts.lost + if is_lost { 1 } else { 0 }
  claim Network.send returned _
  claim before Network.send(_, sent_on, sent_from, copies) {
    sent_on == link and sent_from == side and copies.is_empty() == is_lost
  }

  // A link with no loss never loses one, and nothing gets across a link that loses them all.
  claim if @losses[link] == 0 { @counts.lost == old @counts.lost }
  claim if @losses[link] == 100 {
    every packet in @network.links[link].ends[1 - side].inbox {
      (old @network).links[link].ends[1 - side].inbox.has(packet)
    }
  }

  @counts.sent += 1
  if @happens(@losses[link]) {
    @counts.lost += 1
    @network.send(link, side, [])
  } else if @happens(@conditions.repeat) {
    @counts.repeated += 1
    arrivals = [@arrival(), @arrival()]
    @network.send(link, side, arrivals)
  } else {
    arrivals = [@arrival()]
    @network.send(link, side, arrivals)
  }
}

// The number from 0 to 99 that these dice would give next.
fn next_roll(rng: random.Rng) -> Int {
  var dice = copy rng
  dice.below(100)
}

fn Simulation.happens(edit self, chance: Percent) -> Bool { @rng.below(100) < chance }
fn Simulation.arrival(edit self) -> Int { @now + @rng.between(1, @conditions.delay) }
