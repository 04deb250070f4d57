// Runs a layout tick by tick, over links that lose, delay and repeat messages. The same seed always
// gives the same run.
import random
import ./aging { Lost, is_out_of_reach, is_gone, tells_of }
import ./conditions { Conditions, Percent }
import ./ending {
  Verdict, has_waited_enough, is_hopeless, least_patience, patience, settling_time, will_last,
}
import ./layout { Action, Event, Layout, last_tick }
import ./needed
import ./network { End, Network, Node, Side, has_same_wiring }
import ./rest
import ./switch { Id, Settings, is_founded }
import ./timeline { Change, Tracer }
import ./tree

part delivery, proofs/expiry

pub data Counts { sent: Size = 0, lost: Size = 0, repeated: Size = 0 }

pub data Outcome {
  network: Network,
  losses: List<Percent>,  // One for each link.
  ticks: Size,
  verdict: Verdict,
  counts: Counts,
}

// The first link of the needed tree that loses every message.
pub fn Outcome.dead_link(self) -> Size? {
  needed.links(@network).first_where(link => @losses[link] == 100)
}

// All that a run's future depends on, dice included, so a copy goes on just as the original would.
pub type Simulation {
  conditions: Conditions,
  losses: List<Percent>,  // One for each link.
  pub readonly network: Network,
  rng: random.Rng,
  pub readonly now: Size = 0,
  counts: Counts = Counts {},
  shape: tree.Shape? = none,  // The tree, if it's complete.
  since: Size = 0,            // The tick at which `shape` last changed.
  tracer: Tracer? = none,     // Only a traced run has one.
}
  claim every node in @network.nodes {
    node.switch.settings.timeout == @conditions.timeout
      and node.switch.settings.max_age < @network.nodes.size
  }
  claim every link in @network.links {
    every end in link.ends {
      every packet in end.inbox { packet.due <= @now + @conditions.delay }
    }
  }

// Runs through the layout's events, and on until the network settles or has had ample time to.
// `notice` is told of each change, and its tick.
pub fn run<E>(
  layout: Layout,
  conditions: Conditions,
  notice: fn(Size, Change) fails E = ignore_change,
  is_traced: Bool = false,
) -> Outcome {
  claim if succeeds and result.verdict is not :gave_up { rest.is_at_rest(result.network) }
  claim if succeeds and result.verdict is :settled(_) {
    will_last(result.network, link_losses(layout, conditions), conditions)
  }

  claim if succeeds and result.verdict is :gave_up {
    has_waited_enough(
      result.network,
      link_losses(layout, conditions),
      conditions,
      layout.events,
      result.ticks,
    )
  }

  claim if succeeds { result.network.nodes.size == layout.ids.size }

  var simulation = Simulation(layout, conditions)
  if is_traced { simulation.tracer = Tracer(simulation.network) }
  verdict = simulation.play(layout.events, notice)
  simulation.outcome(verdict)
}

// Goes on through these events, and until the network settles or has had ample time to. `notice` is
// told of each change, and `look` is shown the network at the end of each tick.
pub fn Simulation.play<E>(
  edit self,
  events: [Event],
  notice: fn(Size, Change) fails E = ignore_change,
  look: fn(Network) = ignore_network,
) -> Verdict {
  claim @losses == old @losses
  claim if succeeds and result is not :gave_up { rest.is_at_rest(@network) }
  claim if succeeds and result is :settled(_) { will_last(@network, @losses, @conditions) }
  claim if succeeds and result is :gave_up {
    has_waited_enough(@network, @losses, @conditions, events, @now)
  }

  @play_events(events, notice, look)
  last_event_at = last_tick(events)
  if not @play_until_rest(last_event_at, least_patience(@conditions), notice, look) {
    // This is judged only now, since it's costly, and most runs have come to rest by this time.
    if is_hopeless(@network, @losses, @conditions) { return :gave_up }
    if not @play_until_rest(last_event_at, patience(@network, @conditions), notice, look) {
      return :gave_up
    }
  }

  if will_last(@network, @losses, @conditions) { :settled(@since) } else { :fragile }
}

// Each event happens at the start of its tick, so the last event's tick is still to be played.
fn Simulation.play_events<E>(
  edit self,
  events: [Event],
  notice: fn(Size, Change) fails E,
  look: fn(Network),
) {
  for event in events {
    while @now + 1 < event.tick { @play_tick(notice, look) }
    @apply(event.action)
    notice(@now + 1, :event(event.action))
  }
}

// Returns true once the tree has stood for a settling time and the network is at rest, or false if
// that isn't in sight `wait` ticks after the last event.
fn Simulation.play_until_rest<E>(
  edit self,
  last_event_at: Size,
  wait: Int,
  notice: fn(Size, Change) fails E,
  look: fn(Network),
) -> Bool {
  loop {
    @play_tick(notice, look)
    if @shape is not none {
      // A complete tree is given its time, even if the wait is over.
      if @now - max(@since, last_event_at) < settling_time(@conditions) { continue }
      if rest.is_at_rest(@network) { return true }
    }

    if @now - last_event_at >= wait { return false }
  }
}

fn Simulation.play_tick<E>(edit self, notice: fn(Size, Change) fails E, look: fn(Network)) {
  @step()
  look(@network)
  @trace(notice)
  @watch_tree(notice)
}

fn Simulation.trace<E>(edit self, notice: fn(Size, Change) fails E) {
  edit tracer = @tracer else return
  for change in tracer.catch_up(@network) { notice(@now, change) }
}

// An event can turn one complete tree straight into another, as the crash of a leaf does.
fn Simulation.watch_tree<E>(edit self, notice: fn(Size, Change) fails E) {
  shape = tree.shape_if_complete(@network)
  if shape == @shape { return }
  @shape = shape
  @since = @now
  notice(@now, if @shape is none { :tree_broken } else { :tree_complete })
}

// The defaults for `notice` and `look`.
pub fn ignore_change(_tick: Size, _change: Change) {}
pub fn ignore_network(_network: Network) {}

pub fn Simulation.new(layout: Layout, conditions: Conditions) -> Simulation {
  claim result.losses.size == layout.cables.size and every link, cable in layout.cables {
    result.losses[link] == match cable.loss {
      some(own) => own
      none => conditions.loss
    }
  }

  // Word that's older than the longest possible path must have gone round in a circle.
  settings = Settings {
    hello: conditions.hello,
    timeout: conditions.timeout,
    max_age: layout.ids.size - 1,
  }

  var network = Network()
  for id in layout.ids { network.add_switch(id, settings) }
  for cable in layout.cables { network.add_link(cable.first, cable.second, cable.cost) }
  losses = link_losses(layout, conditions)
  Simulation { conditions, losses, network, rng: random.new(conditions.seed) }
}

// The percent of each link's messages that are lost.
fn link_losses(layout: Layout, conditions: Conditions) -> List<Percent> {
  layout.cables.map(cable => cable.loss else conditions.loss)
}

pub fn Simulation.outcome(take self, verdict: Verdict) -> Outcome {
  Outcome { network: @network, losses: @losses, ticks: @now, verdict, counts: @counts }
}

fn Simulation.apply(edit self, action: Action) {
  match action {
    :crash(node) => @network.crash(node)
    :restart(node) => {
      if @network.nodes[node].is_up { @network.crash(node) }  // It's switched off and on again.
      @network.restart(node)
    }
    :cut(link) => @network.set_cut(link, true)
    :mend(link) => @network.set_cut(link, false)
  }
}

// Runs some ticks with no events. From any state, and whatever the dice do, `delay + timeout` ticks
// for each switch are enough for all word of a lost root to be gone.
//
// The program never calls this. It's here to carry the aging proof about `step`, which every run
// uses.
fn Simulation.wait(edit self, ticks: Size) {
  claim every lost: Lost {
    if is_out_of_reach(old @network, lost)
        and ticks >= old @network.nodes.size * (@conditions.delay + @conditions.timeout) {
      is_gone(@network, lost)
    }
  }

  for done in 0..ticks {
    invariant @now == old @now + done
    invariant every lost: Lost {
      if is_out_of_reach(old @network, lost) { is_fading(self, watch_from(old self, lost), @now) }
    }

    @step()
  }
}

// One tick: messages arrive, every switch thinks, and then those with something to say speak.
fn Simulation.step(edit self) {
  claim @now == old @now + 1
  claim has_same_wiring(old @network, @network)
  claim every watch: Watch {
    if is_fading(old self, watch, old @now) { is_fading(self, watch, @now) }
  }

  @now += 1
  @deliver_all()
  @tick_all()
  @send_all()
}

fn Simulation.tick_all(edit self) {
  claim every watch: Watch {
    if is_fading(old self, watch, @now - 1) and has_nothing_due(old self) {
      is_fading(self, watch, @now)
    }
  }

  for node in 0..@network.nodes.size {
    invariant every at, was in old @network.nodes {
      if at < node {
        has_ticked(was, @network.nodes[at])
      } else {
        identical(was, @network.nodes[at])
      }
    }

    @network.tick(node)
  }
}
