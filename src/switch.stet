// The rules that each switch follows. A switch knows nothing but its own ports and what arrives on
// them, and shares no clock with its neighbors.
//
// Whatever drives a switch calls `receive` for each message that arrives, `tick` as time passes,
// and `send` for each port that `is_due`.

pub type Id = Int where it >= 0
pub type LinkCost = Int where 1 <= it <= 4_294_967_295
pub type Ticks = Int where 1 <= it <= 4_294_967_295

pub data Settings {
  hello: Ticks,    // A port speaks at least this often.
  timeout: Ticks,  // A neighbor that says nothing new for this long is taken to be gone.
  max_age: Size,   // Word of a root is passed on at most this many times.
}

// A moment in one switch's life. The boot count survives a crash, so no stamp ever comes twice.
pub data Stamp { boot: Size, tick: Size }

pub fn Stamp.is_before(self, other: Stamp) -> Bool {
  @boot < other.boot or (@boot == other.boot and @tick < other.tick)
}

// Which switch is root, and what it costs to get there.
pub data Rank { root: Id, cost: Size }

pub fn Rank.is_better_than(self, other: Rank) -> Bool {
  @root < other.root or (@root == other.root and @cost < other.cost)
}

// A switch's way to its root. The root's own has no uplink, and costs nothing.
pub data Route {
  rank: Rank,
  age: Size,      // How many times word of the root was passed on to get here.
  uplink: Size?,  // The port that leads to the root.
}

// What a switch proposes for a link: "this is my rank, and you are (or aren't) my way to the root".
// Whenever either of those changes, it makes a new proposal, which is named by when it was made.
pub data Proposal { made: Stamp, rank: Rank, is_uplink: Bool }

// Two proposals fit if just one end takes the link as its uplink, and that end ranks below the
// other. So every link in use leads up to a better rank, and no switch has two ways up.
pub fn Proposal.fits(self, other: Proposal) -> Bool {
  if @is_uplink {
    not other.is_uplink and other.rank.is_better_than(@rank)
  } else {
    other.is_uplink and @rank.is_better_than(other.rank)
  }
}

// There's one kind of message. It tells the sender's whole position, so the next one makes up for
// any that were lost.
pub data Message {
  sender: Id,
  sent: Stamp,
  age: Size,
  proposal: Proposal,
  agrees_to: Stamp?,  // Names the receiver's proposal that the sender agrees to, if any.
}

pub data Port {
  cost: LinkCost,
  proposed: Stamp,         // When the current proposal was made.
  heard: Message? = none,  // The neighbor's newest message, until it times out.
  heard_at: Size = 0,      // The tick at which that arrived.
  newest: Stamp? = none,   // Its stamp, which outlasts the timeout so that repeats stay ignored.
  said: Message? = none,   // The last message that this port sent.
}

pub type Switch {
  pub readonly id: Id,
  pub readonly settings: Settings,
  pub readonly now: Stamp,
  pub readonly route: Route,
  pub readonly ports: List<Port>,
}
  claim match @route.uplink {
    some(number) => number < @ports.size
    none => @route.rank.root == @id and @route.rank.cost == 0 and @route.age == 0
  }
  claim @route.age <= @settings.max_age
  claim every port in @ports {
    port.heard is none or @now.tick - port.heard_at <= @settings.timeout
  }
  claim every port in @ports {
    not @now.is_before(port.proposed) and port.heard_at <= @now.tick
  }

pub fn Switch.new(id: Id, settings: Settings) -> Switch {
  Switch { id, settings, now: Stamp { boot: 0, tick: 0 }, route: route_of_root(id), ports: [] }
}

// Adds a port for a link of this cost, and returns its number.
pub fn Switch.add_port(edit self, cost: LinkCost) -> Size {
  @ports.push(Port { cost, proposed: @now })
  @ports.size - 1
}

// Forgets everything but the boot count, as a crash does.
pub fn Switch.reboot(edit self) {
  claim @follows(old self)
  claim every port in @ports { port.heard is none }

  @now = Stamp { boot: @now.boot + 1, tick: 0 }
  @route = route_of_root(@id)
  for edit port in @ports { port = Port { cost: port.cost, proposed: @now } }
}

// Takes in a message, unless it's a repeat or a newer one has overtaken it.
pub fn Switch.receive(edit self, number: Size, message: Message) {
  claim if (old @ports)[number].newest is some(newest) and not newest.is_before(message.sent) {
    self == old self
  } else {
    port = @ports[number]
    port.heard == message and port.heard_at == @now.tick and port.newest == message.sent
  }

  edit port = @ports[number]
  if port.newest is some(newest) and not newest.is_before(message.sent) { return }
  port.heard = message
  port.heard_at = @now.tick
  port.newest = message.sent
}

// Lets one tick pass: gives up on silent neighbors, and chooses a route from what the rest said.
// A port whose proposal changes is blocked from this moment, as nobody has agreed to the new one.
pub fn Switch.tick(edit self) {
  claim @follows(old self)

  // A message is kept for exactly as long as the timeout.
  claim @now.tick == old @now.tick + 1 and @ports.size == old @ports.size
  claim every number, port in old @ports {
    is_silent = @now.tick - port.heard_at > @settings.timeout
    @ports[number].heard == (if is_silent { none } else { port.heard })
      and @ports[number].heard_at == port.heard_at
  }

  claim is_founded(@route, @id, @ports, @settings.max_age)
  claim is_unbeaten(@route, @id, @ports, @settings.max_age)

  // A route that's still the best is kept, and so are the proposals that were made for it.
  claim if is_founded(old @route, @id, @ports, @settings.max_age)
      and is_unbeaten(old @route, @id, @ports, @settings.max_age) {
    @route == old @route
      and every number, port in old @ports { @ports[number].proposed == port.proposed }
  }

  @now.tick += 1
  for edit port in @ports {
    if @now.tick - port.heard_at > @settings.timeout { port.heard = none }
  }

  route = best_route(@id, @ports, @settings.max_age)
  for number, edit port in @ports {
    has_new_role = (route.uplink == number) != (@route.uplink == number)
    if has_new_role or route.rank != @route.rank { port.proposed = @now }
  }

  @route = route
}

pub fn Switch.proposal(self, number: Size) -> Proposal {
  require number < @ports.size
  claim never panics

  Proposal { made: @ports[number].proposed, rank: @route.rank, is_uplink: @route.uplink == number }
}

// A port forwards only while its neighbor's newest message agrees to its current proposal. This is
// worked out each time and never stored, so it can't be left on by mistake.
pub fn Switch.is_forwarding(self, number: Size) -> Bool {
  claim if result {
    @ports[number].heard is some(message) and message.agrees_to == @ports[number].proposed
  }

  message = @ports[number].heard else return false
  proposal = @proposal(number)
  message.agrees_to == proposal.made and proposal.fits(message.proposal)
}

// The neighbor's proposal that this port agrees to, if any.
fn Switch.agreement(self, number: Size) -> Stamp? {
  message = try @ports[number].heard
  if @proposal(number).fits(message.proposal) { message.proposal.made } else { none }
}

// What this port would say now.
pub fn Switch.message(self, number: Size) -> Message {
  require number < @ports.size
  claim never panics

  Message {
    sender: @id,
    sent: @now,
    age: @route.age,
    proposal: @proposal(number),
    agrees_to: @agreement(number),
  }
}

// A port speaks as soon as it has news, and otherwise at each hello. It speaks at most once a tick,
// since a second message with the same stamp would be taken for a repeat.
pub fn Switch.is_due(self, number: Size) -> Bool {
  said = @ports[number].said else return true
  if said.sent == @now { return false }
  has_news = @message(number) != Message { ..said, sent: @now }
  has_news or @now.tick - said.sent.tick >= @settings.hello
}

pub fn Switch.send(edit self, number: Size) -> Message {
  // Word of the root is passed on at its true age.
  claim result.proposal.rank == @route.rank and result.age == @route.age

  message = @message(number)
  @ports[number].said = message
  message
}

fn route_of_root(id: Id) -> Route {
  Route { rank: Rank { root: id, cost: 0 }, age: 0, uplink: none }
}

// Whether a switch may take this message as a way to the root. The limit on age is what ends word
// of a dead root, since that can only go round in circles, getting older. The other two tests just
// cut short the smallest circles: a cable from a switch to itself, and a way back through itself.
fn is_usable(message: Message, id: Id, max_age: Size) -> Bool {
  message.age < max_age and message.sender != id and not message.proposal.is_uplink
}

// Chooses the lowest root, and then the cheapest path. A tie goes to the neighbor with the lowest
// identifier, and then to the first port.
fn best_route(id: Id, ports: [Port], max_age: Size) -> Route {
  claim is_founded(result, id, ports, max_age)
  claim is_unbeaten(result, id, ports, max_age)

  var best = route_of_root(id), best_sender = id
  for number, port in ports {
    // `best` is the right choice among the ports so far.
    invariant is_founded(best, id, ports[..number], max_age)
      and is_unbeaten(best, id, ports[..number], max_age)
    invariant if best.uplink is some(uplink) { ports[uplink].heard?.sender == best_sender }

    message = port.heard else continue
    if not is_usable(message, id, max_age) { continue }
    rank = Rank { root: message.proposal.rank.root, cost: message.proposal.rank.cost + port.cost }
    if rank.is_better_than(best.rank) or (rank == best.rank and message.sender < best_sender) {
      best = Route { rank, age: message.age + 1, uplink: number }
      best_sender = message.sender
    }
  }

  best
}

// On each port, the switch either still makes the same proposal or makes a later one, so no name is
// used for two. It has heard nothing that it hadn't before.
pub spec fn Switch.follows(self, earlier: Switch) -> Bool {
  @ports.size == earlier.ports.size and every number in 0..@ports.size {
    (@proposal(number) == earlier.proposal(number)
        or earlier.ports[number].proposed.is_before(@ports[number].proposed))
      and (@ports[number].heard is none or @ports[number].heard == earlier.ports[number].heard)
  }
}

// The switch is as it was, but for what its ports last said.
pub spec fn Switch.has_only_spoken(self, earlier: Switch) -> Bool {
  @settings == earlier.settings
    and @now == earlier.now
    and @route == earlier.route
    and @ports.size == earlier.ports.size
    and every number, port in earlier.ports {
      @ports[number] == Port { ..port, said: @ports[number].said }
    }
}

// Word that isn't too old to pass on, and doesn't lead straight back through this switch.
pub spec fn is_on_offer(message: Message, id: Id, max_age: Size) -> Bool {
  message.age < max_age and message.sender != id and not message.proposal.is_uplink
}

// A switch is its own root, or else follows word of a lower one that it still holds from a
// neighbor. That word is one older for having been passed on, and never past the limit.
pub spec fn is_founded(route: Route, id: Id, ports: [Port], max_age: Size) -> Bool {
  number =
    route.uplink else return route.rank.root == id and route.rank.cost == 0 and route.age == 0
  number < ports.size
    and ports[number].heard is some(message)
    and is_on_offer(message, id, max_age)
    and route.rank.root == message.proposal.rank.root
    and route.rank.root < id
    and route.rank.cost == message.proposal.rank.cost + ports[number].cost
    and route.age == message.age + 1
}

// The switch knows of no lower root than this route's, and of no cheaper path to the same one. Nor
// does it know of an equal path through a lower neighbor, or through the same on an earlier port.
pub spec fn is_unbeaten(route: Route, id: Id, ports: [Port], max_age: Size) -> Bool {
  every number, port in ports {
    if port.heard is some(message) and is_on_offer(message, id, max_age) {
      offered = message.proposal.rank
      match route.uplink {
        none => id <= offered.root
        some(uplink) => uplink < ports.size
          and ports[uplink].heard is some(chosen)
          and (route.rank.root, route.rank.cost, chosen.sender, uplink)
            <= (offered.root, offered.cost + port.cost, message.sender, number)
      }
    }
  }
}
