// Switches, the links between them, and the messages that are on their way. This has no clock and
// no dice: its caller chooses what happens next, and may choose anything in any order.
import ./switch { Id, LinkCost, Message, Proposal, Rank, Settings, Switch }

part proofs/handshake, proofs/loops

// Picks one of a link's two ends. The other is `1 - side`.
pub type Side = Int where 0 <= it <= 1

// A message in flight. The caller notes when it means to deliver it, but needn't keep to that.
pub data Packet { message: Message, due: Int }

// Where a link is plugged in, and the packets that are heading there.
pub data End {
  node: Size,
  port: Size,
  inbox: List<Packet> = [],
  history: ProofOnly<List<Message>> = proof_only([]),  // All that was ever sent to this end.
}

pub data Link { ends: [End; 2], cost: LinkCost, is_cut: Bool = false }

// A frame's crossing of a link, from the end on this side to the other.
pub data Hop { link: Size, side: Side }

pub data Node {
  switch: Switch,
  is_up: Bool = true,
  exits: List<Hop> = [],  // Where each of its ports leads.
}

pub type Network { pub readonly nodes: List<Node>, pub readonly links: List<Link> }
  claim every link in @links { is_plugged_in(link, @nodes) }
  claim every node in @nodes { node.exits.size == node.switch.ports.size }
  claim every at, node in @nodes {
    every number, hop in node.exits {
      hop.link < @links.size
        and @links[hop.link].ends[hop.side].node == at
        and @links[hop.link].ends[hop.side].port == number
    }
  }
  claim every at, link in @links {
    leads_into(link, Hop { link: at, side: 0 }, @nodes)
      and leads_into(link, Hop { link: at, side: 1 }, @nodes)
  }
  // A switch's ports are in the order of their links.
  claim every node in @nodes {
    every later in 0..node.exits.size {
      every earlier in 0..later { node.exits[earlier].link <= node.exits[later].link }
    }
  }
  claim every node in @nodes { node.is_up or node.switch.route.uplink is none }
  claim are_ports_distinct(@links)
  claim every link in @links { is_consistent(link, @nodes) }

pub fn Network.new() -> Network { Network { nodes: [], links: [] } }

pub fn Network.add_switch(edit self, id: Id, settings: Settings) {
  @nodes.push(Node { switch: Switch(id, settings) })
}

// Joins two nodes, given by their positions, with a new port on each.
pub fn Network.add_link(edit self, first: Size, second: Size, cost: LinkCost) {
  first_port = @nodes[first].switch.add_port(cost)
  @nodes[first].exits.push(Hop { link: @links.size, side: 0 })
  second_port = @nodes[second].switch.add_port(cost)
  @nodes[second].exits.push(Hop { link: @links.size, side: 1 })
  @links.push(Link {
    ends: [End { node: first, port: first_port }, End { node: second, port: second_port }],
    cost,
  })
}

pub fn Network.tick(edit self, node: Size) {
  if @nodes[node].is_up { @nodes[node].switch.tick() }
}

// Whether the switch at this end has something to send.
pub fn Network.is_due(self, link: Size, side: Side) -> Bool {
  end = @links[link].ends[side]
  @nodes[end.node].is_up and @nodes[end.node].switch.is_due(end.port)
}

// Has the switch at this end speak, and puts a copy in flight for each time in `arrivals`. So an
// empty list loses the message, and a list of several repeats it.
pub fn Network.send(edit self, link: Size, side: Side, arrivals: [Int]) {
  // Nothing changes but the sender's note of what it said, and the inbox at the far end.
  claim has_same_wiring(old self, self)
  claim every at, node in old @nodes { @nodes[at].switch.has_only_spoken(node.switch) }
  claim every at, was in old @links {
    (at == link or @links[at].ends[1 - side].inbox == was.ends[1 - side].inbox)
      and @links[at].ends[side].inbox == was.ends[side].inbox
  }

  claim every packet in @links[link].ends[1 - side].inbox {
    from = (old @links)[link].ends[side]
    (old @links)[link].ends[1 - side].inbox.has(packet)
      or ((old @nodes)[from.node].is_up
        and not @links[link].is_cut
        and packet.message == (old @nodes)[from.node].switch.message(from.port)
        and arrivals.has(packet.due))
  }

  node = @links[link].ends[side].node
  if not @nodes[node].is_up { return }
  message = @nodes[node].switch.send(@links[link].ends[side].port)
  if @links[link].is_cut { return }
  edit far_end = @links[link].ends[1 - side]
  far_end.history = proof_only(far_end.history + [message])
  for due in arrivals { far_end.inbox.push(Packet { message, due }) }
}

// Takes a packet out of this end's inbox, whose last packet fills the gap, and hands it to the
// switch. It's lost if the switch is down or the link is cut.
pub fn Network.deliver(edit self, link: Size, side: Side, position: Size) {
  packet = @links[link].ends[side].inbox.swap_remove(position)
  end = @links[link].ends[side]
  if @nodes[end.node].is_up and not @links[link].is_cut {
    @nodes[end.node].switch.receive(end.port, packet.message)
  }
}

// The switch loses its memory, and stays down until it's restarted. What it has sent flies on.
pub fn Network.crash(edit self, node: Size) {
  @nodes[node].switch.reboot()
  @nodes[node].is_up = false
}

pub fn Network.restart(edit self, node: Size) { @nodes[node].is_up = true }

// Cuts or mends a link. Its switches aren't told, and have to notice the silence.
pub fn Network.set_cut(edit self, link: Size, is_cut: Bool) { @links[link].is_cut = is_cut }

pub fn Network.source(self, hop: Hop) -> Size {
  require hop.link < @links.size
  claim never panics

  @links[hop.link].ends[hop.side].node
}

pub fn Network.target(self, hop: Hop) -> Size {
  require hop.link < @links.size
  claim never panics

  @links[hop.link].ends[1 - hop.side].node
}

// The message that the port at this end holds.
pub fn Network.heard(self, link: Size, side: Side) -> Message? {
  require link < @links.size
  claim never panics

  end = @links[link].ends[side]
  @nodes[end.node].switch.ports[end.port].heard
}

// Whether the link is whole and both its switches are up.
pub fn Network.is_working(self, link: Size) -> Bool {
  require link < @links.size
  claim never panics

  not @links[link].is_cut and @links[link].ends.all(end => @nodes[end.node].is_up)
}

// Whether the link works and forwards at both ends. Such a link is said to be in use.
pub fn Network.carries_traffic(self, link: Size) -> Bool {
  require link < @links.size
  claim never panics

  @is_working(link)
    and @links[link].ends.all(end => @nodes[end.node].switch.is_forwarding(end.port))
}

// For each link, whether it's in use.
pub fn Network.use_by_link(self) -> List<Bool> {
  List.filled_by(@links.size, link => @carries_traffic(link))
}

// The positions of the links in use, in order.
pub fn Network.links_in_use(self) -> List<Size> {
  claim never panics
  claim result.strictly_sorted((a, b) => a < b)
  claim every link: Size {
    result.has(link) == (link < @links.size and @carries_traffic(link))
  }

  is_in_use = @use_by_link()
  List.filled_by(@links.size, link => Size(link)).filter(link => is_in_use[link])
}

// The same switches are up, and joined by the same links, of which the same are cut.
pub spec fn has_same_wiring(before: Network, after: Network) -> Bool {
  after.links.size == before.links.size
    and after.nodes.size == before.nodes.size
    and (every at, link in before.links {
      now = after.links[at]
      now.cost == link.cost
        and now.is_cut == link.is_cut
        and now.ends[0].node == link.ends[0].node
        and now.ends[0].port == link.ends[0].port
        and now.ends[1].node == link.ends[1].node
        and now.ends[1].port == link.ends[1].port
    })
    and every at, node in before.nodes {
      now = after.nodes[at]
      now.is_up == node.is_up and now.exits == node.exits and now.switch.id == node.switch.id
    }
}

// A frame can make this hop and then the next: the switch that it reaches sends it on, though never
// back out of the port that it came in by.
pub spec fn Network.can_follow(self, hop: Hop, next: Hop) -> Bool {
  hop.link < @links.size
    and next.link < @links.size
    and @carries_traffic(hop.link)
    and @target(hop) == @source(next)
    and not (next.link == hop.link and next.side != hop.side)
}

// A frame could make these hops, over and over.
pub spec fn Network.is_loop(self, hops: [Hop]) -> Bool {
  hops.size > 0
    and (every at in 1..hops.size { @can_follow(hops[at - 1], hops[at]) })
    and @can_follow(hops[hops.size - 1], hops[0])
}

// There's never a forwarding loop. This is about every Network that code can build, so it holds for
// any layout, and after each step of any run.
pub proof fn never_loops(network: Network, hops: [Hop]) {
  claim not network.is_loop(hops)

  if network.is_loop(hops) {
    at = find_worst(ranks_along(network, hops))
    before = if at == 0 { hops.size - 1 } else { at - 1 }
    after = if at == hops.size - 1 { 0 } else { at + 1 }
    no_way_through_a_low_point(network, hops[before], hops[at], hops[after])
  }
}
