// Reads a layout file: the switches, the links between them, and what happens to them when.
import ./conditions { Percent }
import ./switch { Id, LinkCost, Ticks }

// Switches and links are referred to by their positions in the layout's lists.
pub data Cable {
  first: Size,
  second: Size,
  cost: LinkCost,
  loss: Percent? = none,      // Takes the place of the run's loss on this link.
  parallel_number: Size = 1,  // Counts the cables between the same two switches, from 1.
}

pub type Action = crash(Size) | restart(Size) | cut(Size) | mend(Size)
pub data Event { tick: Ticks, action: Action }

// The tick of the last of these events, which are in order of time, or 0 if there are none.
pub fn last_tick(events: [Event]) -> Size { events.last()?.tick else 0 }

pub data Layout {
  ids: List<Id> = [],
  cables: List<Cable> = [],
  events: List<Event> = [],  // In order of time, and then as the file has them.
}

// Whether another of the layout's cables joins the same two switches as this one.
pub fn Layout.is_one_of_several(self, cable: Cable) -> Bool {
  ends = unordered(cable.first, cable.second)
  @cables.count(other => unordered(other.first, other.second) == ends) > 1
}

pub data Error { message: Text }

// A layout so far, with indexes for looking up what its later lines name.
type Reader {
  layout: Layout = Layout {},
  nodes_by_id: Map<Int, Size> = Map(),
  links_by_nodes: Map<(Size, Size), List<Size>> = Map(),
}

pub fn parse(text: Str) -> Layout {
  var reader = Reader {}
  unix_text = text.replace("\r\n", "\n").replace("\r", "\n")
  for index, line in unix_text.lines() {
    (content, _) = line.cut('#')
    reader.add_line(content.words().list()) catch e {
      fail Error { message: "line {index + 1}: {e.message}" }
    }
  }

  if reader.layout.ids.is_empty() { fail Error { message: "the layout has no switches" } }
  reader.layout.events.sort_by(event => event.tick)
  reader.layout
}

fn Reader.add_line(edit self, words: [Str]) {
  match words {
    [] => {}
    ["switch", _, ..] => for word in words[1..] { @add_switch(word) }
    ["link", first, second] => @add_link(first, second, 1, none)
    ["link", first, second, "cost", cost] => @add_link(first, second, parse_cost(cost), none)
    ["link", first, second, "loss", loss] => @add_link(first, second, 1, parse_loss(loss))
    ["link", first, second, "cost", cost, "loss", loss] => {
      @add_link(first, second, parse_cost(cost), parse_loss(loss))
    }
    ["link", ..] if words.has("loss") => fail Error {
      message: "expected `link ID ID [cost N] [loss P]`",
    }
    ["at", tick, ..] => {
      event = Event { tick: parse_tick(tick), action: @parse_action(words[2..]) }
      @layout.events.push(event)
    }
    else => fail Error {
      message: "expected `switch ID...`, `link ID ID [cost N]` or `at TICK ...`",
    }
  }
}

fn Reader.add_switch(edit self, word: Str) {
  id = parse_id(word)
  if @nodes_by_id.has(id) { fail Error { message: "there's already a switch {id}" } }
  @nodes_by_id[id] = @layout.ids.size
  @layout.ids.push(id)
}

fn Reader.add_link(edit self, first_id: Str, second_id: Str, cost: LinkCost, loss: Percent?) {
  first = @find_node(first_id)
  second = @find_node(second_id)
  edit parallel = @links_by_nodes.get_or_insert(unordered(first, second), [])
  parallel.push(@layout.cables.size)
  @layout.cables.push(Cable { first, second, cost, loss, parallel_number: parallel.size })
}

fn Reader.parse_action(self, words: [Str]) -> Action {
  match words {
    ["crash", id] => :crash(@find_node(id))
    ["restart", id] => :restart(@find_node(id))
    ["cut", first, second] => :cut(@find_link(first, second, none))
    ["cut", first, second, "cable", choice] => :cut(@find_link(first, second, choice))
    ["mend", first, second] => :mend(@find_link(first, second, none))
    ["mend", first, second, "cable", choice] => :mend(@find_link(first, second, choice))
    else => fail Error { message: "expected `crash ID`, `restart ID`, `cut ID ID` or `mend ID ID`" }
  }
}

fn Reader.find_node(self, word: Str) -> Size {
  id = parse_id(word)
  @nodes_by_id.get(id) else fail Error { message: "no earlier line declares switch {id}" }
}

// Where several cables join the same two switches, `choice` picks one, counting from 1.
fn Reader.find_link(self, first: Str, second: Str, choice: Str?) -> Size {
  links = @links_by_nodes.get(unordered(@find_node(first), @find_node(second)))
    else fail Error { message: "no earlier line links {first} and {second}" }
  if choice is none and links.size == 1 { return links[0] }
  if choice?.parse_digits(10) is some(number) and 1 <= number <= links.size {
    return links[number - 1]
  }

  fail Error {
    message: "pick a link between {first} and {second} with `cable N`, from 1 to {links.size}",
  }
}

fn unordered(a: Size, b: Size) -> (Size, Size) { (min(a, b), max(a, b)) }

fn parse_id(word: Str) -> Id {
  if word.parse_digits(10) is some(number) and Id.of(number) is some(id) { return id }
  fail Error { message: "`{word}` isn't an identifier from 0 to {Int.max_value()}" }
}

fn parse_cost(word: Str) -> LinkCost {
  if word.parse_digits(10) is some(number) and LinkCost.of(number) is some(cost) { return cost }
  fail Error { message: "`{word}` isn't a cost from 1 to {u32.max_value()}" }
}

fn parse_loss(word: Str) -> Percent {
  if word.parse_digits(10) is some(number) and Percent.of(number) is some(loss) { return loss }
  fail Error { message: "`{word}` isn't a loss from 0 to 100" }
}

fn parse_tick(word: Str) -> Ticks {
  if word.parse_digits(10) is some(number) and Ticks.of(number) is some(tick) { return tick }
  fail Error { message: "`{word}` isn't a tick from 1 to {u32.max_value()}" }
}
