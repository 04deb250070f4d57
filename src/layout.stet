// Reads a layout file: the switches, the links between them, and what happens to them when.
import ./conditions { Percent }
import ./switch { Id, LinkCost, Ticks }

// Switches and links are referred to by their positions in the layout's lists.
pub data Cable {
  first: Size,
  second: Size,
  cost: LinkCost,
  loss: Percent? = none,      // Takes the place of the run's loss on this link.
  parallel_number: Size = 1,  // Counts the cables between the same two switches, from 1.
}

pub type Action = crash(Size) | restart(Size) | cut(Size) | mend(Size)
pub data Event { tick: Ticks, action: Action }

// The tick of the last of these events, which are in order of time, or 0 if there are none.
pub fn last_tick(events: [Event]) -> Size { events.last()?.tick else 0 }

pub data Layout {
  ids: List<Id> = [],
  cables: List<Cable> = [],
  events: List<Event> = [],  // In order of time, and then as the file has them.
}

// Whether another of the layout's cables joins the same two switches as this one.
pub fn Layout.is_one_of_several(self, cable: Cable) -> Bool {
  ends = unordered(cable.first, cable.second)
  @cables.count(other => unordered(other.first, other.second) == ends) > 1
}

pub data Error { message: Text }

// A layout so far, with indexes for looking up what its later lines name.
type Reader {
  layout: Layout = Layout {},
  nodes_by_id: Map<Int, Size> = Map(),
  links_by_nodes: Map<(Size, Size), List<Size>> = Map(),
}

pub fn parse(text: Str) -> Layout {
  var reader = Reader {}
  unix_text = text.replace("\r\n", "\n").replace("\r", "\n")
  for index, line in unix_text.lines() {
    (content, _) = line.cut('#')
    reader.add_line(content.words().list()) catch e {
      fail Error { message: "line {index + 1}: {e.message}" }
    }
  }

  if reader.layout.ids.is_empty() { fail Error { message: "the layout has no switches" } }
  reader.layout.events.sort_by(event => event.tick)
  reader.layout
}

fn Reader.add_line(edit self, words: [Str]) {
  match words {
    [] => {}
    ["switch", _, ..] => for word in words[1..] { @add_switch(word) }
    ["link", ..] => @add_link(words[1..])
    ["at", tick, ..] => @add_event(tick, words[2..])
    else => fail misshapen_line()
  }
}

fn misshapen_line() -> Error {
  Error { message: "expected `switch ID...`, `link ID ID [cost N]` or `at TICK ...`" }
}

// The usual complaint leaves out `loss`, so it wouldn't help someone who has tried to give one.
fn misshapen_link(words: [Str]) -> Error {
  if not words.has("loss") { return misshapen_line() }
  Error { message: "expected `link ID ID [cost N] [loss P]`" }
}

fn Reader.add_switch(edit self, word: Str) {
  id = parse_id(word)
  if @nodes_by_id.has(id) { fail Error { message: "there's already a switch {id}" } }
  @nodes_by_id[id] = @layout.ids.size
  @layout.ids.push(id)
}

// Reads `ID ID [cost N] [loss P]`.
fn Reader.add_link(edit self, words: [Str]) {
  [first_id, second_id, ..] = words else fail misshapen_link(words)
  (cost_word, after_cost) = split_setting(words[2..], "cost")
  (loss_word, left_over) = split_setting(after_cost, "loss")
  if not left_over.is_empty() { fail misshapen_link(words) }

  cost = cost_word.map(word => parse_number(word, "a cost", 1, u32.max_value())) else 1
  loss = loss_word.map(word => Percent(parse_number(word, "a loss", 0, 100)))
  first = @find_node(first_id)
  second = @find_node(second_id)
  edit parallel = @links_by_nodes.get_or_insert(unordered(first, second), [])
  parallel.push(@layout.cables.size)
  @layout.cables.push(Cable { first, second, cost, loss, parallel_number: parallel.size })
}

// If the words begin with this name and a value, splits off the value from the words after it.
fn split_setting(words: [Str], name: Str) -> (Str?, [Str]) {
  if words is [first, value, ..] and first == name { (value, words[2..]) } else { (none, words) }
}

fn Reader.add_event(edit self, tick_word: Str, action_words: [Str]) {
  tick = parse_number(tick_word, "a tick", 1, u32.max_value())
  action = @parse_action(action_words)
  @layout.events.push(Event { tick, action })
}

fn Reader.parse_action(self, words: [Str]) -> Action {
  match words {
    ["crash", id] => :crash(@find_node(id))
    ["restart", id] => :restart(@find_node(id))
    ["cut", first, second] => :cut(@find_link(first, second, none))
    ["cut", first, second, "cable", choice] => :cut(@find_link(first, second, choice))
    ["mend", first, second] => :mend(@find_link(first, second, none))
    ["mend", first, second, "cable", choice] => :mend(@find_link(first, second, choice))
    else => fail Error { message: "expected `crash ID`, `restart ID`, `cut ID ID` or `mend ID ID`" }
  }
}

fn Reader.find_node(self, word: Str) -> Size {
  id = parse_id(word)
  @nodes_by_id.get(id) else fail Error { message: "no earlier line declares switch {id}" }
}

// Where several cables join the same two switches, `choice` picks one, counting from 1.
fn Reader.find_link(self, first: Str, second: Str, choice: Str?) -> Size {
  links = @links_by_nodes.get(unordered(@find_node(first), @find_node(second)))
    else fail Error { message: "no earlier line links {first} and {second}" }
  if choice is none and links.size == 1 { return links[0] }
  if choice?.parse_digits(10) is some(number) and 1 <= number <= links.size {
    return links[number - 1]
  }

  fail Error {
    message: "pick a link between {first} and {second} with `cable N`, from 1 to {links.size}",
  }
}

fn unordered(a: Size, b: Size) -> (Size, Size) { (min(a, b), max(a, b)) }

fn parse_id(word: Str) -> Id { parse_number(word, "an identifier", 0, Int.max_value()) }

// `what` names the number in a complaint, as in "a cost".
fn parse_number(word: Str, what: Str, low: Int, high: Int) -> Int {
  if word.parse_digits(10) is some(number) and low <= number <= high { return number }
  fail Error { message: "`{word}` isn't {what} from {low} to {high}" }
}
