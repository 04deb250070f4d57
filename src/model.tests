// Slow and obvious answers, written from the spec, for the tests to compare with.
import ./layout { Event, Layout }

// Whether these links, each given as the two nodes that it joins, contain a loop.
pub fn has_loop(node_count: Size, links: [(Size, Size)]) -> Bool {
  var groups = List.filled_by(node_count, node => node)
  for (first, second) in links {
    kept = groups[first]
    merged = groups[second]
    if kept == merged { return true }
    for edit group in groups {
      if group == merged { group = kept }
    }
  }

  false
}

expect has_loop(3, [(0, 1), (1, 2), (2, 0)]) and has_loop(2, [(0, 1), (1, 0)])
expect has_loop(1, [(0, 0)]) and not has_loop(4, [(0, 1), (2, 3), (1, 2)])

// The nodes that these links join to this one, including itself.
pub fn reach(from: Size, links: [(Size, Size)]) -> List<Size> {
  var reached: List<Size> = [from]
  while links.first_where(link => reached.has(link.0) != reached.has(link.1)) is some(link) {
    reached.push_unique(link.0)
    reached.push_unique(link.1)
  }

  reached
}

// Where a living switch should end up: its root's identifier, and the cost of getting there.
pub data Place { root: Int, cost: Int }

// A place for each switch that's up, and the positions of the links that should carry traffic.
pub data Tree { places: List<Place?>, links: List<Size> }

// The tree that a layout should settle on after its last event.
pub fn final_tree(layout: Layout) -> Tree {
  var is_up = List.filled(layout.ids.size, true), is_whole = List.filled(layout.cables.size, true)
  for event in layout.events {
    match event.action {
      :crash(node) => is_up[node] = false
      :restart(node) => is_up[node] = true
      :cut(link) => is_whole[link] = false
      :mend(link) => is_whole[link] = true
    }
  }

  // Each working link, in each direction.
  var ways = List<Way>()
  for link, cable in layout.cables {
    if is_whole[link] and is_up[cable.first] and is_up[cable.second] {
      ways.push(Way { link, from: cable.first, to: cable.second, cost: cable.cost })
      ways.push(Way { link, from: cable.second, to: cable.first, cost: cable.cost })
    }
  }

  // Dijkstra's search from each switch that no lower one has reached, lowest first.
  var places = List.filled_by(layout.ids.size, _ => no_place()), links = List<Size>()
  for id in layout.ids.sorted() {
    root = layout.ids.find(id) else panic("it's in the list")
    if not is_up[root] or places[root] is not none { continue }
    places[root] = Place { root: id, cost: 0 }
    loop {
      frontier = ways.filter(way => places[way.from] is not none and places[way.to] is none)
      way = frontier.min_by(way => (cost_by(places, way), layout.ids[way.from], way.link))
        else break
      places[way.to] = Place { root: id, cost: cost_by(places, way) }
      links.push(way.link)
    }
  }

  Tree { places, links: links.sorted() }
}

// Each switch that lives through one more event, in rising order, with its hub: the lowest survivor
// of its old group. The switches of a group have the same root, and a dead switch has no place.
pub fn hubs(layout: Layout, event: Event) -> Map<Size, Size> {
  before = final_tree(layout).places
  after = places_after(layout, event)
  nodes = List.filled_by(layout.ids.size, node => Size(node))
  living = nodes.filter(node => after[node] is not none).sorted_by(node => layout.ids[node])
  Map.of(living, node => {
    hub = living.first_where(other => before[other]?.root == before[node]?.root)
      else panic("it's in its own group")
    (node, hub)
  })
}

// The switches that one more event leaves with a root other than their hubs, in rising order.
pub fn cut_off(layout: Layout, event: Event) -> List<Size> {
  after = places_after(layout, event)
  hubs(layout, event).filter((node, hub) => after[node]?.root != layout.ids[hub]).keys()
}

fn places_after(layout: Layout, event: Event) -> List<Place?> {
  final_tree(Layout { ..layout, events: layout.events + [event] }).places
}

data Way { link: Size, from: Size, to: Size, cost: Int }

fn no_place() -> Place? { none }

fn cost_by(places: [Place?], way: Way) -> Int {
  (places[way.from] else panic("it's been reached")).cost + way.cost
}
