// What a run tells of as it goes, and how a trace finds the changes that only it tells.
import ./layout { Action }
import ./network { Network, Node }
import ./switch { Id }

// Something that an onlooker would notice.
pub type Change =
  | event(Action)
  | tree_complete
  | tree_broken
  | new_root(node: Size, root: Id)  // This and the next two are only told to a trace.
  | link_in_use(Size)
  | link_out_of_use(Size)

// What a trace has told so far: the root of each switch that's up, and whether each link is in
// use.
pub type Tracer { roots: List<Id?>, is_in_use: List<Bool> }

pub fn Tracer.new(network: Network) -> Tracer {
  Tracer { roots: network.nodes.map(root_if_up), is_in_use: network.use_by_link() }
}

fn root_if_up(node: Node) -> Id? {
  if node.is_up { node.switch.route.rank.root } else { none }
}

// Returns what has changed since the last call. Links that go out of use come first, so that one
// tick's changes don't look like a loop when they're read in order.
pub fn Tracer.catch_up(edit self, network: Network) -> List<Change> {
  told = replace(edit self, Tracer(network))
  var changes = List<Change>()
  for node, root in @roots {
    if root != told.roots[node] and root is some(id) { changes.push(:new_root(node, id)) }
  }

  for link, is_in_use in @is_in_use {
    if told.is_in_use[link] and not is_in_use { changes.push(:link_out_of_use(link)) }
  }

  for link, is_in_use in @is_in_use {
    if is_in_use and not told.is_in_use[link] { changes.push(:link_in_use(link)) }
  }

  changes
}
