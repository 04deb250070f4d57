// Reads a run's trace back, to see what it tells of the network.
import ./conditions { Conditions }
import ./layout { Layout }
import ./simulator { Outcome }
import ./switch { Id }
import ./timeline { Change }

pub type TraceReader {
  plan: Layout,
  unread: Deque<(Size, Change)>,
  pub readonly outcome: Outcome,
  pub readonly roots: List<Id>,  // This and the next are as told by what has been read so far.
  pub readonly links_in_use: List<Size> = [],
}

// Makes the whole run, and leaves all of its trace unread.
pub fn TraceReader.new(plan: Layout, conditions: Conditions) -> TraceReader {
  var unread = Deque<(Size, Change)>()
  outcome = simulator.run(
    plan,
    conditions,
    (tick, change) => unread.push_back((tick, change)),
    is_traced: true,
  )
  TraceReader { plan, unread, outcome, roots: plan.ids }
}

// Reads one change, or returns false if there are no more.
pub fn TraceReader.read_next(edit self) -> Bool {
  (_, change) = @unread.pop_front() else return false
  match change {
    :new_root(node, root) => @roots[node] = root
    :link_in_use(link) => @links_in_use.push(link)
    :link_out_of_use(link) => @links_in_use.retain(other => other != link)
    :event(_) | :tree_complete | :tree_broken => {}
  }

  true
}

// Reads the changes of this tick, once those of every earlier one have been read.
pub fn TraceReader.read_tick(edit self, now: Size) {
  while @unread.first() is some((tick, _)) and tick == now { _ = @read_next() }
}

// The two nodes that each link in use joins, as the model takes them.
pub fn TraceReader.pairs_in_use(self) -> List<(Size, Size)> {
  @links_in_use.map(link => (@plan.cables[link].first, @plan.cables[link].second))
}
