// Adds crashes at random to a layout's own events, for --crashes.
import random
import ./layout { Error, Event, Layout, last_tick }
import ./switch { Ticks }

// After the layout's last event, crashes one of its surviving switches `count` times, and restarts
// it each time. It stays down for up to twice the timeout, and the gaps between crashes are as
// long. So several can be down at once, and some are back before a neighbor has noticed. Fails,
// whatever the seed, if they might not all fit in a run.
pub fn add(edit layout: Layout, count: Size, timeout: Ticks, seed: Int) {
  var tick = last_tick(layout.events)
  if count > (u32.max_value() - tick) / (4 * timeout) {
    fail Error {
      message: "--crashes {count} with --timeout {timeout} could run past tick {u32.max_value()}",
    }
  }

  nodes = survivors(layout)
  var rng = random.stream(seed, 1), back_at = List.filled(layout.ids.size, 0)
  for _ in 0..count {
    node = rng.choice(nodes) else return
    tick = max(tick, back_at[node]) + rng.between(1, 2 * timeout)
    back_at[node] = tick + rng.between(1, 2 * timeout)
    layout.events.push(Event { tick, action: :crash(node) })
    layout.events.push(Event { tick: back_at[node], action: :restart(node) })
  }

  layout.events.sort_by(event => event.tick)
}

// The switches that are up after the layout's last event.
fn survivors(layout: Layout) -> List<Size> {
  var is_up = List.filled(layout.ids.size, true)
  for event in layout.events {
    match event.action {
      :crash(node) => is_up[node] = false
      :restart(node) => is_up[node] = true
      :cut(_) | :mend(_) => {}
    }
  }

  var nodes = List<Size>()
  for node in 0..is_up.size {
    if is_up[node] { nodes.push(node) }
  }

  nodes
}
