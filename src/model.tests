// Slow and obvious answers, written from the spec, for the tests to compare with.

// Whether these links, each given as the two nodes that it joins, contain a loop.
pub fn has_loop(node_count: Size, links: [(Size, Size)]) -> Bool {
  var groups = List.filled_by(node_count, node => node)
  for (first, second) in links {
    kept = groups[first]
    merged = groups[second]
    if kept == merged { return true }
    for edit group in groups {
      if group == merged { group = kept }
    }
  }

  false
}

expect has_loop(3, [(0, 1), (1, 2), (2, 0)]) and has_loop(2, [(0, 1), (1, 0)])
expect has_loop(1, [(0, 0)]) and not has_loop(4, [(0, 1), (2, 3), (1, 2)])
