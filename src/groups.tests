import random
import ./helpers
import ./model

test "leaving out a link parts a chain but not a ring" {
  chain = helpers.network_of(4, [(2, 3), (1, 2), (0, 1)])
  expect label(chain, [true, false, true]) == [0, 0, 2, 2]
  expect label(helpers.triangle(), [false, true, true]) == [0, 0, 0]
}

test "two nodes share a label just if chosen links join them" (seed: u32) {
  var rng = random.new(seed)
  size = rng.between(1, 12)
  links: List<(Size, Size)> =
    List.filled_by(rng.below(2 * size), _ => (rng.below(size), rng.below(size)))
  is_chosen = links.map(_ => rng.below(3) > 0)
  var chosen_links = List<(Size, Size)>()
  for at, link in links {
    if is_chosen[at] { chosen_links.push(link) }
  }

  labels = label(helpers.network_of(size, links), is_chosen)
  for from in 0..size {
    reached = model.reach(from, chosen_links)
    for to in 0..size { expect (labels[from] == labels[to]) == reached.has(to) }
  }
}
