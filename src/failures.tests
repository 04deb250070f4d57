import ./helpers

test "a switch that's down can't fail, and nor can a link that's cut or leads to one" {
  var network = helpers.network_of(4, [(0, 1), (1, 2), (2, 3), (3, 0), (3, 3)])
  network.crash(1)
  network.set_cut(2, true)
  expect all(network) == [:crash(0), :crash(2), :crash(3), :cut(3), :cut(4)]
}

// A triangle with a tail of two, and apart from those, a pair with two cables.
fn site() -> Network {
  helpers.network_of(7, [(0, 1), (1, 2), (2, 0), (2, 3), (3, 4), (5, 6), (6, 5)])
}

fn hubs_after(failure: Failure) -> List<Size> { survivors(site(), failure).map(one => one.hub) }

test hubs_after {
  :cut(3)   => [0, 0, 0, 0, 0, 5, 5]
  :crash(0) => [1, 1, 1, 1, 5, 5]
  :crash(5) => [0, 0, 0, 0, 0, 6]
}

fn cut_off_by(failure: Failure) -> List<Size> { cut_off(site(), failure) }

test cut_off_by {
  :crash(0) => []
  :crash(2) => [3, 4]
  :crash(4) => []
  :crash(5) => []
  :cut(0)   => []
  :cut(3)   => [3, 4]
  :cut(4)   => [4]
  :cut(5)   => []
}

test "a hub that's left alone has all the rest cut off from it" {
  star = helpers.network_of(4, [(0, 1), (0, 2), (0, 3), (2, 3)])
  expect cut_off(star, :crash(0)) == [2, 3] and cut_off(star, :cut(0)) == [1]
}
