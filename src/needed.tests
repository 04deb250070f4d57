import random
import ./helpers { network_of, random_layout }
import ./model
import ./switch { Settings }

test "a tie goes to the lowest neighbor, and then to the first link" {
  expect links(network_of(4, [(0, 1), (0, 2), (2, 3), (1, 3)])) == [0, 1, 3]
  expect links(network_of(2, [(1, 1), (1, 0), (0, 1)])) == [1]
}

test "each group has its own tree, of the links that work" {
  var network = network_of(6, [(0, 1), (1, 2), (2, 3), (3, 1), (4, 5), (5, 4)])
  network.crash(0)
  network.set_cut(4, true)
  expect links(network) == [1, 3, 5]
}

test "the needed tree of any layout is the model's, after any events" (seed: u32) {
  var rng = random.new(seed), network = Network()
  plan = random_layout(edit rng)
  for id in plan.ids {
    network.add_switch(id, Settings { hello: 1, timeout: 6, max_age: 7 })
  }

  for cable in plan.cables { network.add_link(cable.first, cable.second, cable.cost) }
  for event in plan.events {
    match event.action {
      :crash(node) => network.crash(node)
      :restart(node) => network.restart(node)
      :cut(link) => network.set_cut(link, true)
      :mend(link) => network.set_cut(link, false)
    }
  }

  expect links(network) == model.final_tree(plan).links
}
