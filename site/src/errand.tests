import ./fixtures { at, sample_map }

const east_door = Crossing { door: 0, exit: :east }
const south_door = Crossing { door: 1, exit: :south }

test "a tourist heads for the nearest shop of their own interest" {
  district = District(sample_map)
  expect choose_errand(district, at(8, 5), :shoes, []) == Errand { shop: 0, crossings: [] }
  expect choose_errand(district, at(8, 5), :cake, []) == Errand { shop: 1, crossings: [east_door] }
}

test "a shop that's been tried is passed over, and the one by the bus is the last resort" {
  district = District(sample_map)
  by_the_bus = Errand { shop: 2, crossings: [east_door, south_door] }
  expect choose_errand(district, at(8, 5), :shoes, [0]) == by_the_bus
  expect choose_errand(district, at(8, 5), :shoes, [0, 2]) == by_the_bus
}

test "a leader is near their shop under 45 pixels and at it within 19, once past every door" {
  district = District(sample_map)
  (lobby_shop, front) = (Errand { shop: 0, crossings: [] }, Vector { x: 140.0, y: 106.0 })
  expect [45.0, 44.9, 19.1, 19.0].map(y => lobby_shop.progress(district, front + Vector { y }))
    == [:on_the_way, :near_shop, :near_shop, :at_shop]

  by_a_door = Errand { shop: 0, crossings: [east_door] }
  expect by_a_door.progress(district, front) == :on_the_way
  expect by_a_door.progress(district, at(8, 5)) == :at_door
}
