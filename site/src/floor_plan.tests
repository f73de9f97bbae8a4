test "a floor plan has three or four whole doors, which lead to all of its places" (seed: u32) {
  var rng = random.new(seed)
  plan = draw_floor_plan(edit rng) else return
  expect plan.doors.size is 3 | 4
  expect plan.sketch.map().bytes.count(symbol => symbol is '2'..='5') == plan.doors.size * 9

  var reached = Set.of([0])
  for _ in plan.doors {
    for (one, other) in plan.doors {
      if reached.has(one) { reached.add(other) }
      if reached.has(other) { reached.add(one) }
    }
  }

  expect reached.size == plan.sketch.place_count
}
