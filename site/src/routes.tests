import ./fixtures { at, sample_map }

test "a route lists its doors in order, with the side that it leaves each by" {
  district = District(sample_map)
  there = find_route(district, at(5, 5), at(25, 12))
  expect there.crossings == [Crossing { door: 0, exit: :east }, Crossing { door: 1, exit: :south }]
  back = find_route(district, at(25, 12), at(5, 5))
  expect back.crossings == [Crossing { door: 1, exit: :north }, Crossing { door: 0, exit: :west }]
  expect find_route(district, at(1, 3), at(4, 7)) == Route { steps: 7, crossings: [] }
}

type YardColumn = Int where 12 <= it <= 29
type YardRow = Int where 2 <= it <= 6

test "following waypoints gets round the hedge and the pond without touching them" (
  from: (YardColumn, YardRow),
  to: (YardColumn, YardRow),
) {
  district = District(sample_map)
  is_solid = district.plots.any(plot => {
    plot.terrain.height != :open
      and (plot.area.has(at(from.0, from.1)) or plot.area.has(at(to.0, to.1)))
  })

  if is_solid { return }

  goal = at(to.0, to.1)
  var body = at(from.0, from.1)
  for _ in 0..200 {
    if body == goal { break }
    body = keep_clear(district, body.moved_toward(waypoint(district, body, goal), 6.0))
    expect district.tiles[Tile.under(body).index()].height == :open
  }

  expect body == goal
}

test "a body stays on the map, and out of walls" {
  district = District(sample_map)
  expect keep_clear(district, Vector { x: -5.0, y: 200.0 }) == Vector { x: 11.0, y: 200.0 }
  expect keep_clear(district, Vector { x: 395.0, y: 100.0 }) == Vector { x: 389.0, y: 100.0 }
}
