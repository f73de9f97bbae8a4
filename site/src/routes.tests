import ./fixtures { at, map_of, open_symbols, sample_map, sample_outings }

test "someone is at a door only on the side that leads in, and about as far out as its mat" {
  district = District(sample_map)
  (way, hub, outward, sideways) = each(
    (Crossing { door: 0, exit: :east }, (420.0, 220.0), (-1.0, 0.0), (0.0, 1.0)),
    (Crossing { door: 0, exit: :west }, (420.0, 220.0), (1.0, 0.0), (0.0, 1.0)),
    (Crossing { door: 1, exit: :south }, (1020.0, 340.0), (0.0, -1.0), (1.0, 0.0)),
    (Crossing { door: 1, exit: :north }, (1020.0, 340.0), (0.0, 1.0), (1.0, 0.0)),
  )
  for out in [-76.0, 71.0, 91.0, 93.0] {
    for aside in [-49.0, -47.0, 0.0, 47.0, 49.0] {
      position = Vector {
        x: hub.0 + outward.0 * out + sideways.0 * aside,
        y: hub.1 + outward.1 * out + sideways.1 * aside,
      }

      expect is_at_door(district, way, position) == (70.0 < out < 92.0 and aside.abs() < 48.0)
    }
  }
}

test "a route lists its doors in order, with the side that it leaves each by" {
  district = District(sample_map)
  there = find_route(district, at(5, 5), at(25, 12))
  expect there.crossings == [Crossing { door: 0, exit: :east }, Crossing { door: 1, exit: :south }]
  back = find_route(district, at(25, 12), at(5, 5))
  expect back.crossings == [Crossing { door: 1, exit: :north }, Crossing { door: 0, exit: :west }]
  expect find_route(district, at(1, 3), at(4, 7)) == Route { steps: 7, crossings: [] }
}

// A plain model, from the map's own text. A door is a block of digits, and is crossed by its
// middle.
fn can_stand_on(rows: [Str], column: Int, row: Int) -> Bool {
  symbol_at = rows.get(row)?.bytes.get(column) else return false
  if not symbol_at.is_digit() { return symbol_at == '@' or open_symbols.has(symbol_at) }
  is_in_middle_row = rows[row - 1][column].is_digit() and rows[row + 1][column].is_digit()
  is_in_middle_column = rows[row][column - 1].is_digit() and rows[row][column + 1].is_digit()
  is_at_wall = Compass.all.any(side => rows[row + side.dy][column + side.dx] == 'W')
  (is_in_middle_row or is_in_middle_column) and not is_at_wall
}

fn steps_to_each_tile(map: Str, from: Tile) -> Map<Tile, Int> {
  rows = map.lines()
  var steps = Map<Tile, Int>(), reached: List<Tile> = [from], count = 0
  while not reached.is_empty() {
    for place in reached { steps[place] = count }
    around = reached.flat_map(place => Compass.all.map(side => place.next(side)))
    reached = []
    for place in around {
      is_new = not steps.has(place) and not reached.has(place)
      if is_new and can_stand_on(rows, place.column, place.row) { reached.push(place) }
    }

    count += 1
  }

  steps
}

test "a tour's routes to the shops, from the doors and the bus, are as short as can be" {
  map = map_of(each(sample_outings()))
  district = District(map)
  starts = crossings_of(district).map(way => way.entrance(district)) + [district.stop.center()]
  for start in starts {
    steps = steps_to_each_tile(map, Tile.under(start))
    for shop in district.shops {
      expect find_route(district, start, shop.front()).steps == steps.get(Tile.under(shop.front()))
    }
  }
}

type YardColumn = Int where 12 <= it <= 29
type YardRow = Int where 2 <= it <= 6

test "following waypoints gets round the hedge and the pond without touching them" (
  from: (YardColumn, YardRow),
  to: (YardColumn, YardRow),
) {
  district = District(sample_map)
  is_solid = district.plots.any(plot => {
    plot.terrain.height != :open
      and (plot.area.has(at(from.0, from.1)) or plot.area.has(at(to.0, to.1)))
  })

  if is_solid { return }

  goal = at(to.0, to.1)
  var body = at(from.0, from.1)
  for _ in 0..200 {
    if body == goal { break }
    body = keep_clear(district, body.moved_toward(waypoint(district, body, goal), 6.0))
    expect district.tiles[Tile.under(body).index()].height == :open
  }

  expect body == goal
}

test "a body stays on the map, and out of walls" {
  district = District(sample_map)
  expect keep_clear(district, Vector { x: -5.0, y: 200.0 }) == Vector { x: 11.0, y: 200.0 }
  expect keep_clear(district, Vector { x: 395.0, y: 100.0 }) == Vector { x: 389.0, y: 100.0 }
}
