// These check a plan against the map's own text, and not against how it was drawn.
import ./compass { Compass }
import ./district { Door }
import ./fixtures { low_symbols, open_symbols }
import ./routes { find_route, keep_clear }
import ./vector { Vector }

// The tiles that can be reached from a point, by steps that stay on the given symbols.
fn spread(rows: [Str], from: Vector, symbols: Str, steps: [(Int, Int)]) -> Set<Tile> {
  var reached = Set<Tile>(), waiting: List<Tile> = [Tile.under(from)]
  while waiting.pop() is some(spot) {
    symbol = rows.get(spot.row)?.bytes.get(spot.column) else continue
    if reached.has(spot) or not symbols.has(symbol) { continue }
    reached.add(spot)
    for (x, y) in steps {
      waiting.push(Tile { column: spot.column + x, row: spot.row + y })
    }
  }

  reached
}

fn ground_around(map: Str, point: Vector) -> Set<Tile> {
  spread(map.lines(), point, open_symbols + "@", Compass.all.map(side => (side.dx, side.dy)))
}

// This is more than can be seen, since it goes round corners and between them. Nobody stands in the
// road's two rows, so no line of sight crosses those.
fn sight_around(map: Str, point: Vector) -> Set<Tile> {
  steps = [-1, 0, 1].flat_map(x => [-1, 0, 1].map(y => (x, y)))
  spread(map.lines()[..14], point, open_symbols + low_symbols + "@", steps)
}

pub fn expect_sunday_rules(plan: Plan) {
  tour = plan.tour(60.0)
  expect_sound_district(plan.map, tour.district)
  expect_early_risers(plan.map, tour)
  expect Set.of(tour.tourists).size == tour.tourists.size
  for walker in tour.walkers {
    expect tour.district.is_open(walker.position)
    expect keep_clear(tour.district, walker.position) == walker.position
  }

  at_bus = ground_around(plan.map, tour.district.stop.center())
  nearby = tour.district.shops.filter(shop => at_bus.has(Tile.under(shop.front())))
  for tourist in tour.tourists {
    suitable = tour.district.shops.filter(shop => shop.interest == tourist.interest)
    stop = tour.district.stop.center()
    nearest = suitable.min_by(shop => find_route(tour.district, stop, shop.front()).steps)
    expect nearby.any(shop => shop == nearest)
  }
}

fn expect_sound_district(map: Str, district: District) {
  expect district.doors.size is 3 | 4
  for door in district.doors {
    expect door.capacity is 2..=5 and door.area.width() == 120 and door.area.height() == 120
    for side in door.sides() {
      ground = ground_around(map, door.mouth(side))
      expect ground.has(Tile.under(door.mouth(side) + side.unit() * 40.0))
      expect not ground.has(Tile.under(door.mouth(side.opposite())))
      for spot in sight_around(map, door.mouth(side)) {
        expect ground.has(spot) or not district.is_open(spot.center())
      }
    }
  }

  reached = ground_through_doors(map, district)
  expect reached.size == map.bytes.count(symbol => symbol == '@' or open_symbols.has(symbol))
  expect reached.all(spot => spot.row < 14)
  for shop in district.shops {
    expect reached.has(Tile.under(shop.front()))
    expect shop.area.width() == 120 and shop.area.height() == 80
  }
}

fn ground_through_doors(map: Str, district: District) -> Set<Tile> {
  var reached = Set<Tile>(), waiting: List<Vector> = [district.start]
  while waiting.pop() is some(point) {
    if reached.has(Tile.under(point)) { continue }
    ground = ground_around(map, point)
    for spot in ground { reached.add(spot) }
    for door in district.doors {
      if opens_on(door, ground) { waiting += door.sides().map(side => door.mouth(side)) }
    }
  }

  reached
}

fn opens_on(door: Door, ground: Set<Tile>) -> Bool {
  door.sides().any(side => ground.has(Tile.under(door.mouth(side))))
}

fn expect_early_risers(map: Str, tour: Tour) {
  district = tour.district
  var shops = Set<Int>()
  for line in tour.party.lines[1..] {
    leader = tour.walkers[line.leader()]
    [shop] = leader.shops_tried else panic("the leader hasn't tried just one shop")
    shops.add(shop)
    expect line.people.size == 2 and leader.position == district.shops[shop].front()
    expect district.shops[shop].interest == tour.tourist(line.leader()).interest
    expect not sight_around(map, leader.position).has(Tile.under(district.start))
  }

  expect shops.size == tour.party.lines.size - 1
  expect not dead_end_doors(map, tour).is_empty()
}

// The door of each dead end that has early risers in it.
pub fn dead_end_doors(map: Str, tour: Tour) -> List<Int> {
  district = tour.district
  tour.party.lines[1..].filter_map(line => {
    ground = ground_around(map, tour.walkers[line.leader()].position)
    is_dead_end = district.doors.count(door => opens_on(door, ground)) == 1
      and not ground.has(Tile.under(district.start))
      and not ground.has(Tile.under(district.stop.center()))
    if is_dead_end { district.doors.find_where(door => opens_on(door, ground)) } else { none }
  })
}

test "any plan that fits keeps Sunday's rules" (seed: u32) {
  set_time_limit(120s)
  var rng = random.new(seed)
  for (tourists, pieces) in [(7, 1), (9, 1), (12, 2)] {
    plan = draw_plan(tourists, pieces, edit rng) else continue
    expect plan.tourists.size == tourists and plan.early_shops.size == pieces
    expect_sunday_rules(plan)
  }
}
