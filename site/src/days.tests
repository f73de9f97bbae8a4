import ./autopilot
import ./routes { find_route, keep_clear }
import ./sight
import ./tile { Tile }
import ./tour { longest_step }
import ./vector { Vector }

// Each tourist who's sent to the back costs the autopilot as long as a quick player would take.
fn played(day: Day, does_reorder: Bool) -> Tour {
  var tour = day.tour()
  while tour.ending is none {
    if does_reorder and autopilot.wants_to_reorder(tour) {
      _ = tour.send_to_back()
      for _ in 0..20 { _ = tour.advance(Vector {}, longest_step) }
    } else {
      _ = tour.advance(autopilot.heading(tour), longest_step)
    }
  }

  tour
}

test "each day can be won without ever reordering the line" {
  day = each(Day.all)
  expect played(day, false).ending == :all_aboard
}

test "each day's par can be met" {
  day = each(Day.all)
  expect played(day, true).seconds <= F64(day.par)
}

test "each day's doors hold the numbers that are drawn on its map" {
  expect Day.all.map(day => day.tour().party.capacities)
    == [[4], [4, 3], [5, 3], [4, 4], [2, 4, 2], [5, 4, 4]]
}

test "each day has its own time limit" {
  expect Day.all.map(day => day.tour().seconds_left()) == [60.0, 75.0, 75.0, 80.0, 90.0, 120.0]
}

test "every tourist has a shop on the bus's side of the last door" {
  day = each(Day.all)
  tour = day.tour()
  stop = tour.district.stop.center()
  nearby = tour.district.shops.filter(
    shop => find_route(tour.district, stop, shop.front()).crossings.is_empty()
  )
  for tourist in tour.tourists { expect nearby.any(shop => shop.interest == tourist.interest) }
}

test "there's room at the start, at each shop and on both sides of each door" {
  day = each(Day.all)
  tour = day.tour()
  expect tour.walkers.all(walker => keep_clear(tour.district, walker.position) == walker.position)
  expect tour.district.shops.all(shop => tour.district.is_open(shop.front()))
  for door in tour.district.doors {
    expect door.area.width() == 120 and door.area.height() == 120
    for side in door.sides() {
      expect tour.district.is_open(door.mouth(side))
      expect tour.district.is_open(door.mouth(side) + side.unit() * 40.0)
    }
  }
}

// A leader who rejoined from beyond a door would have no way to reach the line.
test "nobody can see the umbrella from the other side of a door" {
  day = each(Day.all)
  district = day.tour().district
  centers = List.filled_by(district.tiles.size, i => Tile { column: i % 30, row: i / 30 }.center())
  places = centers.filter(point => district.is_open(point))
  doors_to_bus =
    places.map(point => find_route(district, point, district.stop.center()).crossings.size)
  for i, here in places {
    for j, there in places {
      if doors_to_bus[i] == doors_to_bus[j] or here.distance_to(there) > sight.range + 60.0 {
        continue
      }

      expect not district.is_in_view(here, there)
    }
  }
}
