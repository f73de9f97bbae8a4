import random
import ./compass { Compass }
import ./days { Day }
import ./district { District }
import ./fixtures { sample_outings }
import ./guide_helpers {
  endless_tour, finish_ride, go_to, random_offset, take_doors_toward, tour_before, walk_to,
}
import ./outing { Outing }
import ./party { guide }
import ./press_helpers { Viewport, canal_door, first_crossing, hold_press, point_on_sign }
import ./routes { Crossing, can_walk, crossings_of }
import ./sundays { TourNumber }
import ./tile { Tile }
import ./wayfinding { toward_ground }

// Any point of a door's square, its sign or its far doormat, and often one at the very edge.
fn random_point_on(district: District, way: Crossing, edit rng: random.Rng) -> Vector {
  if rng.below(3) == 0 {
    return point_on_sign(district, way, random_offset(edit rng, 1.4))
  }

  (nearest, farthest, half_width) = [(-59.9, 59.9, 59.9), (60.1, 91.9, 47.9)][rng.below(2)]
  share = random_offset(edit rng, 0.7)
  along = nearest + (farthest - nearest) * (share.x + 0.5).clamp(0.0, 1.0)
  aside = half_width * (share.y * 2.0).clamp(-1.0, 1.0)
  district.doors[way.door].area.center()
    + way.exit.unit() * along
    + Compass.all[(Int(way.exit) + 1) % 4].unit() * aside
}

test "from every square that leads to a door, a press on it takes the guide through it first" {
  set_time_limit(120s)
  var tour = endless_tour(each(sample_outings()))
  district = copy tour.district
  (way, viewport) = (each(crossings_of(district)), each(Viewport.all))
  var rng = random.new(u32(Int(viewport)))
  for index in 0..district.tiles.size {
    square = Tile { column: index % tile.columns, row: index / tile.columns }.center()
    if not district.is_open(square) or district.stop.has(square) { continue }
    if not can_walk(district, square, way.entrance(district)) { continue }

    // She's brought to some point of the square, but stopped short of going into a door there.
    spot = square + random_offset(edit rng, 19.0)
    if not can_walk(district, tour.umbrella(), spot) { take_doors_toward(edit tour, spot) }
    loop {
      step = toward_ground(district, tour.umbrella(), spot)
      if step == Vector {} or tour.crossing_wanted(guide, step) is not none { break }
      _ = tour.advance(step, 0.025)
    }

    press = viewport.press(tour, random_point_on(district, way, edit rng))
    expect first_crossing(press, tour, viewport) == way
  }
}

// Keys leave her against walls, on doormats and partway round doors, with tourists using them too.
test "wherever erratic play leaves her, a press takes her through a door in reach" (
  day: Day,
  number: TourNumber,
  viewport: Viewport,
  seed: u32,
) {
  set_time_limit(120s)
  outing = each(Outing.day(day), Outing.sunday(number))
  var rng = random.new(seed), tour = endless_tour(outing, tourists: outing.tour().tourists)
  district = copy tour.district
  for _ in 0..6 {
    goal = district.doors[rng.below(district.doors.size)].area.center()
    keys = goal + random_offset(edit rng, 80.0) - tour.umbrella()
    for _ in 0..rng.below(160) { _ = tour.advance(keys, 0.025) }
    if tour.ending is not none { return }

    // She has to finish any ride that she's in, so her reach is from the end of it.
    var outside = copy tour
    finish_ride(edit outside)
    ways = crossings_of(district).filter(way => {
      way.door != tour.party.guide_ride()?.compartment.door
        and can_walk(district, outside.umbrella(), way.entrance(district))
    })

    if ways.is_empty() { continue }
    way = ways[rng.below(ways.size)]
    press = viewport.press(tour, random_point_on(district, way, edit rng))
    expect first_crossing(press, outside, viewport) == way
  }
}

test "once the guide is through a door that lay between, she finds her way to the one pressed" {
  var tour = tour_before(:day(:tuesday), Crossing { door: 0, exit: :east })
  var press = Viewport.large.press(tour, Vector { x: each(765.0, 900.0), y: 375.0 })
  expect hold_press(edit press, edit tour, :large, 12.0) == [0, 1]
}

test "once the guide is through its door, a still finger steers by what's under it" {
  var tour = endless_tour(:day(:tuesday))
  var press = Viewport.upright.press(tour, Vector { x: 380.0, y: 180.0 })
  expect hold_press(edit press, edit tour, :upright, 10.0) == [0]
  expect tour.umbrella().x == 789.0
}

test "a door that scrolls under a still finger isn't meant by it" {
  var tour = endless_tour(:day(:wednesday))
  go_to(edit tour, Vector { x: 300.0, y: 340.0 })
  var press = Viewport.upright.press(tour, Vector { x: 400.0, y: 180.0 })
  walk_to(edit tour, Vector { x: 490.0, y: 340.0 })
  Viewport.upright.move(edit press, tour, press.grip.pixel + Vector { x: 3.0 })
  expect tour.district.doors[0].area.has(press.point(Viewport.upright.camera(tour)))
  expect hold_press(edit press, edit tour, :upright, 10.0).is_empty()
}

fn hold_presses(edit presses: List<Press>, edit tour: Tour, seconds: Int) {
  for _ in 0..seconds * 40 {
    _ = tour.advance(Viewport.large.steer(edit presses, tour), 0.025)
  }
}

test "a finger means its door while another steers, until the guide is through that door" {
  (other_place, way) = each(
    (Vector { x: 300.0, y: 500.0 }, Crossing { door: 0, exit: :east }),
    (Vector { x: 700.0, y: 460.0 }, Crossing { door: 0, exit: :west }),
  )
  var tour = endless_tour(:day(:wednesday))
  var presses = [canal_door, other_place].map(place => Viewport.large.press(tour, place))
  hold_presses(edit presses, edit tour, 5)
  expect first_crossing(presses[0], tour, :large) == way

  // The other takes her through it, and leaves her against the wall.
  Viewport.large.drag(edit presses[1], tour, canal_door)
  hold_presses(edit presses, edit tour, 12)
  walk_to(edit tour, Vector { x: 580.0, y: 340.0 } + way.exit.unit() * 40.0)
  expect first_crossing(presses[0], tour, :large) is none
}
