import random
import ./days { Day }
import ./fixtures { map_of, sample_outings }
import ./guide_helpers { endless_tour, random_offset, tour_before }
import ./maps
import ./outing { Outing }
import ./press { Press }
import ./press_helpers { Viewport, hold_press, point_on_sign }
import ./routes { Crossing, can_walk, crossings_of, is_at_door }
import ./tour { Tour }

test "a press that's still, or only trembles, never takes the guide into a door twice" (seed: u32) {
  set_time_limit(120s)
  var rng = random.new(seed)
  (day, viewport) = (Day.all[rng.below(Day.all.size)], Viewport.all[rng.below(Viewport.all.size)])
  outing = each(Outing.day(day), Outing.sunday(1 + rng.below(999)))
  district = District(map_of(outing))
  ways = crossings_of(district)
  way = ways[rng.below(ways.size)]
  var tour = tour_before(outing, way, aside: random_offset(edit rng, 50.0).x)

  // Each press begins where the last left her. Most are near the door, and some are anywhere.
  for reach in [60.0, 100.0, 100.0, 150.0, 600.0] {
    point = district.doors[way.door].area.center() + random_offset(edit rng, reach)
    var press = viewport.press(tour, point), doors = List<Int>()
    (origin, tremble) = (copy press.grip.pixel, [0.0, 3.0][rng.below(2)])
    for _ in 0..16 {
      doors.append(hold_press(edit press, edit tour, viewport, 0.5))
      viewport.move(edit press, tour, origin + random_offset(edit rng, tremble))
    }

    expect Set.of(doors).size == doors.size
  }
}

test "as other fingers come and go, a still one turns a door for just one ride" (seed: u32) {
  set_time_limit(120s)
  var rng = random.new(seed)
  day = Day.all[rng.below(Day.all.size)]
  outing = each(Outing.day(day), Outing.sunday(1 + rng.below(999)))
  district = District(map_of(outing))
  ways = crossings_of(district)
  way = ways[rng.below(ways.size)]
  hub = district.doors[way.door].area.center()
  var tour = tour_before(outing, way)
  var presses: List<Press> = [Viewport.large.press(tour, hub + random_offset(edit rng, 60.0))]
  var rides = 0, rides_turned = Set<Int>()
  for _ in 0..20 {
    if presses.size == 1 or (presses.size == 2 and rng.below(2) == 0) {
      presses.push(Viewport.large.press(tour, hub + random_offset(edit rng, 100.0)))
    } else {
      presses.remove(presses.size - 1)
    }

    for _ in 0..rng.below(80) {
      angle = tour.rotors[way.door].angle_of(0)
      was_inside = tour.party.is_guide_in_door()
      _ = tour.advance(Viewport.large.steer(edit presses, tour), 0.025)
      if not was_inside and tour.party.is_guide_in_door() { rides += 1 }
      if presses.size == 1 and tour.rotors[way.door].angle_of(0) != angle {
        rides_turned.add(rides)
      }
    }
  }

  expect rides_turned.size <= 1
}

test "a new press takes her back if she was only stepping out, but not if it pushed her round" {
  (handed_over_at, doors) = each((540.0, List<Int>()), (590.0, [0]))
  var tour = Tour(maps.monday, [], 60.0)
  while tour.umbrella().x < handed_over_at { _ = tour.advance(Vector { x: 1.0 }, 0.025) }
  expect tour.party.is_guide_in_door()
  var press = Viewport.large.press(tour, Vector { x: 540.0, y: 300.0 })
  expect hold_press(edit press, edit tour, :large, 6.0) == doors
}

test "a slip off the glass or the doormat onto open ground isn't a drag" {
  (pressed, slipped) = each(
    (Vector { x: 526.0, y: 239.0 }, Vector { x: 517.0, y: 239.0 }),
    (Vector { x: 474.0, y: 256.0 }, Vector { x: 474.0, y: 247.0 }),
  )
  var tour = Tour(maps.monday, [], 60.0)
  var press = Viewport.large.press(tour, pressed)
  expect hold_press(edit press, edit tour, :large, 6.0) == [0]
  Viewport.large.drag(edit press, tour, slipped)
  expect hold_press(edit press, edit tour, :large, 3.0).is_empty()
}

// The guide has been taken through a door by a press on its middle, which is still held.
fn after_taking(outing: Outing, way: Crossing) -> (Tour, Press) {
  var tour = tour_before(outing, way)
  var press = Viewport.large.press(tour, tour.district.doors[way.door].area.center())
  expect hold_press(edit press, edit tour, :large, 4.0) == [way.door]
  (tour, press)
}

test "outside any door, a dragged press takes her back just from clear ground on the other side" {
  set_time_limit(120s)
  outing = each(sample_outings())
  district = copy endless_tour(outing).district
  way = each(crossings_of(district))
  (outside, held) = after_taking(outing, way)
  (hub, outward) = (district.doors[way.door].area.center(), way.exit.unit())
  expect (outside.umbrella() - hub).along(outward) > 60.0
  for x in -130..=130 by 20 {
    for y in -130..=130 by 20 {
      offset = Vector { x: F64(x), y: F64(y) }
      is_on_mat = offset.along(outward).abs() < 92.0 and offset.across(outward) < 48.0
      is_clear = district.is_open(hub + offset) and not is_on_mat
      var tour = copy outside, fresh = Viewport.large.press(outside, hub + offset)
      var dragged = copy held
      Viewport.large.drag(edit dragged, tour, hub + offset)
      doors = hold_press(edit dragged, edit tour, :large, 0.5)
      if is_clear and can_walk(district, way.entrance(district), hub + offset) {
        var again = copy outside
        expect doors == hold_press(edit fresh, edit again, :large, 0.5)
        expect tour.umbrella() == again.umbrella()
      } else {
        expect doors.is_empty()
      }
    }
  }
}

test "a street that doubles back behind a door isn't the side that she left" {
  var (tour, press) = after_taking(:day(:saturday), Crossing { door: 1, exit: :east })
  Viewport.large.drag(edit press, tour, Vector { x: 200.0, y: 460.0 })
  expect hold_press(edit press, edit tour, :large, 3.0).is_empty()
}

// A sign is wider than its wall, so its ends lie over open ground on both sides of the door.
test "a press on any part of a sign takes her through once, and a drag onto it isn't a way back" {
  set_time_limit(120s)
  outing = each(sample_outings())
  district = copy endless_tour(outing).district
  way = each(crossings_of(district))
  (before, (outside, held)) = (tour_before(outing, way), after_taking(outing, way))
  for x in [-1.0, 0.0, 1.0] {
    for y in [-1.0, 0.0, 1.0] {
      point = point_on_sign(district, way, Vector { x, y })
      var tour = copy before, press = Viewport.large.press(before, point)
      expect hold_press(edit press, edit tour, :large, 5.0) == [way.door]
      expect is_at_door(district, way.reversed(), tour.umbrella())

      var later = copy outside, dragged = copy held
      Viewport.large.drag(edit dragged, later, point)
      expect hold_press(edit dragged, edit later, :large, 2.0).is_empty()
      expect later.umbrella() == outside.umbrella()
    }
  }
}

test "a press that's dragged back across two doors takes her through both, and then on again" {
  var tour = Tour(maps.saturday, [], 60.0)
  (garden, lobby) = (Vector { x: 1000.0, y: 180.0 }, Vector { x: 200.0, y: 180.0 })
  var press = Viewport.large.press(tour, garden)
  for (goal, doors) in [(garden, [0, 1]), (lobby, [1, 0]), (garden, [0, 1])] {
    Viewport.large.drag(edit press, tour, goal)
    expect hold_press(edit press, edit tour, :large, 10.0) == doors
    expect tour.umbrella().distance_to(goal) < 11.0
  }
}

test "a press that's dragged round through another door can take her through the first again" {
  var tour = tour_before(:day(:friday), Crossing { door: 0, exit: :east })
  (hall, street) = (Vector { x: 500.0, y: 180.0 }, Vector { x: 260.0, y: 420.0 })
  var press = Viewport.large.press(tour, hall), doors = List<Int>()
  for goal in [hall, Vector { x: 500.0, y: 420.0 }, street, Vector { x: 260.0, y: 220.0 }, hall] {
    Viewport.large.drag(edit press, tour, goal)
    doors.append(hold_press(edit press, edit tour, :large, 4.0))
  }

  expect doors == [0, 2, 0] and tour.umbrella().distance_to(hall) < 11.0
}

test "a press that has come round by another door can be dragged onto the first again" {
  var (tour, press) = after_taking(:day(:friday), Crossing { door: 0, exit: :east })
  (upper, lower) = (Vector { x: 380.0, y: 180.0 }, Vector { x: 380.0, y: 420.0 })
  for (point, door) in [(lower, 2), (upper, 0), (lower, 2)] {
    Viewport.large.drag(edit press, tour, point)
    expect hold_press(edit press, edit tour, :large, 10.0) == [door]
  }
}
