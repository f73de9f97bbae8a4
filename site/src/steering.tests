import random
import test_tabs { css, wait }
import ./compass { Compass }
import ./days { Day }
import ./district { District }
import ./fixtures { map_of, sample_outings }
import ./guide_helpers {
  endless_tour, finish_ride, go_to, random_offset, take_doors_toward, tour_before, walk_to,
}
import ./maps
import ./outing { Outing }
import ./page_helpers { open_game, position_of }
import ./party { guide }
import ./press_helpers { Viewport, canal_door, first_crossing, hold_press, point_on_sign }
import ./riding { is_at_door }
import ./routes { Crossing, can_walk, crossings_of }
import ./sundays { TourNumber }
import ./tile { Tile }
import ./wayfinding { toward_ground }

// Each finger has a place of its own in Monday's lobby, too far off to be reached.
table Finger | place: Vector {
  thumb      | Vector { x: 430.0, y: 300.0 }
  index      | Vector { x: 20.0, y: 300.0 }
  middle     | Vector { x: 220.0, y: 500.0 }
}

// A finger or the key goes down if it's up, and up if it's down.
type Gesture = finger(Finger) | up_key | context_menu

const gestures: List<Gesture> =
  Finger.all.map(finger => Gesture.finger(finger)) + [:up_key, :context_menu]

// Each run takes seconds in Chromium, so this draws a few runs of full length.
test "the guide follows the latest finger that's still held, or else the keys" with test_tabs {
  set_time_limit(120s)
  var rng = random.new(u32(each(0..12)))
  tab = open_game()
  tab.set_frame_rate(20)
  map = css(".map")
  var fingers = List<Finger>(), is_key_held = false
  for _ in 0..8 {
    match gestures[rng.below(gestures.size)] {
      :finger(finger) => if fingers.has(finger) {
        tab.finger_up(finger: Int(finger) + 1)
        fingers.retain(other => other != finger)
      } else {
        tab.finger_down(map, finger.place.x, finger.place.y, finger: Int(finger) + 1)
        fingers.push(finger)
      }
      :up_key => {
        if is_key_held { tab.key_up("up") } else { tab.key_down("up") }
        is_key_held = not is_key_held
      }
      :context_menu => tab.fire_event(map, "contextmenu")
    }

    here = position_of(tab, "guide")
    by_keys = if is_key_held { Vector { y: -1.0 } } else { Vector {} }
    wanted = fingers.last().map(finger => (finger.place - here).unit()) else by_keys
    wait(150ms)
    expect (position_of(tab, "guide") - here).unit().distance_to(wanted) < 0.1
  }
}

test "a press that's still, or only trembles, never takes the guide into a door twice" (seed: u32) {
  set_time_limit(120s)
  var rng = random.new(seed)
  (day, viewport) = (Day.all[rng.below(Day.all.size)], Viewport.all[rng.below(Viewport.all.size)])
  outing = each(Outing.day(day), Outing.sunday(1 + rng.below(999)))
  district = District(map_of(outing))
  ways = crossings_of(district)
  way = ways[rng.below(ways.size)]
  var tour = tour_before(outing, way, aside: random_offset(edit rng, 50.0).x)

  // Each press begins where the last left her. Most are near the door, and some are anywhere.
  for reach in [60.0, 100.0, 100.0, 150.0, 600.0] {
    point = district.doors[way.door].area.center() + random_offset(edit rng, reach)
    var press = viewport.press(tour, point), doors = List<Int>()
    (origin, tremble) = (copy press.grip.pixel, [0.0, 3.0][rng.below(2)])
    for _ in 0..16 {
      doors.append(hold_press(edit press, edit tour, viewport, 0.5))
      viewport.move(edit press, tour, origin + random_offset(edit rng, tremble))
    }

    expect Set.of(doors).size == doors.size
  }
}

test "as other fingers come and go, a still one turns a door for just one ride" (seed: u32) {
  set_time_limit(120s)
  var rng = random.new(seed)
  day = Day.all[rng.below(Day.all.size)]
  outing = each(Outing.day(day), Outing.sunday(1 + rng.below(999)))
  district = District(map_of(outing))
  ways = crossings_of(district)
  way = ways[rng.below(ways.size)]
  hub = district.doors[way.door].area.center()
  var tour = tour_before(outing, way)
  var presses: List<Press> = [Viewport.large.press(tour, hub + random_offset(edit rng, 60.0))]
  var rides = 0, rides_turned = Set<Int>()
  for _ in 0..20 {
    if presses.size == 1 or (presses.size == 2 and rng.below(2) == 0) {
      presses.push(Viewport.large.press(tour, hub + random_offset(edit rng, 100.0)))
    } else {
      presses.remove(presses.size - 1)
    }

    for _ in 0..rng.below(80) {
      angle = tour.rotors[way.door].angle_of(0)
      was_inside = tour.party.is_guide_in_door()
      _ = tour.advance(Viewport.large.steer(edit presses, tour), 0.025)
      if not was_inside and tour.party.is_guide_in_door() { rides += 1 }
      if presses.size == 1 and tour.rotors[way.door].angle_of(0) != angle {
        rides_turned.add(rides)
      }
    }
  }

  expect rides_turned.size <= 1
}

// The guide has been taken through a door by a press on its middle, which is still held.
fn after_taking(outing: Outing, way: Crossing) -> (Tour, Press) {
  var tour = tour_before(outing, way)
  var press = Viewport.large.press(tour, tour.district.doors[way.door].area.center())
  expect hold_press(edit press, edit tour, :large, 4.0) == [way.door]
  (tour, press)
}

test "outside any door, a dragged press takes her back just from clear ground on the other side" {
  set_time_limit(120s)
  outing = each(sample_outings())
  district = copy endless_tour(outing).district
  way = each(crossings_of(district))
  (outside, held) = after_taking(outing, way)
  (hub, outward) = (district.doors[way.door].area.center(), way.exit.unit())
  expect (outside.umbrella() - hub).along(outward) > 60.0
  for x in -130..=130 by 20 {
    for y in -130..=130 by 20 {
      offset = Vector { x: F64(x), y: F64(y) }
      is_on_mat = offset.along(outward).abs() < 92.0 and offset.across(outward) < 48.0
      is_clear = district.is_open(hub + offset) and not is_on_mat
      var tour = copy outside, fresh = Viewport.large.press(outside, hub + offset)
      var dragged = copy held
      Viewport.large.drag(edit dragged, tour, hub + offset)
      doors = hold_press(edit dragged, edit tour, :large, 0.5)
      if is_clear and can_walk(district, way.entrance(district), hub + offset) {
        var again = copy outside
        expect doors == hold_press(edit fresh, edit again, :large, 0.5)
        expect tour.umbrella() == again.umbrella()
      } else {
        expect doors.is_empty()
      }
    }
  }
}

test "a press that's dragged back across two doors takes her through both, and then on again" {
  var tour = Tour(maps.saturday, [], 60.0)
  (garden, lobby) = (Vector { x: 1000.0, y: 180.0 }, Vector { x: 200.0, y: 180.0 })
  var press = Viewport.large.press(tour, garden)
  for (goal, doors) in [(garden, [0, 1]), (lobby, [1, 0]), (garden, [0, 1])] {
    Viewport.large.drag(edit press, tour, goal)
    expect hold_press(edit press, edit tour, :large, 10.0) == doors
    expect tour.umbrella().distance_to(goal) < 11.0
  }
}

test "a press that's dragged round through another door can take her through the first again" {
  var tour = tour_before(:day(:friday), Crossing { door: 0, exit: :east })
  (hall, street) = (Vector { x: 500.0, y: 180.0 }, Vector { x: 260.0, y: 420.0 })
  var press = Viewport.large.press(tour, hall), doors = List<Int>()
  for goal in [hall, Vector { x: 500.0, y: 420.0 }, street, Vector { x: 260.0, y: 220.0 }, hall] {
    Viewport.large.drag(edit press, tour, goal)
    doors.append(hold_press(edit press, edit tour, :large, 4.0))
  }

  expect doors == [0, 2, 0] and tour.umbrella().distance_to(hall) < 11.0
}

test "a street that doubles back behind a door isn't the side that she left" {
  var (tour, press) = after_taking(:day(:saturday), Crossing { door: 1, exit: :east })
  Viewport.large.drag(edit press, tour, Vector { x: 200.0, y: 460.0 })
  expect hold_press(edit press, edit tour, :large, 3.0).is_empty()
}

test "a slip off the glass or the doormat onto open ground isn't a drag" {
  (pressed, slipped) = each(
    (Vector { x: 526.0, y: 239.0 }, Vector { x: 517.0, y: 239.0 }),
    (Vector { x: 474.0, y: 256.0 }, Vector { x: 474.0, y: 247.0 }),
  )
  var tour = Tour(maps.monday, [], 60.0)
  var press = Viewport.large.press(tour, pressed)
  expect hold_press(edit press, edit tour, :large, 6.0) == [0]
  Viewport.large.drag(edit press, tour, slipped)
  expect hold_press(edit press, edit tour, :large, 3.0).is_empty()
}

test "a new press takes her back if she was only stepping out, but not if it pushed her round" {
  (handed_over_at, doors) = each((540.0, List<Int>()), (590.0, [0]))
  var tour = Tour(maps.monday, [], 60.0)
  while tour.umbrella().x < handed_over_at { _ = tour.advance(Vector { x: 1.0 }, 0.025) }
  expect tour.party.is_guide_in_door()
  var press = Viewport.large.press(tour, Vector { x: 540.0, y: 300.0 })
  expect hold_press(edit press, edit tour, :large, 6.0) == doors
}

// Any point of a door's square, its sign or its far doormat, and often one at the very edge.
fn random_point_on(district: District, way: Crossing, edit rng: random.Rng) -> Vector {
  if rng.below(3) == 0 {
    return point_on_sign(district, way, random_offset(edit rng, 1.4))
  }

  (nearest, farthest, half_width) = [(-59.9, 59.9, 59.9), (60.1, 91.9, 47.9)][rng.below(2)]
  share = random_offset(edit rng, 0.7)
  along = nearest + (farthest - nearest) * (share.x + 0.5).clamp(0.0, 1.0)
  aside = half_width * (share.y * 2.0).clamp(-1.0, 1.0)
  district.doors[way.door].area.center()
    + way.exit.unit() * along
    + Compass.all[(Int(way.exit) + 1) % 4].unit() * aside
}

test "from every square that leads to a door, a press on it takes the guide through it first" {
  set_time_limit(120s)
  var tour = endless_tour(each(sample_outings()))
  district = copy tour.district
  (way, viewport) = (each(crossings_of(district)), each(Viewport.all))
  var rng = random.new(u32(Int(viewport)))
  for index in 0..district.tiles.size {
    square = Tile { column: index % tile.columns, row: index / tile.columns }.center()
    if not district.is_open(square) or district.stop.has(square) { continue }
    if not can_walk(district, square, way.entrance(district)) { continue }

    // She's brought to some point of the square, but stopped short of going into a door there.
    spot = square + random_offset(edit rng, 19.0)
    if not can_walk(district, tour.umbrella(), spot) { take_doors_toward(edit tour, spot) }
    loop {
      step = toward_ground(district, tour.umbrella(), spot)
      if step == Vector {} or tour.crossing_wanted(guide, step) is not none { break }
      _ = tour.advance(step, 0.025)
    }

    press = viewport.press(tour, random_point_on(district, way, edit rng))
    expect first_crossing(press, tour, viewport) == way
  }
}

test "a press that's dragged onto a door means it, and slips as the map scrolls don't give it up" {
  set_time_limit(120s)
  (viewport, side) = (each(Viewport.all), each(Compass.all))
  var tour = endless_tour(:day(:wednesday))
  var press = viewport.press(tour, tour.umbrella())
  viewport.drag(edit press, tour, canal_door + side.unit() * 58.0)
  origin = copy press.grip.pixel
  for slip in [9.9, -9.9, 9.9] {
    expect hold_press(edit press, edit tour, viewport, 1.0).is_empty()
    viewport.move(edit press, tour, origin + side.unit() * slip)
  }

  expect first_crossing(press, tour, viewport) == Crossing { door: 0, exit: :east }
}

// A sign is wider than its wall, so its ends lie over open ground on both sides of the door.
test "a press on any part of a sign takes her through once, and a drag onto it isn't a way back" {
  set_time_limit(120s)
  outing = each(sample_outings())
  district = copy endless_tour(outing).district
  way = each(crossings_of(district))
  (before, (outside, held)) = (tour_before(outing, way), after_taking(outing, way))
  for x in [-1.0, 0.0, 1.0] {
    for y in [-1.0, 0.0, 1.0] {
      point = point_on_sign(district, way, Vector { x, y })
      var tour = copy before, press = Viewport.large.press(before, point)
      expect hold_press(edit press, edit tour, :large, 5.0) == [way.door]
      expect is_at_door(district, way.reversed(), tour.umbrella())

      var later = copy outside, dragged = copy held
      Viewport.large.drag(edit dragged, later, point)
      expect hold_press(edit dragged, edit later, :large, 2.0).is_empty()
      expect later.umbrella() == outside.umbrella()
    }
  }
}

test "once the guide is through a door that lay between, she finds her way to the one pressed" {
  var tour = tour_before(:day(:tuesday), Crossing { door: 0, exit: :east })
  var press = Viewport.large.press(tour, Vector { x: each(765.0, 900.0), y: 375.0 })
  expect hold_press(edit press, edit tour, :large, 12.0) == [0, 1]
}

test "once the guide is through its door, a still finger steers by what's under it" {
  var tour = endless_tour(:day(:tuesday))
  var press = Viewport.upright.press(tour, Vector { x: 380.0, y: 180.0 })
  expect hold_press(edit press, edit tour, :upright, 10.0) == [0]
  expect tour.umbrella().x == 789.0
}

test "a door that scrolls under a still finger isn't meant by it" {
  var tour = endless_tour(:day(:wednesday))
  go_to(edit tour, Vector { x: 300.0, y: 340.0 })
  var press = Viewport.upright.press(tour, Vector { x: 400.0, y: 180.0 })
  walk_to(edit tour, Vector { x: 490.0, y: 340.0 })
  Viewport.upright.move(edit press, tour, press.grip.pixel + Vector { x: 3.0 })
  expect tour.district.doors[0].area.has(press.point(Viewport.upright.camera(tour)))
  expect hold_press(edit press, edit tour, :upright, 10.0).is_empty()
}

test "a finger means its door while another steers, until the guide is through that door" {
  (other_place, way) = each(
    (Vector { x: 300.0, y: 500.0 }, Crossing { door: 0, exit: :east }),
    (Vector { x: 700.0, y: 460.0 }, Crossing { door: 0, exit: :west }),
  )
  var tour = endless_tour(:day(:wednesday))
  var presses = [canal_door, other_place].map(place => Viewport.large.press(tour, place))
  hold_presses(edit presses, edit tour, 5)
  expect first_crossing(presses[0], tour, :large) == way

  // The other takes her through it, and leaves her against the wall.
  Viewport.large.drag(edit presses[1], tour, canal_door)
  hold_presses(edit presses, edit tour, 12)
  walk_to(edit tour, Vector { x: 580.0, y: 340.0 } + way.exit.unit() * 40.0)
  expect first_crossing(presses[0], tour, :large) is none
}

fn hold_presses(edit presses: List<Press>, edit tour: Tour, seconds: Int) {
  for _ in 0..seconds * 40 {
    _ = tour.advance(Viewport.large.steer(edit presses, tour), 0.025)
  }
}

// A hand drags in many small moves. This leaves the guide where she is.
fn Viewport.slide(self, edit press: Press, edit tour: Tour, point: Vector) {
  pixel = @pixel_of(tour, point)
  while press.grip.pixel != pixel {
    @move(edit press, tour, press.grip.pixel.moved_toward(pixel, 1.5))
    _ = tour.advance(Vector {}, 0.025)
  }
}

test "a gradual drag goes by where it ends, however near that is to a door's edge" {
  (viewport, length) = (each(Viewport.all), F64(each(20..35)))
  (side, door) = each((1.0, some(0)), (-1.0, none))
  edge = Vector { x: 580.0, y: 240.0 }
  var tour = endless_tour(:day(:wednesday))
  var press = viewport.press(tour, edge + Vector { y: side * length })
  viewport.slide(edit press, edit tour, edge - Vector { y: side })
  expect press.door_meant == door
}

test "a slip is measured from where a gradual drag ended" {
  set_time_limit(120s)
  (viewport, length) = (each(Viewport.all), F64(each(20..35)))
  end = canal_door + Vector { x: -58.0 }
  var tour = endless_tour(:day(:wednesday))
  var press = viewport.press(tour, end + Vector { x: length })
  viewport.slide(edit press, edit tour, end)
  expect hold_press(edit press, edit tour, viewport, 1.0).is_empty()
  viewport.move(edit press, tour, press.grip.pixel + Vector { x: -9.9 })
  expect first_crossing(press, tour, viewport) == Crossing { door: 0, exit: :east }
}

test "a finger that trembles from the moment that it's dragged onto a door goes on meaning it" {
  (viewport, side) = (each(Viewport.all), each(Compass.all))
  var tour = endless_tour(:day(:wednesday)), rng = random.new(1)
  var press = viewport.press(tour, tour.umbrella())
  viewport.slide(edit press, edit tour, canal_door + side.unit() * 54.0)
  origin = copy press.grip.pixel
  for _ in 0..80 {
    expect hold_press(edit press, edit tour, viewport, 0.02).is_empty()
    viewport.move(edit press, tour, origin + random_offset(edit rng, 3.0))
  }

  expect first_crossing(press, tour, viewport) == Crossing { door: 0, exit: :east }
}

test "a press that has come round by another door can be dragged onto the first again" {
  var (tour, press) = after_taking(:day(:friday), Crossing { door: 0, exit: :east })
  (upper, lower) = (Vector { x: 380.0, y: 180.0 }, Vector { x: 380.0, y: 420.0 })
  for (point, door) in [(lower, 2), (upper, 0), (lower, 2)] {
    Viewport.large.drag(edit press, tour, point)
    expect hold_press(edit press, edit tour, :large, 10.0) == [door]
  }
}

// Keys leave her against walls, on doormats and partway round doors, with tourists using them too.
test "wherever erratic play leaves her, a press takes her through a door in reach" (
  day: Day,
  number: TourNumber,
  viewport: Viewport,
  seed: u32,
) {
  set_time_limit(120s)
  outing = each(Outing.day(day), Outing.sunday(number))
  var rng = random.new(seed), tour = endless_tour(outing, tourists: outing.tour().tourists)
  district = copy tour.district
  for _ in 0..6 {
    goal = district.doors[rng.below(district.doors.size)].area.center()
    keys = goal + random_offset(edit rng, 80.0) - tour.umbrella()
    for _ in 0..rng.below(160) { _ = tour.advance(keys, 0.025) }
    if tour.ending is not none { return }

    // She has to finish any ride that she's in, so her reach is from the end of it.
    var outside = copy tour
    finish_ride(edit outside)
    ways = crossings_of(district).filter(way => {
      way.door != tour.party.guide_ride()?.compartment.door
        and can_walk(district, outside.umbrella(), way.entrance(district))
    })

    if ways.is_empty() { continue }
    way = ways[rng.below(ways.size)]
    press = viewport.press(tour, random_point_on(district, way, edit rng))
    expect first_crossing(press, outside, viewport) == way
  }
}
