import random
import test_tabs { css, wait }
import ./days { Day }
import ./district { District }
import ./fixtures { map_of, sample_outings }
import ./guide_helpers {
  endless_tour, finish_ride, go_to, random_offset, take_doors_toward, tour_before, walk_to,
}
import ./maps
import ./outing { Outing }
import ./page_helpers { open_game, position_of }
import ./riding { is_at_door }
import ./sundays { TourNumber }
import ./tile { Tile }

// Each finger has a place of its own in Monday's lobby, too far off to be reached.
table Finger | place: Vector {
  thumb      | Vector { x: 430.0, y: 300.0 }
  index      | Vector { x: 20.0, y: 300.0 }
  middle     | Vector { x: 220.0, y: 500.0 }
}

// A finger or the key goes down if it's up, and up if it's down.
type Gesture = finger(Finger) | up_key | context_menu

const gestures: List<Gesture> =
  Finger.all.map(finger => Gesture.finger(finger)) + [:up_key, :context_menu]

// Each run takes seconds in Chromium, so this draws a few runs of full length.
test "the guide follows the latest finger that's still held, or else the keys" with test_tabs {
  set_time_limit(120s)
  var rng = random.new(u32(each(0..12)))
  tab = open_game()
  tab.set_frame_rate(20)
  map = css(".map")
  var fingers = List<Finger>(), is_key_held = false
  for _ in 0..8 {
    match gestures[rng.below(gestures.size)] {
      :finger(finger) => if fingers.has(finger) {
        tab.finger_up(finger: Int(finger) + 1)
        fingers.retain(other => other != finger)
      } else {
        tab.finger_down(map, finger.place.x, finger.place.y, finger: Int(finger) + 1)
        fingers.push(finger)
      }
      :up_key => {
        if is_key_held { tab.key_up("up") } else { tab.key_down("up") }
        is_key_held = not is_key_held
      }
      :context_menu => tab.fire_event(map, "contextmenu")
    }

    here = position_of(tab, "guide")
    by_keys = if is_key_held { Vector { y: -1.0 } } else { Vector {} }
    wanted = fingers.last().map(finger => (finger.place - here).unit()) else by_keys
    wait(150ms)
    expect (position_of(tab, "guide") - here).unit().distance_to(wanted) < 0.1
  }
}

// A phone's map scrolls as the guide walks, so a press that's held still moves over it.
table Screen | window: (Int, Int) | frame: Vector {
  large      | (1280, 800)        | Vector { x: 1280.0, y: 620.0 }
  upright    | (390, 800)         | Vector { x: 390.0, y: 560.0 }
  sideways   | (800, 390)         | Vector { x: 800.0, y: 270.0 }
}

fn Screen.camera(self, tour: Tour) -> Camera { Camera.following(tour.umbrella(), @window) }

fn Screen.pixel_of(self, tour: Tour, point: Vector) -> Vector {
  camera = @camera(tour)
  scale = min(@frame.x / camera.size.x, @frame.y / camera.size.y)
  @frame / 2.0 + (point - camera.corner - camera.size / 2.0) * scale
}

fn Screen.press(self, tour: Tour, point: Vector) -> Pointer {
  Pointer(1, @pixel_of(tour, point), @frame, tour, @camera(tour))
}

fn Screen.drag(self, edit press: Pointer, tour: Tour, point: Vector) {
  press.move_to(@pixel_of(tour, point), tour, @camera(tour))
}

// A mouse that's held down in a large window, for other modules' tests.
pub type Mouse { presses: List<Pointer> }

pub fn Mouse.new(tour: Tour, point: Vector) -> Mouse {
  Mouse { presses: [Screen.large.press(tour, point)] }
}

pub fn Mouse.heading(edit self, tour: Tour) -> Vector {
  by_latest(edit @presses, tour, Screen.large.camera(tour))
}

// Holds a press, and returns the doors that it takes her into, in order.
fn hold(edit press: Pointer, edit tour: Tour, screen: Screen, seconds: F64) -> List<Int> {
  var doors = List<Int>(), presses: List<Pointer> = [press]
  until = tour.seconds + seconds
  while tour.seconds < until and tour.ending is none {
    was_inside = tour.party.is_guide_in_door()
    _ = tour.advance(by_latest(edit presses, tour, screen.camera(tour)), 0.025)
    if not was_inside and tour.party.guide_ride() is some(ride) {
      doors.push(ride.compartment.door)
    }
  }

  press = copy presses[0]
  doors
}

test "a press that's still, or only trembles, never takes the guide into a door twice" (seed: u32) {
  set_time_limit(120s)
  var rng = random.new(seed)
  (day, screen) = (Day.all[rng.below(Day.all.size)], Screen.all[rng.below(Screen.all.size)])
  outing = each(Outing.day(day), Outing.sunday(1 + rng.below(999)))
  district = District(map_of(outing))
  ways = crossings_of(district)
  way = ways[rng.below(ways.size)]
  var tour = tour_before(outing, way, aside: random_offset(edit rng, 50.0).x)

  // Each press begins where the last left her. Most are near the door, and some are anywhere.
  for reach in [60.0, 100.0, 100.0, 150.0, 600.0] {
    point = district.doors[way.door].area.center() + random_offset(edit rng, reach)
    var press = screen.press(tour, point), doors = List<Int>()
    (origin, tremble) = (copy press.pixel, [0.0, 3.0][rng.below(2)])
    for _ in 0..16 {
      doors.append(hold(edit press, edit tour, screen, 0.5))
      press.move_to(origin + random_offset(edit rng, tremble), tour, screen.camera(tour))
    }

    expect Set.of(doors).size == doors.size
  }
}

test "as other fingers come and go, a still one turns a door for just one ride" (seed: u32) {
  set_time_limit(120s)
  var rng = random.new(seed)
  day = Day.all[rng.below(Day.all.size)]
  outing = each(Outing.day(day), Outing.sunday(1 + rng.below(999)))
  district = District(map_of(outing))
  ways = crossings_of(district)
  way = ways[rng.below(ways.size)]
  hub = district.doors[way.door].area.center()
  var tour = tour_before(outing, way)
  var presses: List<Pointer> = [Screen.large.press(tour, hub + random_offset(edit rng, 60.0))]
  var rides = 0, rides_turned = Set<Int>()
  for _ in 0..20 {
    if presses.size == 1 or (presses.size == 2 and rng.below(2) == 0) {
      presses.push(Screen.large.press(tour, hub + random_offset(edit rng, 100.0)))
    } else {
      presses.remove(presses.size - 1)
    }

    for _ in 0..rng.below(80) {
      angle = tour.rotors[way.door].angle_of(0)
      was_inside = tour.party.is_guide_in_door()
      _ = tour.advance(by_latest(edit presses, tour, Screen.large.camera(tour)), 0.025)
      if not was_inside and tour.party.is_guide_in_door() { rides += 1 }
      if presses.size == 1 and tour.rotors[way.door].angle_of(0) != angle {
        rides_turned.add(rides)
      }
    }
  }

  expect rides_turned.size <= 1
}

// The guide has been taken through a door by a press on its middle, which is still held.
fn after_taking(outing: Outing, way: Crossing) -> (Tour, Pointer) {
  var tour = tour_before(outing, way)
  var press = Screen.large.press(tour, tour.district.doors[way.door].area.center())
  expect hold(edit press, edit tour, :large, 4.0) == [way.door]
  (tour, press)
}

test "outside any door, a dragged press takes her back just from clear ground on the other side" {
  set_time_limit(120s)
  outing = each(sample_outings())
  district = copy endless_tour(outing).district
  way = each(crossings_of(district))
  (outside, held) = after_taking(outing, way)
  (hub, outward) = (district.doors[way.door].area.center(), way.exit.unit())
  expect (outside.umbrella() - hub).along(outward) > 60.0
  for x in -130..=130 by 20 {
    for y in -130..=130 by 20 {
      offset = Vector { x: F64(x), y: F64(y) }
      is_on_mat = offset.along(outward).abs() < 92.0 and offset.across(outward) < 48.0
      is_clear = district.is_open(hub + offset) and not is_on_mat
      var tour = copy outside, fresh = Screen.large.press(outside, hub + offset)
      var dragged = copy held
      Screen.large.drag(edit dragged, tour, hub + offset)
      doors = hold(edit dragged, edit tour, :large, 0.5)
      if is_clear and can_walk(district, way.entrance(district), hub + offset) {
        var again = copy outside
        expect doors == hold(edit fresh, edit again, :large, 0.5)
        expect tour.umbrella() == again.umbrella()
      } else {
        expect doors.is_empty()
      }
    }
  }
}

test "a press that's dragged back across two doors takes her through both, and then on again" {
  var tour = Tour(maps.saturday, [], 60.0)
  (garden, lobby) = (Vector { x: 1000.0, y: 180.0 }, Vector { x: 200.0, y: 180.0 })
  var press = Screen.large.press(tour, garden)
  for (goal, doors) in [(garden, [0, 1]), (lobby, [1, 0]), (garden, [0, 1])] {
    Screen.large.drag(edit press, tour, goal)
    expect hold(edit press, edit tour, :large, 10.0) == doors
    expect tour.umbrella().distance_to(goal) < 11.0
  }
}

test "a press that's dragged round through another door can take her through the first again" {
  var tour = tour_before(:day(:friday), Crossing { door: 0, exit: :east })
  (hall, street) = (Vector { x: 500.0, y: 180.0 }, Vector { x: 260.0, y: 420.0 })
  var press = Screen.large.press(tour, hall), doors = List<Int>()
  for goal in [hall, Vector { x: 500.0, y: 420.0 }, street, Vector { x: 260.0, y: 220.0 }, hall] {
    Screen.large.drag(edit press, tour, goal)
    doors.append(hold(edit press, edit tour, :large, 4.0))
  }

  expect doors == [0, 2, 0] and tour.umbrella().distance_to(hall) < 11.0
}

test "a street that doubles back behind a door isn't the side that she left" {
  var (tour, press) = after_taking(:day(:saturday), Crossing { door: 1, exit: :east })
  Screen.large.drag(edit press, tour, Vector { x: 200.0, y: 460.0 })
  expect hold(edit press, edit tour, :large, 3.0).is_empty()
}

test "a slip off the glass or the doormat onto open ground isn't a drag" {
  (pressed, slipped) = each(
    (Vector { x: 526.0, y: 239.0 }, Vector { x: 517.0, y: 239.0 }),
    (Vector { x: 474.0, y: 256.0 }, Vector { x: 474.0, y: 247.0 }),
  )
  var tour = Tour(maps.monday, [], 60.0)
  var press = Screen.large.press(tour, pressed)
  expect hold(edit press, edit tour, :large, 6.0) == [0]
  Screen.large.drag(edit press, tour, slipped)
  expect hold(edit press, edit tour, :large, 3.0).is_empty()
}

test "a new press takes her back if she was only stepping out, but not if it pushed her round" {
  (handed_over_at, doors) = each((540.0, List<Int>()), (590.0, [0]))
  var tour = Tour(maps.monday, [], 60.0)
  while tour.umbrella().x < handed_over_at { _ = tour.advance(Vector { x: 1.0 }, 0.025) }
  expect tour.party.is_guide_in_door()
  var press = Screen.large.press(tour, Vector { x: 540.0, y: 300.0 })
  expect hold(edit press, edit tour, :large, 6.0) == doors
}

// A point of a door's sign as it's drawn. Each part of `share` is -1 at one edge and 1 at the
// other.
fn point_on_sign(district: District, way: Crossing, share: Vector) -> Vector {
  middle = if way.exit is :east | :west { Vector { y: -79.0 } } else { Vector { x: 86.0 } }
  district.doors[way.door].area.center()
    + middle
    + Vector { x: share.x.clamp(-1.0, 1.0) * 24.9, y: share.y.clamp(-1.0, 1.0) * 15.9 }
}

// Any point of a door's square, its sign or its far doormat, and often one at the very edge.
fn random_point_on(district: District, way: Crossing, edit rng: random.Rng) -> Vector {
  if rng.below(3) == 0 {
    return point_on_sign(district, way, random_offset(edit rng, 1.4))
  }

  (nearest, farthest, half_width) = [(-59.9, 59.9, 59.9), (60.1, 91.9, 47.9)][rng.below(2)]
  share = random_offset(edit rng, 0.7)
  along = nearest + (farthest - nearest) * (share.x + 0.5).clamp(0.0, 1.0)
  aside = half_width * (share.y * 2.0).clamp(-1.0, 1.0)
  district.doors[way.door].area.center()
    + way.exit.unit() * along
    + Compass.all[(Int(way.exit) + 1) % 4].unit() * aside
}

// Holds a press until she has come out of a door, and returns the way that she went through it.
fn first_crossing(take press: Pointer, take tour: Tour, screen: Screen) -> Crossing? {
  var presses: List<Pointer> = [press]
  for _ in 0..600 {
    ride = copy tour.party.guide_ride()
    _ = tour.advance(by_latest(edit presses, tour, screen.camera(tour)), 0.025)
    if ride is some(taken) and not tour.party.is_guide_in_door() {
      return Crossing { door: taken.compartment.door, exit: taken.exit }
    }
  }

  none
}

test "from every square that leads to a door, a press on it takes the guide through it first" {
  set_time_limit(120s)
  var tour = endless_tour(each(sample_outings()))
  district = copy tour.district
  (way, screen) = (each(crossings_of(district)), each(Screen.all))
  var rng = random.new(u32(Int(screen)))
  for index in 0..district.tiles.size {
    square = Tile { column: index % tile.columns, row: index / tile.columns }.center()
    if not district.is_open(square) or district.stop.has(square) { continue }
    if not can_walk(district, square, way.entrance(district)) { continue }

    // She's brought to some point of the square, but stopped short of going into a door there.
    spot = square + random_offset(edit rng, 19.0)
    if not can_walk(district, tour.umbrella(), spot) { take_doors_toward(edit tour, spot) }
    loop {
      step = toward_ground(district, tour.umbrella(), spot)
      if step == Vector {} or tour.crossing_wanted(guide, step) is not none { break }
      _ = tour.advance(step, 0.025)
    }

    press = screen.press(tour, random_point_on(district, way, edit rng))
    expect first_crossing(press, tour, screen) == way
  }
}

const canal_door = Vector { x: 580.0, y: 180.0 }

test "a press that's dragged onto a door means it, and slips as the map scrolls don't give it up" {
  set_time_limit(120s)
  (screen, side) = (each(Screen.all), each(Compass.all))
  var tour = endless_tour(:day(:wednesday))
  var press = screen.press(tour, tour.umbrella())
  screen.drag(edit press, tour, canal_door + side.unit() * 58.0)
  origin = copy press.pixel
  for slip in [9.9, -9.9, 9.9] {
    expect hold(edit press, edit tour, screen, 1.0).is_empty()
    press.move_to(origin + side.unit() * slip, tour, screen.camera(tour))
  }

  expect first_crossing(press, tour, screen) == Crossing { door: 0, exit: :east }
}

// A sign is wider than its wall, so its ends lie over open ground on both sides of the door.
test "a press on any part of a sign takes her through once, and a drag onto it isn't a way back" {
  set_time_limit(120s)
  outing = each(sample_outings())
  district = copy endless_tour(outing).district
  way = each(crossings_of(district))
  (before, (outside, held)) = (tour_before(outing, way), after_taking(outing, way))
  for x in [-1.0, 0.0, 1.0] {
    for y in [-1.0, 0.0, 1.0] {
      point = point_on_sign(district, way, Vector { x, y })
      var tour = copy before, press = Screen.large.press(before, point)
      expect hold(edit press, edit tour, :large, 5.0) == [way.door]
      expect is_at_door(district, way.reversed(), tour.umbrella())

      var later = copy outside, dragged = copy held
      Screen.large.drag(edit dragged, later, point)
      expect hold(edit dragged, edit later, :large, 2.0).is_empty()
      expect later.umbrella() == outside.umbrella()
    }
  }
}

test "once the guide is through a door that lay between, she finds her way to the one pressed" {
  var tour = tour_before(:day(:tuesday), Crossing { door: 0, exit: :east })
  var press = Screen.large.press(tour, Vector { x: each(765.0, 900.0), y: 375.0 })
  expect hold(edit press, edit tour, :large, 12.0) == [0, 1]
}

test "once the guide is through its door, a still finger steers by what's under it" {
  var tour = endless_tour(:day(:tuesday))
  var press = Screen.upright.press(tour, Vector { x: 380.0, y: 180.0 })
  expect hold(edit press, edit tour, :upright, 10.0) == [0]
  expect tour.umbrella().x == 789.0
}

test "a door that scrolls under a still finger isn't meant by it" {
  var tour = endless_tour(:day(:wednesday))
  go_to(edit tour, Vector { x: 300.0, y: 340.0 })
  var press = Screen.upright.press(tour, Vector { x: 400.0, y: 180.0 })
  walk_to(edit tour, Vector { x: 490.0, y: 340.0 })
  camera = Screen.upright.camera(tour)
  press.move_to(press.pixel + Vector { x: 3.0 }, tour, camera)
  expect tour.district.doors[0].area.has(camera.point_under(press.pixel, press.frame))
  expect hold(edit press, edit tour, :upright, 10.0).is_empty()
}

test "a finger means its door while another steers, until the guide is through that door" {
  (other_place, way) = each(
    (Vector { x: 300.0, y: 500.0 }, Crossing { door: 0, exit: :east }),
    (Vector { x: 700.0, y: 460.0 }, Crossing { door: 0, exit: :west }),
  )
  var tour = endless_tour(:day(:wednesday))
  var presses = [canal_door, other_place].map(place => Screen.large.press(tour, place))
  steer(edit presses, edit tour, 5)
  expect first_crossing(presses[0], tour, :large) == way

  // The other takes her through it, and leaves her against the wall.
  Screen.large.drag(edit presses[1], tour, canal_door)
  steer(edit presses, edit tour, 12)
  walk_to(edit tour, Vector { x: 580.0, y: 340.0 } + way.exit.unit() * 40.0)
  expect first_crossing(presses[0], tour, :large) is none
}

fn steer(edit presses: List<Pointer>, edit tour: Tour, seconds: Int) {
  for _ in 0..seconds * 40 {
    _ = tour.advance(by_latest(edit presses, tour, Screen.large.camera(tour)), 0.025)
  }
}

// A hand drags in many small moves. This leaves the guide where she is.
fn Screen.slide(self, edit press: Pointer, edit tour: Tour, point: Vector) {
  pixel = @pixel_of(tour, point)
  while press.pixel != pixel {
    press.move_to(press.pixel.moved_toward(pixel, 1.5), tour, @camera(tour))
    _ = tour.advance(Vector {}, 0.025)
  }
}

test "a gradual drag goes by where it ends, however near that is to a door's edge" {
  (screen, length) = (each(Screen.all), F64(each(20..35)))
  (side, door) = each((1.0, some(0)), (-1.0, none))
  edge = Vector { x: 580.0, y: 240.0 }
  var tour = endless_tour(:day(:wednesday))
  var press = screen.press(tour, edge + Vector { y: side * length })
  screen.slide(edit press, edit tour, edge - Vector { y: side })
  expect press.door_meant == door
}

test "a slip is measured from where a gradual drag ended" {
  set_time_limit(120s)
  (screen, length) = (each(Screen.all), F64(each(20..35)))
  end = canal_door + Vector { x: -58.0 }
  var tour = endless_tour(:day(:wednesday))
  var press = screen.press(tour, end + Vector { x: length })
  screen.slide(edit press, edit tour, end)
  expect hold(edit press, edit tour, screen, 1.0).is_empty()
  press.move_to(press.pixel + Vector { x: -9.9 }, tour, screen.camera(tour))
  expect first_crossing(press, tour, screen) == Crossing { door: 0, exit: :east }
}

test "a finger that trembles from the moment that it's dragged onto a door goes on meaning it" {
  (screen, side) = (each(Screen.all), each(Compass.all))
  var tour = endless_tour(:day(:wednesday)), rng = random.new(1)
  var press = screen.press(tour, tour.umbrella())
  screen.slide(edit press, edit tour, canal_door + side.unit() * 54.0)
  origin = copy press.pixel
  for _ in 0..80 {
    expect hold(edit press, edit tour, screen, 0.02).is_empty()
    press.move_to(origin + random_offset(edit rng, 3.0), tour, screen.camera(tour))
  }

  expect first_crossing(press, tour, screen) == Crossing { door: 0, exit: :east }
}

test "a press that has come round by another door can be dragged onto the first again" {
  var (tour, press) = after_taking(:day(:friday), Crossing { door: 0, exit: :east })
  (upper, lower) = (Vector { x: 380.0, y: 180.0 }, Vector { x: 380.0, y: 420.0 })
  for (point, door) in [(lower, 2), (upper, 0), (lower, 2)] {
    Screen.large.drag(edit press, tour, point)
    expect hold(edit press, edit tour, :large, 10.0) == [door]
  }
}

// Keys leave her against walls, on doormats and partway round doors, with tourists using them too.
test "wherever erratic play leaves her, a press takes her through a door in reach" (
  day: Day,
  number: TourNumber,
  screen: Screen,
  seed: u32,
) {
  set_time_limit(120s)
  outing = each(Outing.day(day), Outing.sunday(number))
  var rng = random.new(seed), tour = endless_tour(outing, tourists: outing.tour().tourists)
  district = copy tour.district
  for _ in 0..6 {
    goal = district.doors[rng.below(district.doors.size)].area.center()
    keys = goal + random_offset(edit rng, 80.0) - tour.umbrella()
    for _ in 0..rng.below(160) { _ = tour.advance(keys, 0.025) }
    if tour.ending is not none { return }

    // She has to finish any ride that she's in, so her reach is from the end of it.
    var outside = copy tour
    finish_ride(edit outside)
    ways = crossings_of(district).filter(way => {
      way.door != tour.party.guide_ride()?.compartment.door
        and can_walk(district, outside.umbrella(), way.entrance(district))
    })

    if ways.is_empty() { continue }
    way = ways[rng.below(ways.size)]
    press = screen.press(tour, random_point_on(district, way, edit rng))
    expect first_crossing(press, outside, screen) == way
  }
}
