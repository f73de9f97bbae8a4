import random
import test_tabs { css, wait }
import ./days { Day }
import ./page_helpers { open_game, position_of }
import ./routes { find_route }
import ./maps

// Each finger has a place of its own in Monday's lobby, too far off to be reached.
table Finger | place: Vector {
  thumb      | Vector { x: 430.0, y: 300.0 }
  index      | Vector { x: 20.0, y: 300.0 }
  middle     | Vector { x: 220.0, y: 500.0 }
}

// A finger or the key goes down if it's up, and up if it's down.
type Gesture = finger(Finger) | up_key | context_menu

const gestures: List<Gesture> =
  Finger.all.map(finger => Gesture.finger(finger)) + [:up_key, :context_menu]

// Each run takes seconds in Chromium, so this draws a few runs of full length.
test "the guide follows the latest finger that's still held, or else the keys" with test_tabs {
  set_time_limit(120s)
  var rng = random.new(u32(each(0..12)))
  tab = open_game()
  tab.set_frame_rate(20)
  map = css(".map")
  var fingers = List<Finger>(), is_key_held = false
  for _ in 0..8 {
    match gestures[rng.below(gestures.size)] {
      :finger(finger) => if fingers.has(finger) {
        tab.finger_up(finger: Int(finger) + 1)
        fingers.retain(other => other != finger)
      } else {
        tab.finger_down(map, finger.place.x, finger.place.y, finger: Int(finger) + 1)
        fingers.push(finger)
      }
      :up_key => {
        if is_key_held { tab.key_up("up") } else { tab.key_down("up") }
        is_key_held = not is_key_held
      }
      :context_menu => tab.fire_event(map, "contextmenu")
    }

    here = position_of(tab, "guide")
    by_keys = if is_key_held { Vector { y: -1.0 } } else { Vector {} }
    wanted = fingers.last().map(finger => (finger.place - here).unit()) else by_keys
    wait(150ms)
    expect (position_of(tab, "guide") - here).unit().distance_to(wanted) < 0.1
  }
}

// A point of a tile that's anywhere from its very edge to its far side.
fn random_open_point(district: District, edit rng: random.Rng) -> Vector {
  offsets = [0.0, 0.5, 4.0, 7.0, 12.0, 20.0, 33.0, 39.5]
  loop {
    point = Vector {
      x: F64(rng.below(30)) * 40.0 + offsets[rng.below(offsets.size)],
      y: F64(rng.below(16)) * 40.0 + offsets[rng.below(offsets.size)],
    }

    if district.is_open(point) { return point }
  }
}

test "the guide comes to rest at any open ground that she can walk to" (day: Day, seed: u32) {
  set_time_limit(120s)
  var rng = random.new(seed)
  var tour = Tour(days.map_of(day), [], 600.0)
  district = copy tour.district

  // She goes on from each press to the next, and through the doors if that's where it is.
  for _ in 0..6 {
    goal = random_open_point(district, edit rng)
    if tour.ending is not none { return }
    for way in find_route(district, tour.umbrella(), goal).crossings {
      pass_through(edit tour, way)
    }

    walk_to(edit tour, goal)
    if tour.ending is not none { return }
    if tour.party.lines[0].ride is some(ride) {
      // Only a press that's at a door takes her into it.
      expect goal.distance_to(district.doors[ride.compartment.door].area.center()) < 110.0
      return
    }

    // She stops 10 pixels short, and her body keeps her up to 16 from the very corner of a room.
    expect toward(district, tour.umbrella(), goal) == Vector {}
    expect tour.umbrella().distance_to(goal) < 26.0
  }
}

// This gives up after 15 seconds, or as soon as she's in a door.
fn walk_to(edit tour: Tour, goal: Vector) {
  for _ in 0..750 {
    way = toward(tour.district, tour.umbrella(), goal)
    if way == Vector {} or tour.party.lines[0].ride is not none { return }
    _ = tour.advance(way, 0.02)
  }
}

fn pass_through(edit tour: Tour, way: Crossing) {
  walk_to(edit tour, way.entrance(tour.district))
  while tour.ending is none {
    _ = tour.advance(way.exit.unit(), 0.02)
    if tour.party.lines[0].ride is none { return }
  }
}

test "a press beside the door that the guide has just left doesn't take her back into it" {
  var tour = Tour(maps.saturday, [], 60.0)
  pass_through(edit tour, Crossing { door: 0, exit: :east })
  pass_through(edit tour, Crossing { door: 1, exit: :east })
  goal = Vector { x: 873.0, y: 91.0 }
  walk_to(edit tour, goal)
  expect tour.party.lines[0].ride is none and tour.umbrella().distance_to(goal) < 11.0
}

test "from the mouth of any door, the guide walks to all the ground near it without going in" {
  set_time_limit(120s)
  var start = Tour(days.map_of(each(Day.all)), [], 600.0)
  district = copy start.district
  way = each(crossings_of(district))
  for earlier in find_route(district, start.umbrella(), way.entrance(district)).crossings {
    pass_through(edit start, earlier)
  }

  pass_through(edit start, way)
  hub = district.doors[way.door].area.center()
  for x in -150..=150 by 20 {
    for y in -150..=150 by 20 {
      offset = Vector { x: F64(x), y: F64(y) }
      (goal, outward) = (hub + offset, way.exit.unit())

      // A press on the doormat does mean going in.
      is_on_mat = offset.along(outward) < 92.0 and offset.across(outward) < 48.0
      if is_on_mat or not tile.bounds.has(goal) or not district.is_open(goal) { continue }
      if not find_route(district, start.umbrella(), goal).crossings.is_empty() { continue }
      var tour = copy start
      walk_to(edit tour, goal)
      expect tour.party.lines[0].ride is none
      expect tour.ending is not none or tour.umbrella().distance_to(goal) < 26.0
    }
  }
}
