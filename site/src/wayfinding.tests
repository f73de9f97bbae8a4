import random
import ./days { Day }
import ./fixtures { map_of, sample_outings }
import ./guide_helpers { pass_through, random_open_point, walk_to }
import ./maps
import ./outing { Outing }
import ./routes { find_route }
import ./sundays { TourNumber }
import ./tour { Tour }

test "the guide comes to rest at any open ground that she can walk to" (
  day: Day,
  number: TourNumber,
  seed: u32,
) {
  set_time_limit(120s)
  outing = each(Outing.day(day), Outing.sunday(number))
  var rng = random.new(seed)
  var tour = Tour(map_of(outing), [], 600.0)
  district = copy tour.district

  // She goes on from each press to the next, and through the doors if that's where it is.
  for _ in 0..6 {
    goal = random_open_point(district, edit rng)
    if tour.ending is not none { return }
    for way in find_route(district, tour.umbrella(), goal).crossings {
      pass_through(edit tour, way)
    }

    walk_to(edit tour, goal)
    if tour.ending is not none { return }
    if tour.party.guide_ride() is some(ride) {
      // Only a press that's at a door takes her into it.
      expect goal.distance_to(district.doors[ride.compartment.door].area.center()) < 110.0
      return
    }

    // She stops 10 pixels short, and her body keeps her up to 16 from the very corner of a room.
    expect toward_ground(district, tour.umbrella(), goal) == Vector {}
    expect tour.umbrella().distance_to(goal) < 26.0
  }
}

test "a press beside the door that the guide has just left doesn't take her back into it" {
  var tour = Tour(maps.saturday, [], 60.0)
  pass_through(edit tour, Crossing { door: 0, exit: :east })
  pass_through(edit tour, Crossing { door: 1, exit: :east })
  goal = Vector { x: 873.0, y: 91.0 }
  walk_to(edit tour, goal)
  expect not tour.party.is_guide_in_door() and tour.umbrella().distance_to(goal) < 11.0
}

test "from the mouth of any door, the guide walks to all the ground near it without going in" {
  set_time_limit(120s)
  var start = Tour(map_of(each(sample_outings())), [], 600.0)
  district = copy start.district
  way = each(crossings_of(district))
  for earlier in find_route(district, start.umbrella(), way.entrance(district)).crossings {
    pass_through(edit start, earlier)
  }

  pass_through(edit start, way)
  hub = district.doors[way.door].area.center()
  for x in -150..=150 by 20 {
    for y in -150..=150 by 20 {
      offset = Vector { x: F64(x), y: F64(y) }
      (goal, outward) = (hub + offset, way.exit.unit())

      // A press on the doormat does mean going in, and so does one on a neighboring door's.
      others = crossings_of(district).filter(other => other.door != way.door)
      if others.any(other => is_at_door(district, other, goal)) { continue }
      is_on_mat = offset.along(outward) < 92.0 and offset.across(outward) < 48.0
      if is_on_mat or not tile.bounds.has(goal) or not district.is_open(goal) { continue }
      if not find_route(district, start.umbrella(), goal).crossings.is_empty() { continue }
      var tour = copy start
      walk_to(edit tour, goal)
      expect not tour.party.is_guide_in_door()
      expect tour.ending is not none or tour.umbrella().distance_to(goal) < 26.0
    }
  }
}
