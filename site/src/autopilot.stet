// A guide who knows her job. She plays the demonstration, and shows that each day can be won.
import ./forecast { cuts_at, door_ahead }
import ./party { Line, guide }
import ./routes { Crossing, find_route, is_at_door, waypoint }
import ./tour { Tour }
import ./vector { Vector }

// The way that she would steer now.
pub fn heading(tour: Tour) -> Vector {
  if tour.party.guide_ride() is some(ride) { return ride.exit.unit() }
  here = tour.umbrella()
  if tour.walkers.any(walker => walker.gaze > 0.0) { return Vector {} }

  goal = goal_of(tour)
  crossing = next_crossing(tour, goal) else {
    return if here.distance_to(goal) < 20.0 {
      Vector {}
    } else {
      waypoint(tour.district, here, goal) - here
    }
  }

  if is_at_door(tour.district, crossing, here) { return crossing.exit.unit() }
  waypoint(tour.district, here, crossing.entrance(tour.district)) - here
}

// Whether sending tourists to the back would get more of them through the door that she's taking.
pub fn wants_to_reorder(tour: Tour) -> Bool {
  crossing = door_ahead(tour) else return false
  if next_crossing(tour, goal_of(tour)) != crossing { return false }
  as_it_is = number_through(tour, crossing)
  var trial = copy tour
  for _ in 2..tour.party.lines[0].people.size {
    _ = trial.send_to_back()
    if number_through(trial, crossing) > as_it_is { return true }
  }

  false
}

fn number_through(tour: Tour, crossing: Crossing) -> Int {
  loads = 1 + cuts_at(tour, crossing).count(cut => cut.goes_through)
  min(loads * tour.party.capacities[crossing.door], tour.party.lines[0].people.size)
}

fn next_crossing(tour: Tour, goal: Vector) -> Crossing? {
  find_route(tour.district, tour.umbrella(), goal).crossings.first()
}

// She fetches the piece that's the most doors from the bus, and of those the nearest.
fn goal_of(tour: Tour) -> Vector {
  stop = tour.district.stop.center()
  places = tour.party.lines[1..].map(line => meeting_place(tour, line))
  furthest = places.min_by(place => {
    doors = find_route(tour.district, place, stop).crossings.size
    (-doors, find_route(tour.district, tour.umbrella(), place).steps)
  })

  furthest else stop
}

// Where a stranded line is, or else where it will be once it has passed its last door.
fn meeting_place(tour: Tour, line: Line) -> Vector {
  leader = tour.walkers[line.leader()]
  errand = leader.errand else panic("a stranded leader has no errand")
  if errand.crossings.is_empty() {
    leader.position
  } else {
    tour.district.shops[errand.shop].front()
  }
}
