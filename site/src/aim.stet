// What a point of the map means to a press: a door, open ground, or neither.
import ./district { District }
import ./routes { Crossing, can_walk, crossings_of, find_route, is_at_door }
import ./tour { Tour }
import ./vector { Vector }

// The door that has this point in its square, on its sign, or on its far doormat.
pub fn door_pressed(tour: Tour, point: Vector) -> Int? {
  district = tour.district
  touched = district.doors.find_where(door => door.area.has(point) or door.sign().has(point))
  if touched is not none { return touched }
  way = try crossings_of(district).first_where(way => is_at_door(district, way, point))

  // While she's in a door, her own side is the one that she'll come out on.
  here = match tour.party.guide_ride() {
    some(ride) => district.doors[ride.compartment.door].mouth(ride.exit)
    none => tour.umbrella()
  }

  is_far = doors_before(district, here, way) > doors_before(district, here, way.reversed())
  if is_far { way.door } else { none }
}

// How many doors lie on the way to an entrance, not counting a short cut to one that's in reach.
fn doors_before(district: District, here: Vector, crossing: Crossing) -> Int {
  entrance = crossing.entrance(district)
  if can_walk(district, here, entrance) { return 0 }
  find_route(district, here, entrance).crossings.size
}

// A sign's ends hang over open ground, but a press there is on the door and not on the ground.
pub fn is_ground(district: District, point: Vector) -> Bool {
  district.is_open(point) and not district.doors.any(door => door.sign().has(point))
}

// Whether a point is open ground that a door leads to, clear of its far doormat. That goes by the
// way on foot and not by the compass, since a street may double back.
pub fn is_ground_beyond(district: District, crossing: Crossing, point: Vector) -> Bool {
  back = crossing.reversed()
  if not is_ground(district, point) or is_at_door(district, back, point) { return false }
  (near, far) = (crossing.entrance(district), back.entrance(district))
  if can_walk(district, near, point) { return false }
  can_walk(district, far, point) or find_route(district, near, point).crossings.has(crossing)
}
