// A finger or the mouse that's down on the map, and the heading that it asks of the guide.
import ./aim { door_pressed, is_ground }
import ./camera { Camera }
import ./grip { Grip }
import ./party { Ride, guide }
import ./passages { Passages }
import ./routes { Crossing, can_walk, crossings_of }
import ./tour { Tour }
import ./vector { Vector }
import ./wayfinding { into_door, straight_at, toward_ground }

pub type Press {
  // The browser's number for the finger or the mouse.
  pub readonly id: Int,
  pub readonly grip: Grip,
  // The size of the map's element, in pixels of the screen.
  frame: Vector,
  // The door that it was put on or dragged onto, until the guide goes through that.
  pub readonly door_meant: Int?,
  passages: Passages = Passages(),
}

pub fn Press.new(id: Int, pixel: Vector, frame: Vector, tour: Tour, camera: Camera) -> Press {
  door_meant = door_pressed(tour, camera.point_under(pixel, frame))
  Press { id, grip: Grip(pixel), frame, door_meant }
}

// The point of the map that's under it now.
pub fn Press.point(self, camera: Camera) -> Vector { camera.point_under(@grip.pixel, @frame) }

pub fn Press.move_to(edit self, pixel: Vector, frame: Vector, tour: Tour, camera: Camera) {
  @frame = frame
  is_drag = @grip.move_to(pixel, tour.seconds)
  if is_drag { @door_meant = door_pressed(tour, @point(camera)) }
  @passages.note_move_to(pixel)
}

pub fn Press.will_push(self, ride: Ride) -> Bool { @passages.may_push(ride.compartment.door) }

// Brings each press up to date with the guide's ride, and returns the heading that the last one
// asks for. It's called once for each step of the tour.
pub fn steer_by_latest(edit presses: List<Press>, tour: Tour, camera: Camera) -> Vector {
  latest = presses.size - 1
  ride = tour.party.guide_ride() else {
    for edit press in presses { press.passages.end_ride() }
    return presses[latest].lead(tour, camera)
  }

  // A press that begins as she's stepping out hasn't taken her through, and still means its door.
  if not tour.has_door_to_push() { return ride.exit.unit() }

  // A press is done with its door once that's taking her round, whichever press led her in.
  for edit press in presses {
    if press.door_meant == ride.compartment.door { press.door_meant = none }
  }

  presses[latest].push(ride)
}

fn Press.push(edit self, ride: Ride) -> Vector {
  if not @will_push(ride) { return Vector {} }
  @passages.note_push(ride, @grip.pixel)
  ride.exit.unit()
}

// Outside a door, she makes for the door that it means, or else for whatever is under it.
fn Press.lead(self, tour: Tour, camera: Camera) -> Vector {
  district = tour.district
  here = tour.umbrella()
  if @crossing_meant(tour) is some(meant) { return into_door(district, here, meant) }
  pressed = @point(camera)
  way = if is_ground(district, pressed) {
    toward_ground(district, here, pressed)
  } else {
    straight_at(here, pressed)
  }

  crossing = tour.crossing_wanted(guide, way) else return way
  if @passages.may_enter(district, crossing, pressed) { way } else { Vector {} }
}

// The way into the door that this press means, unless another door lies between.
fn Press.crossing_meant(self, tour: Tour) -> Crossing? {
  door = try @door_meant
  crossing = try crossings_of(tour.district).first_where(way => {
    way.door == door and can_walk(tour.district, tour.umbrella(), way.entrance(tour.district))
  })

  if @passages.may_head_for(crossing) { crossing } else { none }
}
