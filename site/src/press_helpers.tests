// Presses that steer a tour with no page.
import ./camera { Camera }
import ./district { District }
import ./press { Press, steer_by_latest }
import ./routes { Crossing }
import ./tour { Tour }
import ./vector { Vector }

// A phone's map scrolls as the guide walks, so a press that's held still moves over it.
pub table Viewport | window: (Int, Int) | frame: Vector {
  large            | (1280, 800)        | Vector { x: 1280.0, y: 620.0 }
  upright          | (390, 800)         | Vector { x: 390.0, y: 560.0 }
  sideways         | (800, 390)         | Vector { x: 800.0, y: 270.0 }
}

pub fn Viewport.camera(self, tour: Tour) -> Camera { Camera.following(tour.umbrella(), @window) }

pub fn Viewport.pixel_of(self, tour: Tour, point: Vector) -> Vector {
  camera = @camera(tour)
  scale = min(@frame.x / camera.size.x, @frame.y / camera.size.y)
  @frame / 2.0 + (point - camera.corner - camera.size / 2.0) * scale
}

pub fn Viewport.press(self, tour: Tour, point: Vector) -> Press {
  Press(1, @pixel_of(tour, point), @frame, tour, @camera(tour))
}

pub fn Viewport.move(self, edit press: Press, tour: Tour, pixel: Vector) {
  press.move_to(pixel, @frame, tour, @camera(tour))
}

pub fn Viewport.drag(self, edit press: Press, tour: Tour, point: Vector) {
  @move(edit press, tour, @pixel_of(tour, point))
}

pub fn Viewport.steer(self, edit presses: List<Press>, tour: Tour) -> Vector {
  steer_by_latest(edit presses, tour, @camera(tour))
}

// Holds a press, and returns the doors that it takes her into, in order.
pub fn hold_press(
  edit press: Press,
  edit tour: Tour,
  viewport: Viewport,
  seconds: F64,
) -> List<Int> {
  var doors = List<Int>(), presses: List<Press> = [press]
  until = tour.seconds + seconds
  while tour.seconds < until and tour.ending is none {
    was_inside = tour.party.is_guide_in_door()
    _ = tour.advance(viewport.steer(edit presses, tour), 0.025)
    if not was_inside and tour.party.guide_ride() is some(ride) {
      doors.push(ride.compartment.door)
    }
  }

  press = copy presses[0]
  doors
}

// Holds a press until she has come out of a door, and returns the way that she went through it.
pub fn first_crossing(take press: Press, take tour: Tour, viewport: Viewport) -> Crossing? {
  var presses: List<Press> = [press]
  for _ in 0..600 {
    ride = copy tour.party.guide_ride()
    _ = tour.advance(viewport.steer(edit presses, tour), 0.025)
    if ride is some(taken) and not tour.party.is_guide_in_door() {
      return Crossing { door: taken.compartment.door, exit: taken.exit }
    }
  }

  none
}

// The middle of Wednesday's big door, which is a long walk from the start.
pub const canal_door = Vector { x: 580.0, y: 180.0 }

// A point of a door's sign as it's drawn. Each part of `share` is -1 at one edge and 1 at the
// other.
pub fn point_on_sign(district: District, way: Crossing, share: Vector) -> Vector {
  middle = if way.exit is :east | :west { Vector { y: -79.0 } } else { Vector { x: 86.0 } }
  district.doors[way.door].area.center()
    + middle
    + Vector { x: share.x.clamp(-1.0, 1.0) * 24.9, y: share.y.clamp(-1.0, 1.0) * 15.9 }
}
