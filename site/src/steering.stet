// The presses that the browser reports on the map, and whether they or the keys steer the guide.
import ./camera { Camera }
import ./held_keys
import ./press { Press, steer_by_latest }
import ./tour { Tour }
import ./vector { Vector }

// The presses that are being held, oldest first. The latest one steers.
var held_presses = List<Press>()

pub fn heading(tour: Tour, camera: Camera) -> Vector {
  if @held_presses.is_empty() { return held_keys.heading() }
  steer_by_latest(edit @held_presses, tour, camera)
}

// Whether the press that steers is one that won't push the door that the guide is in.
pub fn is_refused(tour: Tour) -> Bool {
  ride = tour.party.guide_ride() else return false
  @held_presses.last() is some(latest) and not latest.will_push(ride)
}

pub fn press_pointer(event: PointerEvent, tour: Tour, camera: Camera) {
  // It replaces any earlier press of the same mouse whose end was never reported.
  lift_pointer(event)
  @held_presses.push(Press(event.id, pixel_of(event), frame_of(event), tour, camera))
}

pub fn move_pointer(event: PointerEvent, tour: Tour, camera: Camera) {
  index = @held_presses.find_where(held => held.id == event.id) else return
  @held_presses[index].move_to(pixel_of(event), frame_of(event), tour, camera)
}

pub fn lift_pointer(event: PointerEvent) { @held_presses.retain(held => held.id != event.id) }

fn pixel_of(event: PointerEvent) -> Vector { Vector { x: event.x, y: event.y } }

fn frame_of(event: PointerEvent) -> Vector { Vector { x: event.width, y: event.height } }

pub fn let_go() {
  held_keys.release_all()
  @held_presses = []
}
