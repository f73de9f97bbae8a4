// The keys or the pointer that the player is holding, and the direction that they ask for.
import ./aim { door_pressed, is_ground, is_ground_beyond }
import ./camera { Camera }
import ./compass { Compass }
import ./held_keys
import ./party { Ride, guide }
import ./routes { Crossing, can_walk, crossings_of }
import ./tour { Tour }
import ./vector { Vector }
import ./wayfinding { into_door, straight_at, toward_ground }

// A press that has moved no more than this many pixels of the screen has only slipped.
const longest_slip = 10.0

// A drag comes in many small moves. It's over once it turns back, or rests for this many seconds.
const shortest_rest = 0.15

data Drag { direction: Vector, moved_at: F64 }

// The way that a press took the guide through a door, and where it was as she went in, unless it
// has been dragged since.
data Passage { exit: Compass, held_at: Vector? }

// A press on the map. It's kept in pixels, since the map may scroll under it.
data Pointer {
  id: Int,
  pixel: Vector,
  frame: Vector,
  // Where it was put or last dragged to, which is what a slip is measured from.
  anchor: Vector,
  drag: Drag? = none,
  // The door that it was put on or dragged onto, until the guide goes through that.
  door_meant: Int?,
  // The doors that it has taken the guide through, by their place in the district's list.
  doors_taken: Map<Int, Passage> = Map(),
  // Whether it has taken on the ride that she's now in.
  is_pushing: Bool = false,
}

fn Pointer.new(id: Int, pixel: Vector, frame: Vector, tour: Tour, camera: Camera) -> Pointer {
  door_meant = door_pressed(tour, camera.point_under(pixel, frame))
  Pointer { id, pixel, frame, anchor: pixel, door_meant }
}

fn Pointer.move_to(edit self, pixel: Vector, tour: Tour, camera: Camera) {
  if @track_drag(pixel - @anchor, tour.seconds) {
    @anchor = pixel
    @door_meant = door_pressed(tour, camera.point_under(pixel, @frame))
  }

  @pixel = pixel
  for _, edit passage in @doors_taken {
    if passage.held_at is some(start) and pixel.distance_to(start) > longest_slip {
      passage.held_at = none
    }
  }
}

// Returns whether a move from the anchor begins a drag or carries one on. Any other is a slip.
fn Pointer.track_drag(edit self, move: Vector, now: F64) -> Bool {
  if move.length() > longest_slip { @drag = Drag { direction: move.unit(), moved_at: now } }
  drag = @drag.take() else return false
  progress = move.along(drag.direction)
  if progress < 0.0 or now - drag.moved_at >= shortest_rest { return false }
  @drag = if progress > 0.0 { Drag { ..drag, moved_at: now } } else { drag }
  progress > 0.0
}

// The presses that are being held, oldest first. The latest one steers.
var pointers = List<Pointer>()

pub fn heading(tour: Tour, camera: Camera) -> Vector {
  if @pointers.is_empty() { held_keys.heading() } else { by_latest(edit @pointers, tour, camera) }
}

// Whether the press that steers is one that won't push the door that the guide is in.
pub fn is_refused(tour: Tour) -> Bool {
  ride = tour.party.guide_ride() else return false
  @pointers.last() is some(press) and press.has_had_its_ride(ride.compartment.door)
}

fn by_latest(edit presses: List<Pointer>, tour: Tour, camera: Camera) -> Vector {
  latest = presses.size - 1
  if tour.party.guide_ride() is some(ride) {
    for edit press in presses { press.notice(tour, ride) }
    return presses[latest].push(tour, ride)
  }

  for edit press in presses { press.is_pushing = false }
  presses[latest].lead(tour, camera)
}

// A press is done with its door once that's taking the guide round, whichever press led her in.
fn Pointer.notice(edit self, tour: Tour, ride: Ride) {
  door = ride.compartment.door
  if @door_meant == door and tour.has_door_to_push() { @door_meant = none }
}

// A press that's held still pushes each door for one ride, even if another leads her back into it.
fn Pointer.push(edit self, tour: Tour, ride: Ride) -> Vector {
  door = ride.compartment.door

  // A press that begins as she's stepping out hasn't taken her through.
  if not @is_pushing and tour.has_door_to_push() {
    if @has_had_its_ride(door) { return Vector {} }
    @doors_taken[door] = Passage { exit: ride.exit, held_at: @pixel }
    @is_pushing = true
  }

  ride.exit.unit()
}

// Whether it pushed this door for an earlier ride, and has been held still ever since.
fn Pointer.has_had_its_ride(self, door: Int) -> Bool {
  not @is_pushing and @doors_taken.get(door)?.held_at is not none
}

// She stops short of a door that this press has taken, unless it's been dragged to the far side.
fn Pointer.lead(self, tour: Tour, camera: Camera) -> Vector {
  if @crossing_meant(tour) is some(meant) {
    return into_door(tour.district, tour.umbrella(), meant)
  }

  pressed = camera.point_under(@pixel, @frame)
  way = if is_ground(tour.district, pressed) {
    toward_ground(tour.district, tour.umbrella(), pressed)
  } else {
    straight_at(tour.umbrella(), pressed)
  }

  crossing = tour.crossing_wanted(guide, way) else return way
  passage = @doors_taken.get(crossing.door) else return way
  may_return = passage.held_at is none and is_ground_beyond(tour.district, crossing, pressed)
  if may_return { way } else { Vector {} }
}

// The way into the door that this press means, unless another door lies between.
fn Pointer.crossing_meant(self, tour: Tour) -> Crossing? {
  door = try @door_meant
  crossing = try crossings_of(tour.district).first_where(way => {
    way.door == door and can_walk(tour.district, tour.umbrella(), way.entrance(tour.district))
  })

  // Dragging a press onto a door that it has taken isn't a way to go back.
  passage = @doors_taken.get(door) else return crossing
  if passage.held_at is none and passage.exit == crossing.exit { crossing } else { none }
}

pub fn press_pointer(event: PointerEvent, tour: Tour, camera: Camera) {
  // It replaces any earlier press of the same mouse whose end was never reported.
  lift_pointer(event)
  @pointers.push(Pointer(event.id, pixel_of(event), frame_of(event), tour, camera))
}

pub fn move_pointer(event: PointerEvent, tour: Tour, camera: Camera) {
  index = @pointers.find_where(held => held.id == event.id) else return
  @pointers[index].frame = frame_of(event)
  @pointers[index].move_to(pixel_of(event), tour, camera)
}

pub fn lift_pointer(event: PointerEvent) { @pointers.retain(held => held.id != event.id) }

fn pixel_of(event: PointerEvent) -> Vector { Vector { x: event.x, y: event.y } }

fn frame_of(event: PointerEvent) -> Vector { Vector { x: event.width, y: event.height } }

pub fn let_go() {
  held_keys.release_all()
  @pointers = []
}
