// The doors that one press has taken the guide through. It takes her through each of them once,
// unless it's dragged in a way that asks for another go.
import ./aim { is_ground_beyond }
import ./compass { Compass }
import ./district { District }
import ./grip { is_too_far_for_a_slip }
import ./party { Ride }
import ./routes { Crossing }
import ./vector { Vector }

// What a press has done since the guide went into a door: stayed by the pixel that it was then on,
// or been dragged away from there.
type Since = held_at(Vector) | dragged

data Passage { exit: Compass, since: Since }

pub type Passages {
  // The doors go by their place in the district's list.
  by_door: Map<Int, Passage> = Map(),
  // Whether this press has taken on the ride that she's now in, which it may then finish.
  is_pushing: Bool = false,
}

pub fn Passages.new() -> Passages { Passages {} }

// A slip is measured here from where the press was as she went in, and not from its grip's anchor.
// To a grip, one pixel is a drag if it carries on a drag or adds to a slip. That suits picking a
// door, but so small a move mustn't send her back through one.
pub fn Passages.note_move_to(edit self, pixel: Vector) {
  for _, edit passage in @by_door {
    if passage.since is :held_at(start) and is_too_far_for_a_slip(pixel - start) {
      passage.since = :dragged
    }
  }
}

// A press that's held still pushes each door for one ride, even if another leads her back into it.
pub fn Passages.may_push(self, door: Int) -> Bool {
  @is_pushing or @by_door.get(door)?.since is none | some(:dragged)
}

pub fn Passages.note_push(edit self, ride: Ride, pixel: Vector) {
  if @is_pushing { return }
  @by_door[ride.compartment.door] = Passage { exit: ride.exit, since: :held_at(pixel) }
  @is_pushing = true
}

pub fn Passages.end_ride(edit self) { @is_pushing = false }

// Whether a press that's on a door may take her through it. Dragging it onto one that it has taken
// isn't a way to go back, so she has to have come round to the same side again.
pub fn Passages.may_head_for(self, crossing: Crossing) -> Bool {
  passage = @by_door.get(crossing.door) else return true
  passage.since == :dragged and passage.exit == crossing.exit
}

// Whether she may go into a door that's in her way to the point pressed. If it's one that this
// press has taken, the press has to have been dragged to open ground beyond it.
pub fn Passages.may_enter(self, district: District, crossing: Crossing, pressed: Vector) -> Bool {
  passage = @by_door.get(crossing.door) else return true
  passage.since == :dragged and is_ground_beyond(district, crossing, pressed)
}
