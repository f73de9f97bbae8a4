// Where a finger or the mouse is held, and whether a move of it is a drag or only a slip. It's all
// in pixels of the screen, since the map may scroll under a press that's still.
import ./vector { Vector }

const longest_slip = 10.0

// A drag comes in many small moves. It's over once it turns back, or rests for this many seconds.
const shortest_rest = 0.15

data Drag { direction: Vector, moved_at: F64 }

pub type Grip {
  pub readonly pixel: Vector,
  // Where it was put or last dragged to, which is what a slip is measured from.
  anchor: Vector,
  drag: Drag? = none,
}

pub fn Grip.new(pixel: Vector) -> Grip { Grip { pixel, anchor: pixel } }

pub fn is_too_far_for_a_slip(move: Vector) -> Bool { move.length() > longest_slip }

// Returns whether the move begins a drag or carries one on. Any other is a slip.
pub fn Grip.move_to(edit self, pixel: Vector, now: F64) -> Bool {
  @pixel = pixel
  move = pixel - @anchor
  if is_too_far_for_a_slip(move) { @drag = Drag { direction: move.unit(), moved_at: now } }
  drag = @drag else return false
  progress = move.along(drag.direction)
  if progress < 0.0 or now - drag.moved_at >= shortest_rest {
    @drag = none
  } else if progress > 0.0 {
    @drag = Drag { ..drag, moved_at: now }
    @anchor = pixel
    return true
  }

  false
}
