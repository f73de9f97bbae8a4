import ./errand { Errand }
import ./interest { Interest }
import ./vector { Vector }

// One person's body, and what's on their mind.
pub data Walker {
  position: Vector,
  facing: Vector = Vector { x: 1.0 },
  // How far they've come since they last stood still, which is what swings their legs.
  stride: F64 = 0.0,
  // Only the leader of a stranded line has an errand.
  errand: Errand? = none,
  shops_tried: List<Int> = [],
  souvenir: Interest? = none,
  // The seconds until they can see straight again, after leading a line through a door.
  dizziness: F64 = 0.0,
  // The seconds for which a stranded leader has had the umbrella in view.
  gaze: F64 = 0.0,
}

pub fn Walker.step_toward(edit self, goal: Vector, step: F64) {
  next = @position.moved_toward(goal, step)
  distance = @position.distance_to(next)
  if distance < 0.01 {
    @stride = 0.0
  } else {
    @facing = (next - @position).unit()
    @stride += distance
  }

  @position = next
}

pub fn Walker.stand(edit self) { @stride = 0.0 }
