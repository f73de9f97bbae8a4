import ./errand { Errand }
import ./interest { Interest }
import ./vector { Vector }

// A spot on a leader's way, and the seconds for which they haven't got away from it.
pub data Holdup { spot: Vector, seconds: F64 = 0.0 }

// One person's body, and what's on their mind.
pub data Walker {
  position: Vector,
  facing: Vector = Vector { x: 1.0 },
  // How far they've come since they last stood still, which is what swings their legs.
  stride: F64 = 0.0,
  // Only the leader of a stranded line has an errand.
  errand: Errand? = none,
  shops_tried: List<Int> = [],
  souvenir: Interest? = none,
  // The seconds until they can see straight again, after leading a line through a door.
  dizziness: F64 = 0.0,
  // The seconds for which a stranded leader has had the umbrella in view.
  gaze: F64 = 0.0,
  holdup: Holdup? = none,
}

// Nobody's plans have changed, though they may have moved, or bought something.
pub spec fn keeps_errands(before: [Walker], after: [Walker]) -> Bool {
  after.size == before.size and every person in 0..before.size {
    after[person].errand == before[person].errand
      and after[person].shops_tried == before[person].shops_tried
  }
}

// Nor has anything else that's on their minds.
pub spec fn keeps_minds(before: [Walker], after: [Walker]) -> Bool {
  keeps_errands(before, after) and every person in 0..before.size {
    identical(after[person].gaze, before[person].gaze)
      and identical(after[person].dizziness, before[person].dizziness)
  }
}

pub fn Walker.step_toward(edit self, goal: Vector, step: F64) {
  next = @position.moved_toward(goal, step)
  distance = @position.distance_to(next)
  if distance < 0.01 {
    @stride = 0.0
  } else {
    @facing = (next - @position).unit()
    @stride += distance
  }

  @position = next
}

pub fn Walker.stand(edit self) { @stride = 0.0 }
