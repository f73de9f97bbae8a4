// How long a leader puts up with being held on one spot, before they push through.
import ./district { District }
import ./walker { Holdup, Walker }

const seconds_of_patience = 0.5

// A leader who gets no further than this from a spot is still held up there.
const holdup_radius = 19.0

// Patience that's lost stays lost as far as the next door or the shop, so no crowd gets another go.
pub fn note_holdup(district: District, edit walker: Walker, seconds: F64) {
  if not is_going_somewhere(district, walker) {
    walker.holdup = none
  } else if edit walker.holdup is some(holdup)
      and (is_too_long(holdup) or walker.position.distance_to(holdup.spot) <= holdup_radius) {
    holdup.seconds += seconds
  } else {
    walker.holdup = Holdup { spot: walker.position }
  }
}

pub fn has_lost_patience(walker: Walker) -> Bool {
  walker.holdup is some(holdup) and is_too_long(holdup)
}

fn is_too_long(holdup: Holdup) -> Bool { holdup.seconds >= seconds_of_patience }

// Only a stranded leader has anywhere to be, and only until they're at their next door or shop.
fn is_going_somewhere(district: District, walker: Walker) -> Bool {
  errand = walker.errand else return false
  errand.progress(district, walker.position) is :on_the_way | :near_shop
}
