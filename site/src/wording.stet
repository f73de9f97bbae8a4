// The sentences that describe a tour.
import ./forecast { Cut }
import ./party { Line }
import ./tour { Tour }

// The time that's left, rounded up so that 0:00 only shows once it's gone.
pub fn countdown(seconds: F64) -> Text {
  whole = seconds.ceil().to_int_clamped()
  "{whole / 60}:{(whole % 60).zero_pad(2)}"
}

pub fn capitalized(phrase: Str) -> Text { phrase[..1].upper_ascii() + phrase[1..] }

// Where a stranded line is, as in "at the cake shop".
pub fn whereabouts(tour: Tour, line: Line) -> Text {
  leader = tour.walkers[line.leader()]
  errand = leader.errand else return "with you"
  shop = tour.district.shops[errand.shop]
  match errand.progress(tour.district, leader.position) {
    :on_the_way | :at_door => "off to {shop.interest.shop}"
    :near_shop | :at_shop => "at {shop.interest.shop}"
  }
}

// The most useful thing to tell the player now. `cuts` is the forecast for the door ahead.
pub fn advice(
  tour: Tour,
  cuts: [Cut],
  is_demonstration: Bool = false,
  is_press_refused: Bool = false,
) -> Text {
  if tour.ending is not none { return "It's time for the head count." }
  if tour.has_door_to_push() and not is_demonstration {
    if is_press_refused { return "Lift and press again to push the door round." }
    return "Keep holding to push the door round."
  }

  leaders = tour.party.lines[1..].map(line => line.leader())
  if leaders.first_where(leader => tour.walkers[leader].gaze > 0.0) is some(leader) {
    return "{tour.tourist(leader).title} has spotted the umbrella. Stay in view!"
  }

  if cuts.last() is some(cut) { return warning(tour, cut) }
  match leaders {
    [] => "Everyone is with you. Head for the bus!"
    [leader] => {
      place = whereabouts(tour, tour.party.lines[1])
      "{tour.tourist(leader).title} is {place}. Go and show your umbrella."
    }
    else => "The group is in {tour.party.lines.size} pieces. Show your umbrella to each leader."
  }
}

fn warning(tour: Tour, last_cut: Cut) -> Text {
  if last_cut.goes_through {
    return "This door will cut the line, but they'll all come through."
  }

  tourist = tour.tourist(last_cut.leader)
  "This door will cut off {tourist.title}, who will wander off to {tourist.interest.shop}."
}

expect [60.0, 59.01, 9.0, 0.2, 0.0].map(countdown) == ["1:00", "1:00", "0:09", "0:01", "0:00"]
