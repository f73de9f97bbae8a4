// What one step of a tour does to its lines, in the words of `Tour.advance`'s claims. None of this
// is ever run, and it's kept apart from the code so that one slip can't change both.
import ./errand { is_right_errand }
import ./party { Line, Party, follower_is_no_leader }
import ./routes { Crossing, is_at_door }
import ./sight { first_to_notice, has_clear_view }
import ./tour { Tour, dizzy_seconds, longest_step }
import ./walker { Walker, keeps_errands }

part proofs/step_rules

// First a piece may rejoin, which gives the party `joined`, and then the doors may cut its lines.
pub spec fn is_splice_and_cuts(before: Tour, after: Tour) -> Bool {
  any joined: Party { is_splice(before, joined) and is_cuts(before, joined, after) }
}

// The first piece whose leader has noticed the umbrella joins the end of the guide's line, whole
// and in order. No other line changes.
spec fn is_splice(before: Tour, joined: Party) -> Bool {
  lines = before.party.lines
  match first_to_notice(before.district, before.party, before.walkers) {
    none => joined.lines == lines
    some(index) => joined.lines[0].people == lines[0].people + lines[index].people
      and joined.lines[0].ride is none
      and joined.lines[1..] == lines[1..index] + lines[index + 1..]
  }
}

spec fn is_cuts(before: Tour, joined: Party, after: Tour) -> Bool {
  after.party.lines.size >= joined.lines.size
    and keeps_plans(before, joined, after)
    and comes_out_dizzy(joined, after, 2.0)
    and every index, line in joined.lines {
      is_left_whole(line, after.party.lines[index])
        or is_taken_by_a_door(before, joined, after, index)
    }
}

// A line that doesn't start into a door stays as it is, though it may come out of one.
spec fn is_left_whole(was: Line, now: Line) -> Bool {
  now.people == was.people and (now.ride is none or now.ride == was.ride)
}

// The door that a line's leader is at takes the front of it, as many as the door's number. The rest
// become one new line in the same order, outside the door, and its leader sets off. It never takes
// a leader who has spotted the umbrella.
spec fn is_taken_by_a_door(before: Tour, joined: Party, after: Tour, index: Int) -> Bool {
  was = joined.lines.get(index) else return false
  now = after.party.lines.get(index) else return false
  ride = now.ride else return false
  door = before.district.doors.get(ride.compartment.door) else return false
  leader = before.walkers.get(was.people[0]) else return false
  way = Crossing { door: ride.compartment.door, exit: ride.exit }
  room = door.capacity
  if not is_at_door(before.district, way, leader.position) or leader.gaze > 0.0 { return false }
  if was.people.size <= room { return now.people == was.people }
  now.people == was.people[..room]
    and sets_off(before, after, was.people[room], way)
    and any added in joined.lines.size..after.party.lines.size {
      after.party.lines[added].people == was.people[room..]
        and after.party.lines[added].ride is none
    }
}

// A new leader picks a shop by their own interest and the shops that they had tried, measuring from
// the door that cut them off. It then counts as tried.
spec fn sets_off(before: Tour, after: Tour, leader: Int, way: Crossing) -> Bool {
  tourist = before.tourists.get(leader - 1) else return false
  was = before.walkers.get(leader) else return false
  now = after.walkers.get(leader) else return false
  errand = now.errand else return false
  tried = was.shops_tried
  is_right_errand(before.district, errand, way.entrance(before.district), tourist.interest, tried)
    and now.shops_tried == if tried.has(errand.shop) { tried } else { tried + [errand.shop] }
}

// Only a new leader picks a shop. The others keep theirs, and nobody forgets one that they've
// tried.
spec fn keeps_plans(before: Tour, joined: Party, after: Tour) -> Bool {
  after.walkers.size == before.walkers.size and every person, now in after.walkers {
    if joined.is_leader(person) {
      now.errand?.shop == before.walkers[person].errand?.shop
        and now.shops_tried == before.walkers[person].shops_tried
    } else {
      after.party.is_leader(person) or now.shops_tried == before.walkers[person].shops_tried
    }
  }
}

// A tourist who leads a line out of a door has at least so many seconds of dizziness to come.
spec fn comes_out_dizzy(joined: Party, after: Tour, at_least: F64) -> Bool {
  every index in 1..min(joined.lines.size, after.party.lines.size) {
    if joined.lines[index].ride is not none and after.party.lines[index].ride is none {
      after.walkers.get(joined.lines[index].people[0]) is some(leader)
        and leader.dizziness >= at_least
    }
  }
}

// A leader's gaze grows by just the time that has passed, and only while they have a clear view. It
// starts over when they lose that, or rejoin.
pub spec fn counts_gazes(before: Tour, after: Tour, seconds: F64) -> Bool {
  after.walkers.size == before.walkers.size and every index in 1..after.party.lines.size {
    leader = after.party.lines[index].people[0]
    0 <= leader < after.walkers.size
      and if has_clear_view(after.district, after.party, after.walkers, index) {
        identical(after.walkers[leader].gaze, gaze_kept(before, leader) + seconds)
      } else {
        after.walkers[leader].gaze == 0.0
      }
  }
}

spec fn gaze_kept(before: Tour, person: Int) -> F64 {
  require 0 <= person < before.walkers.size

  joining = first_to_notice(before.district, before.party, before.walkers)
  if joining is some(index) and before.party.lines[index].people[0] == person {
    0.0
  } else {
    before.walkers[person].gaze
  }
}

// Dizziness wears off as fast as time passes, unless a door has just started it again.
pub spec fn counts_dizziness(before: Tour, after: Tour, seconds: F64) -> Bool {
  after.walkers.size == before.walkers.size and every person, now in after.walkers {
    identical(now.dizziness, max(before.walkers[person].dizziness - seconds, 0.0))
      or identical(now.dizziness, max(dizzy_seconds - seconds, 0.0))
  }
}
