// What one step of a tour does to its lines, in the words of `Tour.advance`'s claims. None of this
// is ever run, and it's kept apart from the code so that one slip can't change both.
import ./errand { is_right_shop }
import ./party { Line, Party, Ride }
import ./riding { is_at_door }
import ./routes { Crossing }
import ./sight { first_to_notice }
import ./tour { Tour }
import ./walker { Walker }

// First a piece may rejoin, which gives the party `joined`, and then the doors may cut its lines.
pub spec fn is_splice_and_cuts(before: Tour, after: Tour) -> Bool {
  any joined: Party { is_splice(before, joined) and is_cuts(before, joined, after) }
}

// The first piece whose leader has noticed the umbrella joins the end of the guide's line, whole
// and in order. No other line changes.
pub spec fn is_splice(before: Tour, joined: Party) -> Bool {
  lines = before.party.lines
  match first_to_notice(before.district, before.party, before.walkers) {
    none => joined.lines == lines
    some(index) => joined.lines[0].people == lines[0].people + lines[index].people
      and joined.lines[0].ride is none
      and joined.lines[1..] == lines[1..index] + lines[index + 1..]
  }
}

pub spec fn is_cuts(before: Tour, joined: Party, after: Tour) -> Bool {
  after.party.lines.size >= joined.lines.size and every index, line in joined.lines {
    is_left_whole(line, after.party.lines[index])
      or is_taken_by_a_door(before, joined, after, index)
  }
}

// A line that doesn't start into a door stays as it is, though it may come out of one.
pub spec fn is_left_whole(was: Line, now: Line) -> Bool {
  now.people == was.people and (now.ride is none or now.ride == was.ride)
}

// The door that a line's leader is at takes the front of it, as many as the door's number. The rest
// become one new line in the same order, outside the door.
pub spec fn is_taken_by_a_door(before: Tour, joined: Party, after: Tour, index: Int) -> Bool {
  was = joined.lines.get(index) else return false
  now = after.party.lines.get(index) else return false
  ride = now.ride else return false
  door = before.district.doors.get(ride.compartment.door) else return false
  leader = before.walkers.get(was.people[0]) else return false
  way = Crossing { door: ride.compartment.door, exit: ride.exit }
  room = door.capacity
  if not is_at_door(before.district, way, leader.position) { return false }
  if was.people.size <= room { return now.people == was.people }
  now.people == was.people[..room] and any added in joined.lines.size..after.party.lines.size {
    after.party.lines[added].people == was.people[room..] and after.party.lines[added].ride is none
  }
}
