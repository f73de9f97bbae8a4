// When a stranded leader can see the umbrella.
import ./district { District }
import ./party { Party, guide, stands_in_one_place }
import ./walker { Walker }

pub const range = 165.0

// How long a leader has to keep the umbrella in view before they come back to it.
pub const seconds_to_notice = 0.45

// The rule as the claims state it: the leader and the guide are both out of the doors and close
// enough, the leader isn't dizzy, and no point between the two is inside anything tall.
pub spec fn has_clear_view(
  district: District,
  party: Party,
  walkers: [Walker],
  index: Int,
) -> Bool {
  leader = party.lines[index].people[0]
  if leader < 0 or leader >= walkers.size { return false }
  (eye, umbrella) = (walkers[leader].position, walkers[guide].position)
  party.lines[index].ride is none
    and party.lines[0].ride is none
    and walkers[leader].dizziness == 0.0
    and eye.distance_to(umbrella) <= range
    and district.is_clear_between(eye, umbrella)
}

pub fn sees_umbrella(district: District, party: Party, walkers: [Walker], index: Int) -> Bool {
  require 1 <= index < party.lines.size
  claim result == has_clear_view(district, party, walkers, index)

  if party.is_guide_in_door() or party.lines[index].ride is not none { return false }
  leader = walkers[party.lines[index].leader()]
  umbrella = walkers[guide].position
  leader.dizziness == 0.0
    and leader.position.distance_to(umbrella) <= range
    and district.is_in_view(leader.position, umbrella)
}

spec fn has_watched(
  district: District,
  party: Party,
  before: [Walker],
  after: [Walker],
  index: Int,
  seconds: F64,
) -> Bool {
  require 1 <= index < party.lines.size, after.size == before.size

  leader = party.lines[index].people[0]
  0 <= leader < before.size
    and identical(
      after[leader].gaze,
      if has_clear_view(district, party, before, index) {
        before[leader].gaze + seconds
      } else {
        0.0
      },
    )
}

// Adds to the time that each leader has had the umbrella in view. Losing it starts them over.
pub fn watch(district: District, party: Party, edit walkers: List<Walker>, seconds: F64) {
  claim walkers.size == (old walkers).size
  claim every person, walker in walkers {
    identical(walker, Walker { ..old walkers[person], gaze: walker.gaze })
      and (party.is_leader(person) or identical(walker.gaze, old walkers[person].gaze))
  }

  claim every index in 1..party.lines.size {
    has_watched(district, party, old walkers, walkers, index, seconds)
  }

  for index in 1..party.lines.size {
    invariant every person, walker in walkers {
      identical(walker, Walker { ..old walkers[person], gaze: walker.gaze })
        and (identical(walker.gaze, old walkers[person].gaze)
          or any done in 1..index { party.lines[done].people[0] == person })
    }

    invariant every done in 1..index {
      has_watched(district, party, old walkers, walkers, done, seconds)
    }

    prove every done in 1..index {
      party.lines[done].people[0] != party.lines[index].people[0]
    } by {
      stands_in_one_place(party, done, 0, index, 0)
    }

    is_seen = sees_umbrella(district, party, walkers, index)
    edit leader = walkers[party.lines[index].leader()]
    leader.gaze = if is_seen { leader.gaze + seconds } else { 0.0 }
  }
}

// A stranded leader has looked for long enough, and can still see the umbrella.
pub spec fn has_noticed(district: District, party: Party, walkers: [Walker], index: Int) -> Bool {
  1 <= index < party.lines.size
    and has_clear_view(district, party, walkers, index)
    and walkers[party.lines[index].people[0]].gaze >= seconds_to_notice
}

// When several are ready at once, they rejoin one at a time, in the order of their lines.
pub spec fn first_to_notice(district: District, party: Party, walkers: [Walker]) -> Int? {
  claim if result is some(index) { has_noticed(district, party, walkers, index) }
  claim every earlier in 1..(result else party.lines.size) {
    not has_noticed(district, party, walkers, earlier)
  }

  for index in 1..party.lines.size {
    if has_noticed(district, party, walkers, index) { return index }
  }

  none
}

pub fn line_to_rejoin(district: District, party: Party, walkers: [Walker]) -> Int? {
  claim result == first_to_notice(district, party, walkers)

  for index in 1..party.lines.size {
    invariant every earlier in 1..index { not has_noticed(district, party, walkers, earlier) }

    has_looked = walkers[party.lines[index].leader()].gaze >= seconds_to_notice
    if has_looked and sees_umbrella(district, party, walkers, index) { return index }
  }

  none
}
