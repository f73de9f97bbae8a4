// How the parts of a step add up to its rules. A reader of the rules can skip this.
part of step_rules

// The doors have let lines out, and have dealt with the first `count` lines that might go in.
pub spec fn is_cuts_up_to(before: Tour, now: Tour, count: Int) -> Bool {
  now.party.lines.size >= before.party.lines.size
    and keeps_plans(before, before.party, now)
    and comes_out_dizzy(before.party, now, dizzy_seconds)
    and every person, walker in now.walkers { is_unmoved(before.walkers[person], walker) }
    and every index, line in before.party.lines {
      is_left_whole(line, now.party.lines[index])
        or (index < count and is_taken_by_a_door(before, before.party, now, index))
    }
}

spec fn is_unmoved(was: Walker, now: Walker) -> Bool {
  identical(now.position, was.position)
    and identical(now.gaze, was.gaze)
    and (identical(now.dizziness, was.dizziness) or identical(now.dizziness, dizzy_seconds))
}

// A door takes at most this one line, and nobody changes but the leader that it makes.
pub spec fn is_one_entry(before: Tour, after: Tour, index: Int) -> Bool {
  after.party.lines.size >= before.party.lines.size
    and after.walkers.size == before.walkers.size
    and (identical(after, before) or is_taken_by_a_door(before, before.party, after, index))
    and every other, line in before.party.lines {
      other == index or after.party.lines[other] == line
    }
    and every person: Int {
      if before.party.is_leader(person) { after.party.is_leader(person) }
    }
    and every person, was in before.walkers {
      now = after.walkers[person]
      is_new_leader = after.party.is_leader(person) and not before.party.is_leader(person)
      identical(
        now,
        if is_new_leader {
          Walker { ..was, errand: now.errand, shops_tried: now.shops_tried }
        } else {
          was
        },
      )
    }
}

spec fn is_same_day(one: Tour, other: Tour) -> Bool {
  identical(one.district, other.district) and one.tourists == other.tourists
}

pub proof fn one_more_line(before: Tour, so_far: Tour, after: Tour, index: Int) {
  require 0 <= index < before.party.lines.size, is_same_day(before, so_far)
  require is_cuts_up_to(before, so_far, index), is_one_entry(so_far, after, index)
  claim is_cuts_up_to(before, after, index + 1)

  prove every other in 0..index {
    if is_taken_by_a_door(before, before.party, so_far, other) {
      is_taken_by_a_door(before, before.party, after, other)
    }
  } by {
    cut_stays_made(before, so_far, after, other, index)
  }

  cut_is_from_the_start(before, so_far, after, index)
}

proof fn cut_stays_made(before: Tour, so_far: Tour, after: Tour, earlier: Int, index: Int) {
  require earlier < index < before.party.lines.size, is_one_entry(so_far, after, index)
  require is_taken_by_a_door(before, before.party, so_far, earlier)
  claim is_taken_by_a_door(before, before.party, after, earlier)
}

proof fn cut_is_from_the_start(before: Tour, so_far: Tour, after: Tour, index: Int) {
  require 0 <= index < before.party.lines.size, is_same_day(before, so_far)
  require is_cuts_up_to(before, so_far, index)
  claim if is_taken_by_a_door(so_far, so_far.party, after, index) {
    is_taken_by_a_door(before, before.party, after, index)
  }

  people = so_far.party.lines[index].people
  prove people == before.party.lines[index].people
  prove every place in 1..people.size { not so_far.party.is_leader(people[place]) } by {
    follower_is_no_leader(so_far.party, index, place)
  }
}

// Rejoining takes away only an errand and a gaze, so it makes no difference to what a door does.
pub spec fn is_rejoining(before: Tour, joined: Tour) -> Bool {
  is_splice(before, joined.party)
    and joined.walkers.size == before.walkers.size
    and every person, was in before.walkers {
      errand = if joined.party.is_leader(person) { was.errand } else { none }
      identical(joined.walkers[person], Walker { ..was, errand, gaze: gaze_kept(before, person) })
        and (not joined.party.is_leader(person) or identical(gaze_kept(before, person), was.gaze))
    }
}

pub spec fn is_moving(passed: Tour, after: Tour, seconds: F64) -> Bool {
  identical(after.party, passed.party)
    and keeps_errands(passed.walkers, after.walkers)
    and every person, was in passed.walkers {
      identical(after.walkers[person].dizziness, max(was.dizziness - seconds, 0.0))
    }
}

pub proof fn parts_make_a_step(
  before: Tour,
  joined: Tour,
  passed: Tour,
  after: Tour,
  seconds: F64,
) {
  require is_same_day(before, joined), 0.0 <= seconds <= longest_step
  require is_rejoining(before, joined), is_cuts_up_to(joined, passed, joined.party.lines.size)
  require is_moving(passed, after, seconds)
  claim is_splice_and_cuts(before, after)

  prove every index in 0..joined.party.lines.size {
    if is_taken_by_a_door(joined, joined.party, passed, index) {
      is_taken_by_a_door(before, joined.party, after, index)
    }
  }

  prove keeps_plans(before, joined.party, after)
  prove comes_out_dizzy(joined.party, after, 2.0)
  prove is_cuts(before, joined.party, after)
}
