// How people move while they aren't in a door. Speeds are in pixels a second.
import ./district { District }
import ./party { Line, Party, guide }
import ./patience { has_lost_patience, note_holdup }
import ./routes { keep_clear, waypoint }
import ./vector { Vector }
import ./walker { Walker, keeps_minds }

pub const guide_speed = 150.0
pub const hurry_speed = 215.0
const stroll_speed = 100.0

pub const gap_in_line = 27.0
const starting_row_size = 7

// Tourists who are closer together than this drift apart.
const elbow_room = 19.0

// The line starts folded in two behind the guide, so that it fits in a small room.
pub fn line_up(start: Vector, people: Size) -> List<Walker> {
  List.filled_by(people, place => {
    (row, along) = (place / starting_row_size, place % starting_row_size)
    column = if row % 2 == 0 { along } else { starting_row_size - 1 - along }
    Walker { position: start + Vector { x: -F64(column), y: F64(row) } * gap_in_line }
  })
}

// `heading` is the way that the player is steering, and is zero when they aren't.
pub fn walk(
  district: District,
  party: Party,
  edit walkers: List<Walker>,
  heading: Vector,
  seconds: F64,
) {
  claim keeps_minds(old walkers, walkers)

  for line in party.lines {
    if line.ride is not none { continue }
    if line.leader() == guide {
      steer(district, edit walkers[guide], heading, seconds)
    } else {
      run_errand(district, edit walkers[line.leader()], seconds)
    }

    follow(district, line, edit walkers, seconds)
  }

  afoot = party.lines.filter(line => line.ride is none).flat_map(line => line.people)
  for person in afoot { note_holdup(district, edit walkers[person], seconds) }
  make_room(district, afoot, edit walkers, seconds)
}

// The guide's line forms up along the side of the bus, to be counted.
pub fn form_up(district: District, line: Line, edit walkers: List<Walker>, seconds: F64) {
  claim keeps_minds(old walkers, walkers)

  stop = district.stop
  for place, person in line.people {
    spot = if person == guide {
      Vector { x: stop.center().x, y: F64(stop.top) + 14.0 }
    } else {
      share = (F64(place) - 0.5) / F64(line.people.size - 1)
      Vector { x: F64(stop.left) + F64(stop.width()) * share, y: F64(stop.bottom) - 13.0 }
    }

    approach(district, edit walkers[person], spot, hurry_speed * seconds)
  }
}

pub fn approach(district: District, edit walker: Walker, goal: Vector, step: F64) {
  walker.step_toward(waypoint(district, walker.position, goal), step)
  walker.position = keep_clear(district, walker.position)
}

fn steer(district: District, edit walker: Walker, heading: Vector, seconds: F64) {
  step = guide_speed * seconds
  walker.step_toward(walker.position + heading.unit() * step, step)
  walker.position = keep_clear(district, walker.position)
}

fn run_errand(district: District, edit leader: Walker, seconds: F64) {
  errand = copy (leader.errand else return)
  if leader.gaze > 0.0 {
    leader.stand()
  } else if errand.progress(district, leader.position) == :at_shop {
    leader.stand()
    leader.souvenir = district.shops[errand.shop].interest
  } else {
    approach(district, edit leader, errand.next_stop(district), stroll_speed * seconds)
  }
}

// Each follower closes the gap to the person in front, as fast as they have to.
fn follow(district: District, line: Line, edit walkers: List<Walker>, seconds: F64) {
  for place in 1..line.people.size {
    ahead = walkers[line.people[place - 1]].position
    edit follower = walkers[line.people[place]]
    slack = follower.position.distance_to(ahead) - gap_in_line
    if slack > 0.0 {
      approach(district, edit follower, ahead, min(slack, hurry_speed * seconds))
    } else {
      follower.stand()
    }
  }
}

// Tourists drift apart when they're too close. Nobody pushes the guide, or a leader who has lost
// patience, since at a corner a crowd could push them back as fast as they walk.
fn make_room(district: District, people: [Int], edit walkers: List<Walker>, seconds: F64) {
  for person in people {
    if person == guide or has_lost_patience(walkers[person]) { continue }
    here = walkers[person].position
    var shove = Vector {}
    for other in people {
      away = here - walkers[other].position
      shove += away.unit() * max(elbow_room - away.length(), 0.0)
    }

    if shove == Vector {} { continue }
    walkers[person].position = keep_clear(district, here.moved_toward(here + shove, 60.0 * seconds))
  }
}
