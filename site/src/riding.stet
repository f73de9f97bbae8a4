// How people move in a revolving door: into their seats, round with it, and out of the far side.
import ./district { District, Door }
import ./party { Line, Party, Ride, guide }
import ./rotor { Rotor }
import ./vector { Vector }
import ./walker { Walker, keeps_minds }
import ./walking { approach, guide_speed, hurry_speed }

// These are in quarter turns a second. The guide leans on a door harder than her tourists do.
const guide_push = 2.0
const tourist_push = 1.4

const exit_distance = 58.0

// Moves everyone who has a ride, and turns each door whose riders are all ready.
pub fn ride(
  district: District,
  party: Party,
  edit rotors: List<Rotor>,
  edit walkers: List<Walker>,
  is_pushing: Bool,
  seconds: F64,
) {
  claim keeps_minds(old walkers, walkers)

  for index, door in district.doors {
    edit rotor = rotors[index]
    lines = party.lines.filter(line => line.ride?.compartment.door == index)
    if not rotor.is_at_rest() or lines.all(line => is_ready_to_turn(door, rotor, line, walkers)) {
      rotor.push(turning_speed(lines, is_pushing) * seconds)
      for line in lines { carry(door, rotor, line, edit walkers) }
    } else {
      for line in lines {
        step_in_or_out(district, door, rotor, line, edit walkers, seconds)
      }
    }
  }
}

// Whether the whole of a line has stepped out on the far side.
pub fn is_through(door: Door, rotor: Rotor, line: Line, walkers: [Walker]) -> Bool {
  is_at_exit(rotor, line) and is_in_place(door, rotor, line, walkers)
}

// A door that the guide is in waits for her to push, whoever else is in it.
fn turning_speed(lines: [Line], is_pushing: Bool) -> F64 {
  if lines.is_empty() { return 0.0 }
  if lines[0].leader() != guide { return tourist_push }
  if is_pushing { guide_push } else { 0.0 }
}

fn is_ready_to_turn(door: Door, rotor: Rotor, line: Line, walkers: [Walker]) -> Bool {
  not is_at_exit(rotor, line) and is_in_place(door, rotor, line, walkers)
}

fn ride_of(line: Line) -> Ride { line.ride else panic("the line isn't in a door") }

// Whether the door has brought a line round to the far side, so that it only has to step out.
pub fn is_at_exit(rotor: Rotor, line: Line) -> Bool {
  rotor.compartment_facing(ride_of(line).exit) == ride_of(line).compartment.number
}

// Where a rider should be: in their seat, or straight out from it once they've reached the exit.
fn spot(door: Door, rotor: Rotor, line: Line, place: Int) -> Vector {
  seat = door.area.center() + rotor.seat(ride_of(line).compartment.number, place)
  if is_at_exit(rotor, line) { seat + ride_of(line).exit.unit() * exit_distance } else { seat }
}

fn is_in_place(door: Door, rotor: Rotor, line: Line, walkers: [Walker]) -> Bool {
  for place, person in line.people {
    if walkers[person].position.distance_to(spot(door, rotor, line, place)) > 0.5 { return false }
  }

  true
}

fn carry(door: Door, rotor: Rotor, line: Line, edit walkers: List<Walker>) {
  for place, person in line.people {
    seat = door.area.center() + rotor.seat(ride_of(line).compartment.number, place)
    walkers[person].step_toward(seat, F64.infinity())
  }
}

fn step_in_or_out(
  district: District,
  door: Door,
  rotor: Rotor,
  line: Line,
  edit walkers: List<Walker>,
  seconds: F64,
) {
  entrance = ride_of(line).exit.opposite()
  is_leaving = is_at_exit(rotor, line)
  is_entering = rotor.compartment_facing(entrance) == ride_of(line).compartment.number
  for place, person in line.people {
    edit walker = walkers[person]
    step = (if is_leaving { guide_speed } else { hurry_speed }) * seconds
    if is_entering and not door.has_in_doorway(entrance, walker.position) {
      approach(district, edit walker, door.mouth(entrance), step)
    } else {
      walker.step_toward(spot(door, rotor, line, place), step)
    }
  }
}
