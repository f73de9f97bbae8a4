// These play erratically, check the rules against where the bodies are on the map, and then have
// the autopilot clear up the mess.
import random
import ./autopilot
import ./days { Day }
import ./district { District }
import ./fixtures { map_of, sample_outings, tall_symbols }
import ./outing { Outing }
import ./party { guide }
import ./routes { crossings_of, is_at_door, waypoint }
import ./sight
import ./sundays { TourNumber }
import ./tile { Tile }
import ./tour { Tour, longest_step }
import ./vector { Vector }
import ./walking { Lookout }

fn is_in_a_door(district: District, point: Vector) -> Bool {
  district.tiles[Tile.under(point).index()] == :door
}

// The most people who are standing between any two neighboring wings of a door.
fn fullest_compartment(tour: Tour, door: Int) -> Int {
  hub = tour.district.doors[door].area.center()
  inside =
    tour.walkers.map(walker => walker.position - hub).filter(offset => offset.length() < 58.0)
  loads = [0, 1, 2, 3].map(compartment => {
    middle = Vector.at_angle(tour.rotors[door].angle_of(compartment))
    inside.count(offset => offset.along(middle) >= offset.across(middle))
  })

  loads.max() else 0
}

// This reads the map's own text, and so doesn't depend on how the game has read it.
fn is_anything_tall_between(map: Str, from: Vector, to: Vector) -> Bool {
  rows = map.lines()
  for step in 0..=100 {
    point = from + (to - from) * (F64(step) / 100.0)

    // The rule works in whole pixels, so it may let a line shave a corner by less than one.
    is_deep_inside = [(-1.0, -1.0), (-1.0, 1.0), (1.0, -1.0), (1.0, 1.0)].all(((x, y)) => {
      place = Tile.under(point + Vector { x, y })
      tall_symbols.bytes.has(rows[place.row][place.column])
    })

    if is_deep_inside { return true }
  }

  false
}

fn advance_checked(edit tour: Tour, edit lookout: Lookout, map: Str, way: Vector, seconds: F64) {
  before = tour.walkers.map(walker => walker.position)
  wings = tour.rotors.map(rotor => rotor.angle_of(0))
  for news in tour.advance(way, seconds) {
    :rejoined(leader) = news else continue
    expect before[leader].distance_to(before[guide]) <= sight.range
    expect not is_anything_tall_between(map, before[leader], before[guide])
  }

  lookout.check(tour, seconds)

  // A door that she's in waits for her to push, whoever else is in it.
  if way == Vector {} and tour.party.guide_ride() is some(ride) {
    expect tour.rotors[ride.compartment.door].angle_of(0) == wings[ride.compartment.door]
  }

  for index, door in tour.district.doors {
    expect fullest_compartment(tour, index) <= door.capacity
  }

  for line in tour.party.lines {
    for place, person in line.people {
      walker = tour.walkers[person]
      is_riding = line.ride is not none and is_in_a_door(tour.district, walker.position)
      expect is_riding or tour.district.is_open(walker.position)
      expect walker.position.distance_to(before[person]) < 10.0
      expect (walker.errand is not none) == (place == 0 and person != guide)
    }
  }
}

// Half of the time the guide makes for some door, since a random walk would seldom find one.
fn blunder(edit tour: Tour, edit lookout: Lookout, map: Str, edit rng: random.Rng, steps: [F64]) {
  ways = crossings_of(tour.district)
  door = ways[rng.below(ways.size)]
  stagger = Vector.at_angle(F64(rng.below(8)) * 45.0)
  choice = rng.below(6)
  if choice == 0 { _ = tour.send_to_back() }
  for turn in 0..rng.below(120) {
    if tour.ending is not none { return }
    way = match choice {
      0 => Vector {}
      1 | 2 => stagger
      _ if is_at_door(tour.district, door, tour.umbrella()) => door.exit.unit()
      else =>
        waypoint(tour.district, tour.umbrella(), door.entrance(tour.district)) - tour.umbrella()
    }

    advance_checked(edit tour, edit lookout, map, way, steps[turn % steps.size])
  }
}

// Sends that are left over get undone after later cuts and splices, from anywhere in the line.
fn dither(edit tour: Tour, edit rng: random.Rng) {
  for _ in 0..rng.below(4) { tour.undo_send() }
  for _ in 0..rng.below(3) { _ = tour.send_to_back() }
}

fn blunder_and_recover(outing: Outing, seed: u32, steps: [F64], undoes: Bool = false) -> Tour {
  var rng = random.new(seed)
  map = map_of(outing)
  var turn = 0
  var tour = match outing {
    :day(day) => Tour(map, day.tour().tourists, 300.0)
    :sunday(number) => sundays.plan_of(number).tour(300.0)
  }

  var lookout = Lookout(tour)
  for _ in 0..30 {
    if undoes { dither(edit tour, edit rng) }
    blunder(edit tour, edit lookout, map, edit rng, steps)
  }

  while tour.ending is none {
    advance_checked(edit tour, edit lookout, map, autopilot.heading(tour), steps[turn % steps.size])
    turn += 1
  }

  tour
}

test "from Monday to Saturday, erratic play breaks no rule, and the tour can still be won" {
  set_time_limit(120s)
  expect blunder_and_recover(:day(each(Day.all)), u32(each(0..10)), [longest_step]).ending
    == :all_aboard
}

test "on each of Sunday's tours, erratic play breaks no rule, and the tour can still be won" {
  set_time_limit(120s)
  number = each(1..=999)
  expect blunder_and_recover(:sunday(number), u32(number), [longest_step]).ending == :all_aboard
}

// Undos put the line in orders that sends alone can't.
test "with undos, erratic play breaks no rule, and the tour can still be won" {
  set_time_limit(120s)
  (outing, seed) = (each(sample_outings()), u32(each(0..10)))
  expect blunder_and_recover(outing, seed, [longest_step], undoes: true).ending == :all_aboard
}

// A page's steps are a frame long, or else the longest step and then whatever is left of the frame.
table FrameRate | steps: [F64] {
  fast          | [0.007]
  usual         | [0.0167]
  slow          | [0.025, 0.0083]
  uneven        | [0.025, 0.025, 0.0001, 0.011]
}

test "at any frame rate, erratic play breaks no rule, and the tour can still be won" (
  day: Day,
  number: TourNumber,
  seed: u32,
  rate: FrameRate,
) {
  set_time_limit(120s)
  outing = each(Outing.day(day), Outing.sunday(number))
  expect blunder_and_recover(outing, seed, rate.steps).ending == :all_aboard
}
