import ./compass { Compass }
import ./fixtures { at, sample_map }

const step = 0.02

fn sample_tour(take tourists: List<Tourist>) -> Tour { Tour(sample_map, tourists) }

fn hold(edit tour: Tour, heading: Vector, seconds: F64) {
  for _ in 0..(seconds / step).round().to_int_clamped() { _ = tour.advance(heading, step) }
}

test "the guide walks 150 pixels a second, no faster on a diagonal, and stops when let go" {
  var tour = sample_tour([:mabel])
  hold(edit tour, Compass.south.unit(), 1.0)
  expect tour.umbrella().distance_to(at(5, 5) + Vector { y: 150.0 }) < 0.01
  before = tour.umbrella()
  hold(edit tour, Vector { x: -1.0, y: 1.0 }, 1.0)
  expect tour.umbrella().distance_to(before).is_near(150.0, 0.01)
  stopped = tour.umbrella()
  hold(edit tour, Vector {}, 1.0)
  expect tour.umbrella() == stopped
}

test "the tourists string out behind her in order" {
  var tour = sample_tour([:mabel, :otto, :kofi])
  hold(edit tour, Compass.south.unit(), 2.0)
  for person in 1..=3 {
    gap = tour.walkers[person - 1].position - tour.walkers[person].position
    expect gap.y.is_near(27.0, 0.5)
  }
}

fn lines(tour: Tour) -> List<List<Int>> { tour.party.lines.map(line => line.people) }

fn is_at_shop(tour: Tour, person: Int, shop: Int) -> Bool {
  tour.walkers[person].position.distance_to(tour.district.shops[shop].front()) < 30.0
}

test "the first tourist who doesn't fit leads the rest to a shop on this side" {
  var tour = sample_tour([:otto, :priya, :mabel, :walt])
  hold(edit tour, Compass.east.unit(), 4.0)
  expect lines(tour) == [[0, 1, 2], [3, 4]]
  expect tour.walkers[..3].all(walker => walker.position.x > 480.0)
  hold(edit tour, Vector {}, 5.0)
  expect is_at_shop(tour, 3, 0) and tour.walkers[3].souvenir == :shoes
  expect tour.walkers[4].position.distance_to(tour.walkers[3].position) < 30.0
}

test "a leader whose shop is beyond the door takes their line through, and it's cut again" {
  var tour = sample_tour([:kofi, :ingrid, :otto, :priya, :walt, :mabel])
  hold(edit tour, Compass.east.unit(), 2.5)
  hold(edit tour, Compass.north.unit(), 0.5)
  hold(edit tour, Vector { x: 1.0, y: 0.2 }, 5.0)
  hold(edit tour, Vector {}, 8.0)
  expect lines(tour) == [[0, 1, 2], [3, 4, 5], [6]]
  expect is_at_shop(tour, 3, 1) and is_at_shop(tour, 6, 0)
}

test "the door turns only while the guide pushes" {
  var tour = sample_tour([:otto])
  hold(edit tour, Compass.east.unit(), 1.5)
  expect not tour.rotors[0].is_at_rest()
  stalled = copy tour.rotors[0]
  hold(edit tour, Vector {}, 3.0)
  expect tour.rotors[0] == stalled
  hold(edit tour, Compass.north.unit(), 1.5)
  expect tour.party.lines[0].ride is none and tour.umbrella().x > 480.0
}

test "walking along the front of a door doesn't enter it" {
  var tour = sample_tour([:otto])
  hold(edit tour, Compass.north.unit(), 0.6)
  hold(edit tour, Compass.east.unit(), 0.8)
  hold(edit tour, Compass.south.unit(), 1.5)
  expect tour.party.lines[0].ride is none and tour.umbrella().y > 300.0
}
