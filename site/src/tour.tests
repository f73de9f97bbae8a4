import ./compass { Compass }
import ./fixtures { at, sample_map }

const step = 0.02

fn sample_tour(take tourists: List<Tourist>) -> Tour { Tour(sample_map, tourists) }

fn hold(edit tour: Tour, heading: Vector, seconds: F64) {
  for _ in 0..(seconds / step).round().to_int_clamped() { _ = tour.advance(heading, step) }
}

test "the guide walks 150 pixels a second, no faster on a diagonal, and stops when let go" {
  var tour = sample_tour([:mabel])
  hold(edit tour, Compass.south.unit(), 1.0)
  expect tour.umbrella().distance_to(at(5, 5) + Vector { y: 150.0 }) < 0.01
  before = tour.umbrella()
  hold(edit tour, Vector { x: -1.0, y: 1.0 }, 1.0)
  expect tour.umbrella().distance_to(before).is_near(150.0, 0.01)
  stopped = tour.umbrella()
  hold(edit tour, Vector {}, 1.0)
  expect tour.umbrella() == stopped
}

test "the tourists string out behind her in order" {
  var tour = sample_tour([:mabel, :otto, :kofi])
  hold(edit tour, Compass.south.unit(), 2.0)
  for person in 1..=3 {
    gap = tour.walkers[person - 1].position - tour.walkers[person].position
    expect gap.y.is_near(27.0, 0.5)
  }
}
