const kiosk = Rect { left: 4, top: 4, right: 8, bottom: 7 }

fn at(x: Coordinate, y: Coordinate) -> Pixel { Pixel { x, y } }

expect kiosk.is_between(at(0, 5), at(12, 5))
expect not kiosk.is_between(at(0, 5), at(3, 5))
expect not kiosk.is_between(at(0, 7), at(7, 0))

// A line that only grazes a corner is blocked.
expect kiosk.is_between(at(0, 8), at(8, 0))

type Nearby = Int where 0 <= it <= 12

test "a rectangle is between two pixels just when a walk from one to the other touches it" (
  from: (Nearby, Nearby),
  to: (Nearby, Nearby),
) {
  // With this many steps, one lands on every place where the line meets a row or a column.
  steps = max((to.0 - from.0).abs(), 1) * max((to.1 - from.1).abs(), 1)
  var is_touched = false
  for step in 0..=steps {
    x = from.0 * steps + (to.0 - from.0) * step
    y = from.1 * steps + (to.1 - from.1) * step
    if 4 * steps <= x <= 8 * steps and 4 * steps <= y <= 7 * steps { is_touched = true }
  }

  expect kiosk.is_between(at(from.0, from.1), at(to.0, to.1)) == is_touched
}
