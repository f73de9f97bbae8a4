import random
import ./compass { Compass }
import ./guide_helpers { endless_tour, random_offset }
import ./press { Press }
import ./press_helpers { Viewport, canal_door, first_crossing, hold_press }
import ./routes { Crossing }
import ./tour { Tour }

test "a press that's dragged onto a door means it, and slips as the map scrolls don't give it up" {
  set_time_limit(120s)
  (viewport, side) = (each(Viewport.all), each(Compass.all))
  var tour = endless_tour(:day(:wednesday))
  var press = viewport.press(tour, tour.umbrella())
  viewport.drag(edit press, tour, canal_door + side.unit() * 58.0)
  origin = copy press.grip.pixel
  for slip in [9.9, -9.9, 9.9] {
    expect hold_press(edit press, edit tour, viewport, 1.0).is_empty()
    viewport.move(edit press, tour, origin + side.unit() * slip)
  }

  expect first_crossing(press, tour, viewport) == Crossing { door: 0, exit: :east }
}

// A hand drags in many small moves. This leaves the guide where she is.
fn Viewport.slide(self, edit press: Press, edit tour: Tour, point: Vector) {
  pixel = @pixel_of(tour, point)
  while press.grip.pixel != pixel {
    @move(edit press, tour, press.grip.pixel.moved_toward(pixel, 1.5))
    _ = tour.advance(Vector {}, 0.025)
  }
}

test "a gradual drag goes by where it ends, however near that is to a door's edge" {
  (viewport, length) = (each(Viewport.all), F64(each(20..35)))
  (side, door) = each((1.0, some(0)), (-1.0, none))
  edge = Vector { x: 580.0, y: 240.0 }
  var tour = endless_tour(:day(:wednesday))
  var press = viewport.press(tour, edge + Vector { y: side * length })
  viewport.slide(edit press, edit tour, edge - Vector { y: side })
  expect press.door_meant == door
}

test "a slip is measured from where a gradual drag ended" {
  set_time_limit(120s)
  (viewport, length) = (each(Viewport.all), F64(each(20..35)))
  end = canal_door + Vector { x: -58.0 }
  var tour = endless_tour(:day(:wednesday))
  var press = viewport.press(tour, end + Vector { x: length })
  viewport.slide(edit press, edit tour, end)
  expect hold_press(edit press, edit tour, viewport, 1.0).is_empty()
  viewport.move(edit press, tour, press.grip.pixel + Vector { x: -9.9 })
  expect first_crossing(press, tour, viewport) == Crossing { door: 0, exit: :east }
}

test "a finger that trembles from the moment that it's dragged onto a door goes on meaning it" {
  (viewport, side) = (each(Viewport.all), each(Compass.all))
  var tour = endless_tour(:day(:wednesday)), rng = random.new(1)
  var press = viewport.press(tour, tour.umbrella())
  viewport.slide(edit press, edit tour, canal_door + side.unit() * 54.0)
  origin = copy press.grip.pixel
  for _ in 0..80 {
    expect hold_press(edit press, edit tour, viewport, 0.02).is_empty()
    viewport.move(edit press, tour, origin + random_offset(edit rng, 3.0))
  }

  expect first_crossing(press, tour, viewport) == Crossing { door: 0, exit: :east }
}
