// Rectangles and straight lines, in whole pixels so that no rounding can open a gap in a wall.
import ./vector { Vector }

const farthest = 10_000

pub type Coordinate = Int where -farthest <= it <= farthest

pub data Pixel { x: Coordinate, y: Coordinate }

pub fn Pixel.nearest(point: Vector) -> Pixel {
  Pixel {
    x: point.x.round().to_int_clamped(-farthest, farthest),
    y: point.y.round().to_int_clamped(-farthest, farthest),
  }
}

pub data Rect { left: Coordinate, top: Coordinate, right: Coordinate, bottom: Coordinate }
  where left <= right and top <= bottom

pub fn Rect.width(self) -> Int { @right - @left }

pub fn Rect.height(self) -> Int { @bottom - @top }

pub fn Rect.center(self) -> Vector {
  Vector { x: F64(@left + @right) / 2.0, y: F64(@top + @bottom) / 2.0 }
}

pub fn Rect.grown_by(self, margin: Size) -> Rect {
  Rect {
    left: @left - margin,
    top: @top - margin,
    right: @right + margin,
    bottom: @bottom + margin,
  }
}

pub fn Rect.nearest_to(self, point: Vector) -> Vector {
  Vector { x: point.x.clamp(F64(@left), F64(@right)), y: point.y.clamp(F64(@top), F64(@bottom)) }
}

pub fn Rect.has(self, point: Vector) -> Bool {
  claim result == (F64(@left) <= point.x <= F64(@right) and F64(@top) <= point.y <= F64(@bottom))

  @nearest_to(point) == point
}

pub spec fn Rect.encloses(self, inner: Rect) -> Bool {
  @left <= inner.left and inner.right <= @right and @top <= inner.top and inner.bottom <= @bottom
}

// Whether the point that's `part / whole` of the way from one pixel to another is in a rectangle.
spec fn is_inside_at(rect: Rect, from: Pixel, to: Pixel, part: Int, whole: Int) -> Bool {
  x = from.x * whole + (to.x - from.x) * part
  y = from.y * whole + (to.y - from.y) * part
  rect.left * whole <= x <= rect.right * whole and rect.top * whole <= y <= rect.bottom * whole
}

// Whether no point on the straight line between two pixels is in a rectangle, or on its edge.
pub spec fn misses(rect: Rect, from: Pixel, to: Pixel) -> Bool {
  every whole: Size {
    every part in 0..=whole { whole == 0 or not is_inside_at(rect, from, to, part, whole) }
  }
}

spec fn touches_at(rect: Rect, from: Pixel, to: Pixel, part: Int, whole: Int) -> Bool {
  0 <= part <= whole and whole > 0 and is_inside_at(rect, from, to, part, whole)
}

// A line misses a rectangle if it stops short of it, or passes all four corners on the same side.
pub fn Rect.is_between(self, from: Pixel, to: Pixel) -> Bool {
  claim result == not misses(self, from, to)

  if max(from.x, to.x) < @left or min(from.x, to.x) > @right { return false }
  if max(from.y, to.y) < @top or min(from.y, to.y) > @bottom { return false }
  a = side_of(from, to, @left, @top)
  b = side_of(from, to, @right, @top)
  c = side_of(from, to, @left, @bottom)
  d = side_of(from, to, @right, @bottom)
  parts_the_corners = min(min(a, b), min(c, d)) <= 0 <= max(max(a, b), max(c, d))

  // Any other line starts inside the rectangle, or comes in by one of its four sides.
  prove if parts_the_corners {
    touches_at(self, from, to, 0, 1)
      or touches_at(self, from, to, @left - from.x, to.x - from.x)
      or touches_at(self, from, to, from.x - @right, from.x - to.x)
      or touches_at(self, from, to, @top - from.y, to.y - from.y)
      or touches_at(self, from, to, from.y - @bottom, from.y - to.y)
  } by {
    // The way that the line runs decides which two sides it can come in by.
    cases from.x < to.x, from.y < to.y
  }

  parts_the_corners
}

// This is positive on one side of the line, negative on the other, and zero on the line itself.
fn side_of(from: Pixel, to: Pixel, x: Coordinate, y: Coordinate) -> Int {
  (to.x - from.x) * (y - from.y) - (to.y - from.y) * (x - from.x)
}
