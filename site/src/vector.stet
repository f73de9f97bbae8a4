// A position or a direction in the plane, with y pointing down.
pub data Vector { x: F64 = 0.0, y: F64 = 0.0 }
pub Vector is vector

// Angles are in degrees, and run counterclockwise on the screen from east.
pub fn Vector.at_angle(degrees: F64) -> Vector {
  Vector { x: degrees.to_radians().cos(), y: -degrees.to_radians().sin() }
}

pub fn Vector.length(self) -> F64 { (@x * @x + @y * @y).sqrt() }

pub fn Vector.distance_to(self, other: Vector) -> F64 { (other - self).length() }

// How far this reaches in the direction of `unit`.
pub fn Vector.along(self, unit: Vector) -> F64 { @x * unit.x + @y * unit.y }

// How far this strays to either side of the direction of `unit`.
pub fn Vector.across(self, unit: Vector) -> F64 { (@x * unit.y - @y * unit.x).abs() }

// The same direction with a length of 1. Zero has no direction, and stays zero.
pub fn Vector.unit(self) -> Vector {
  if @length() == 0.0 { self } else { self / @length() }
}

// Where a step toward `goal` ends, without overshooting.
pub fn Vector.moved_toward(self, goal: Vector, step: F64) -> Vector {
  if @distance_to(goal) <= step { goal } else { self + (goal - self).unit() * step }
}

expect Vector { x: 3.0, y: 4.0 }.length() == 5.0
expect Vector {}.unit() == Vector {}
expect Vector.at_angle(90.0).distance_to(Vector { y: -1.0 }) < 1e-9
expect Vector {}.moved_toward(Vector { x: 10.0 }, 4.0) == Vector { x: 4.0 }
expect Vector {}.moved_toward(Vector { x: 10.0 }, 40.0) == Vector { x: 10.0 }
