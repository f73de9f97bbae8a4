// The part of a revolving door that turns. It has four compartments, and moves a quarter at a time.
import ./compass { Compass }
import ./vector { Vector }

// Where riders stand, as a distance out from the hub and a distance to one side.
const seats = [(44.0, 0.0), (33.0, -21.0), (33.0, 21.0), (17.0, 0.0), (31.0, 0.0)]

// `swing` is how much of the current quarter turn is done. People only get in and out at 0.
pub type Rotor { quarters: Int = 0, swing: F64 = 0.0 }

pub fn Rotor.new() -> Rotor { Rotor {} }

pub fn Rotor.is_at_rest(self) -> Bool { @swing == 0.0 }

pub fn Rotor.compartment_facing(self, side: Compass) -> Int? {
  if @is_at_rest() { (Int(side) - @quarters).floor_mod(4) } else { none }
}

// The direction of the middle of a compartment, in degrees.
pub fn Rotor.angle_of(self, compartment: Int) -> F64 {
  (F64(compartment + @quarters) + @swing) * 90.0
}

// Where one of a compartment's riders stands, measured from the hub.
pub fn Rotor.seat(self, compartment: Int, place: Int) -> Vector {
  (out, aside) = seats[place]
  angle = @angle_of(compartment)
  Vector.at_angle(angle) * out + Vector.at_angle(angle + 90.0) * aside
}

// The rotor always stops at the end of a quarter, however hard it's pushed.
pub fn Rotor.push(edit self, quarters: F64) {
  @swing += quarters
  if @swing >= 1.0 { self = Rotor { quarters: (@quarters + 1) % 4 } }
}

test "two quarter turns bring a compartment to the other side" {
  var rotor = Rotor()
  expect rotor.compartment_facing(:west) == 2
  rotor.push(0.6)
  expect rotor.compartment_facing(:west) is none
  rotor.push(0.6)
  expect rotor.compartment_facing(:south) == 2
  rotor.push(5.0)
  expect rotor.compartment_facing(:east) == 2
  expect rotor.seat(2, 0).distance_to(Vector { x: 44.0 }) < 1e-9
}
