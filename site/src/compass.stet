import ./vector { Vector }

// The four ways that a door's compartment can face, in the order that it passes them.
pub table Compass | dx: Int | dy: Int {
  east            | 1       | 0
  north           | 0       | -1
  west            | -1      | 0
  south           | 0       | 1
}

pub fn Compass.opposite(self) -> Compass { Compass.all[(Int(self) + 2) % 4] }

pub fn Compass.unit(self) -> Vector { Vector { x: F64(@dx), y: F64(@dy) } }

expect Compass.all.map(side => side.opposite()) == [:west, :south, :east, :north]
