// The four ways that a door's compartment can face, in the order that it passes them.
pub type Compass = east | north | west | south

pub fn Compass.opposite(self) -> Compass { Compass.all[(Int(self) + 2) % 4] }

expect Compass.all.map(side => side.opposite()) == [:west, :south, :east, :north]
