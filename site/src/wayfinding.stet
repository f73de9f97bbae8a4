// The heading that takes the guide to a place that the player has pressed.
import ./district { District }
import ./routes { Crossing, can_walk, crossings_of, is_at_door, keep_clear, waypoint }
import ./tile { Tile }
import ./vector { Vector }

// She stops once she's this close to her goal.
const close_enough = 10.0

pub fn straight_at(here: Vector, goal: Vector) -> Vector {
  if here.distance_to(goal) <= close_enough { Vector {} } else { goal - here }
}

// She finds her way to the door's mouth, and then walks squarely in.
pub fn into_door(district: District, here: Vector, crossing: Crossing) -> Vector {
  if is_at_door(district, crossing, here) { return crossing.exit.unit() }
  toward_ground(district, here, crossing.entrance(district))
}

// She finds her way round things to a point of open ground. If that's beyond a door she walks
// straight at it, since choosing the door is the player's job.
pub fn toward_ground(district: District, here: Vector, point: Vector) -> Vector {
  goal = standing_room(district, point)
  if here.distance_to(goal) <= close_enough { return Vector {} }
  way = waypoint(district, here, goal) - here
  door = door_being_passed(district, here, goal) else return way

  // The door would take her if she leaned toward it, so she sidesteps until she's past its mouth.
  inward = door.exit.unit()
  way - inward * max(way.along(inward), 0.0)
}

// The nearest place to a point of open ground where a body fits. A point that's exactly on a wall's
// edge has no way out of it, so it's first moved a pixel into its own tile.
fn standing_room(district: District, point: Vector) -> Vector {
  keep_clear(district, point.moved_toward(Tile.under(point).center(), 1.0))
}

// The door that she's at, if her goal is neither at it nor on the far side of any door.
fn door_being_passed(district: District, here: Vector, goal: Vector) -> Crossing? {
  door = try crossings_of(district).first_where(way => is_at_door(district, way, here))
  if is_at_door(district, door, goal) or not can_walk(district, here, goal) { none } else { door }
}
