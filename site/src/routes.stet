// Finding the way across a district, and not walking into things.
import ./compass { Compass }
import ./district { District }
import ./rect { Pixel }
import ./tile { Tile }
import ./vector { Vector }

const body_radius = 11.0

// A way counts as clear if it's this far from everything, since a body slides round a corner.
const clearance = 7
const tiles_looked_ahead = 8

// One passage through a door.
pub data Crossing { door: Int, exit: Compass }

// Both ways through every door.
pub fn crossings_of(district: District) -> List<Crossing> {
  var crossings = List<Crossing>()
  for index, door in district.doors {
    for exit in door.sides() { crossings.push(Crossing { door: index, exit }) }
  }

  crossings
}

pub fn Crossing.entrance(self, district: District) -> Vector {
  district.doors[@door].mouth(@exit.opposite())
}

pub fn Crossing.reversed(self) -> Crossing { Crossing { ..self, exit: @exit.opposite() } }

// Whether someone is at a door's mouth, on the side that leads to `crossing.exit`.
pub fn is_at_door(district: District, crossing: Crossing, position: Vector) -> Bool {
  district.doors[crossing.door].has_on_doormat(crossing.exit.opposite(), position)
}

pub data Route { steps: Int, crossings: List<Crossing> }

// The shortest way from one point to another, through whichever doors it takes.
pub fn find_route(district: District, from: Vector, to: Vector) -> Route {
  var passable = open_tiles(district)
  for door in district.doors {
    middle = Tile.under(door.area.center())
    for place in [middle, middle.next(door.side), middle.next(door.side.opposite())] {
      passable[place.index()] = true
    }
  }

  path = shortest_path(passable, Tile.under(from), Tile.under(to)) else panic("there's no way")
  var crossings = List<Crossing>()
  for i in 1..path.size {
    middle = path[i - 1]
    door = district.doors.find_where(door => Tile.under(door.area.center()) == middle) else continue
    exit = Compass.all.first_where(side => middle.next(side) == path[i]) else continue
    crossings.push(Crossing { door, exit })
  }

  Route { steps: path.size - 1, crossings }
}

// The point to walk straight at for now, on the way to `goal`. This never goes through a door, so
// it's the goal itself if that can't be reached without one.
pub fn waypoint(district: District, from: Vector, goal: Vector) -> Vector {
  if is_way_clear(district, from, goal) { return goal }
  path = shortest_path(open_tiles(district), Tile.under(from), Tile.under(goal)) else return goal
  ahead = path[..min(path.size, tiles_looked_ahead)].map(place => place.center())
  ahead.last_where(point => is_way_clear(district, from, point)) else ahead[0]
}

// Whether there's a way that doesn't go through a door.
pub fn can_walk(district: District, from: Vector, to: Vector) -> Bool {
  shortest_path(open_tiles(district), Tile.under(from), Tile.under(to)) is not none
}

pub fn is_way_clear(district: District, from: Vector, to: Vector) -> Bool {
  (start, end) = (Pixel.nearest(from), Pixel.nearest(to))
  district.plots.all(plot => {
    plot.terrain.height == :open or not plot.area.grown_by(clearance).is_between(start, end)
  })
}

// Where a body ends up if it's put at `point`, and then pushed out of whatever it overlaps.
pub fn keep_clear(district: District, point: Vector) -> Vector {
  var body = Vector {
    x: point.x.clamp(body_radius, F64(tile.bounds.right) - body_radius),
    y: point.y.clamp(body_radius, F64(tile.bounds.bottom) - body_radius),
  }

  for plot in district.plots {
    if plot.terrain.height == :open { continue }
    edge = plot.area.nearest_to(body)
    if edge.distance_to(body) < body_radius { body = edge + (body - edge).unit() * body_radius }
  }

  body
}

fn open_tiles(district: District) -> List<Bool> {
  district.tiles.map(terrain => terrain.height == :open)
}

// A search that spreads out from the goal, and notes which way leads back from each tile. The two
// ends needn't be passable, so someone who is standing in a doorway can still be reached.
fn shortest_path(passable: [Bool], from: Tile, to: Tile) -> List<Tile>? {
  var onward = List<Compass?>.filled(passable.size, none)
  var frontier = Deque<Tile>()
  frontier.push_back(to)
  while from != to and onward[from.index()] is none {
    place = try frontier.pop_front()
    for side in Compass.all {
      next = place.next(side)
      if not next.is_on_map() or next == to or onward[next.index()] is not none { continue }
      if not passable[next.index()] and next != from { continue }
      onward[next.index()] = side.opposite()
      frontier.push_back(next)
    }
  }

  var path: List<Tile> = [from], place = from
  while onward[place.index()] is some(side) {
    place = place.next(side)
    path.push(place)
  }

  path
}
