// The walls and doors of a Sunday district. They make four or five places, with just one way
// between any two. All that parts them is tall, so nobody can see from one into another.
import random { Rng }
import ./sketch { Patch, Sketch, whole_map }
import ./tile { Tile }

// A door for two makes slow work of a long line, so it's the rarest.
const door_symbols = "2334455"

// `doors` has the two places that each door joins.
pub data FloorPlan { sketch: Sketch, doors: List<(Int, Int)> }

pub fn FloorPlan.doors_of(self, place: Int) -> Int {
  @doors.count(((one, other)) => one == place or other == place)
}

// Returns none if the walls that it drew leave no room for a door that's needed.
pub fn draw_floor_plan(edit rng: Rng) -> FloorPlan? {
  var sketch = Sketch(draw_borders(edit rng)), doors = List<(Int, Int)>()
  var doorways = whole_map.tiles().filter_map(hub => doorway_at(sketch, hub))
  rng.shuffle(edit doorways)

  // Places have the same group once there's a way between them.
  var groups = List<Int>.filled_by(sketch.place_count, place => place)
  for doorway in doorways {
    one = sketch.place_with(doorway.approaches.0) else continue
    other = sketch.place_with(doorway.approaches.1) else continue
    if groups[one] == groups[other] or not sketch.is_free(doorway.square) { continue }
    groups = groups.map(group => if group == groups[other] { groups[one] } else { group })
    hang_door(edit sketch, doorway, door_symbols[rng.below(door_symbols.size)])
    doors.push((one, other))
  }

  if doors.size == sketch.place_count - 1 { FloorPlan { sketch, doors } } else { none }
}

// Two walls cut the map into three strips, and a terrace of buildings cuts each strip in two. Then
// one or two of the seven borders between those six parts are left out.
fn draw_borders(edit rng: Rng) -> List<(Patch, u8)> {
  var widths: List<Size> = [7, 7, 7]
  for extra in [1, 2, 4] { widths[rng.below(3)] += extra }
  rows = widths.map(_ => 6 + rng.below(3))

  var borders = List<(Patch, u8)>(), column = 0
  var fixed: List<(Patch, u8)> = [
    (Patch { ..whole_map, height: 2 }, '#'),
    (Patch { ..whole_map, row: 14, height: 2 }, '-'),
  ]

  for strip, width in widths {
    borders.push((Patch { column, row: rows[strip], width, height: 2 }, '#'))
    column += width
    next_row = rows.get(strip + 1) else break

    // The piece of a wall that joins two terraces always stays.
    (top, bottom) = (min(rows[strip], next_row), max(rows[strip], next_row) + 2)
    fixed.push(wall(column, top, bottom))
    borders += [wall(column, 2, top), wall(column, bottom, 14)]
    column += 1
  }

  rng.shuffle(edit borders)
  fixed + borders[1 + rng.below(2)..]
}

fn wall(column: Int, top: Int, bottom: Int) -> (Patch, u8) {
  (Patch { column, row: top, width: 1, height: bottom - top }, 'W')
}

// Where a door could stand, and the ground that has to stay clear on each side of it.
data Doorway { square: Patch, approaches: (Patch, Patch) }

fn doorway_at(sketch: Sketch, hub: Tile) -> Doorway? {
  (column, row) = (hub.column, hub.row)

  // Any further east, a door's sign would hang off the map.
  if column + 3 >= tile.columns { return none }
  square = Patch { column: column - 1, row: row - 1, width: 3, height: 3 }
  if sketch.is_all(Patch { column, row: row - 2, width: 1, height: 5 }, 'W') {
    west = Patch { ..square, column: column - 3, width: 2 }
    Doorway { square, approaches: (west, Patch { ..west, column: column + 2 }) }
  } else if sketch.is_all(Patch { column: column - 2, row, width: 5, height: 1 }, '#') {
    Doorway { square, approaches: (Patch { ..square, row: row - 3, height: 2 }, square.below(2)) }
  } else {
    none
  }
}

fn hang_door(edit sketch: Sketch, doorway: Doorway, symbol: u8) {
  // A door in a terrace gets a piece of wall on each side, for its sign to hang on.
  for spot in Patch { ..doorway.square, column: doorway.square.column - 1, width: 5 }.tiles() {
    if sketch.symbol_at(spot) == '#' { sketch.paint(spot, 'W') }
  }

  sketch.draw(doorway.square, symbol)
  sketch.reserve(doorway.approaches.0)
  sketch.reserve(doorway.approaches.1)
}
