// The grid that a district is laid out on.
import ./compass { Compass }
import ./rect { Rect }
import ./vector { Vector }

pub const size = 40
pub const columns = 30
pub const rows = 16
pub const bounds = Rect { left: 0, top: 0, right: columns * size, bottom: rows * size }

pub data Tile { column: Int, row: Int }

pub fn Tile.under(point: Vector) -> Tile {
  Tile {
    column: (point.x / F64(size)).floor().to_int_clamped(0, columns - 1),
    row: (point.y / F64(size)).floor().to_int_clamped(0, rows - 1),
  }
}

pub fn Tile.is_on_map(self) -> Bool { 0 <= @column < columns and 0 <= @row < rows }

// Where this tile comes in a list that has a value for each, row by row.
pub fn Tile.index(self) -> Int { @row * columns + @column }

pub fn Tile.center(self) -> Vector {
  Vector { x: F64(@column) + 0.5, y: F64(@row) + 0.5 } * F64(size)
}

pub fn Tile.next(self, toward: Compass) -> Tile {
  Tile { column: @column + toward.dx, row: @row + toward.dy }
}
