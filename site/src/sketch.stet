// A map that's being drawn. Its walls divide it into places, which are numbered from 0.
import ./compass { Compass }
import ./tile { Tile }

// A rectangle of tiles, by its north-west corner.
pub data Patch { column: Int, row: Int, width: Size, height: Size }

pub const whole_map = Patch { column: 0, row: 0, width: tile.columns, height: tile.rows }

pub fn Patch.tiles(self) -> List<Tile> {
  List.filled_by(@width * @height, i => Tile {
    column: @column + i % @width,
    row: @row + i / @width,
  })
}

// The tiles that touch this, in order around it.
pub fn Patch.ring(self) -> List<Tile> {
  var ring = List<Tile>(), spot = Tile { column: @column - 1, row: @row + @height }
  for side in Compass.all {
    for _ in 0..=(if side is :east | :west { @width } else { @height }) {
      spot = spot.next(side)
      ring.push(spot)
    }
  }

  ring
}

// The rows that are just south of this.
pub fn Patch.below(self, height: Size) -> Patch { Patch { ..self, row: @row + @height, height } }

pub type Sketch {
  symbols: List<u8>,
  // The place that each tile was part of, before anything stood on it.
  places: List<Int?>,
  // Whether each tile has been drawn on, or has to stay clear.
  is_taken: List<Bool>,
  pub readonly place_count: Size = 0,
}

// Draws each patch with its symbol, and the paving that's left between them makes the places.
pub fn Sketch.new(borders: [(Patch, u8)]) -> Sketch {
  count = tile.rows * tile.columns
  var sketch = Sketch {
    symbols: List.filled(count, '.'),
    places: List.filled(count, none),
    is_taken: List.filled(count, false),
  }

  for (patch, symbol) in borders {
    for spot in patch.tiles() { sketch.paint(spot, symbol) }
  }

  for spot in whole_map.tiles() {
    if sketch.is_unplaced(spot) { sketch.add_place(spot) }
  }

  sketch
}

fn Sketch.is_unplaced(self, spot: Tile) -> Bool {
  @symbol_at(spot) == '.' and @places[spot.index()] is none
}

fn Sketch.add_place(edit self, first: Tile) {
  var reached: List<Tile> = [first]
  while reached.pop() is some(spot) {
    if not @is_unplaced(spot) { continue }
    @places[spot.index()] = @place_count
    for side in Compass.all { reached.push(spot.next(side)) }
  }

  @place_count += 1
}

pub fn Sketch.symbol_at(self, spot: Tile) -> u8? {
  if spot.is_on_map() { @symbols[spot.index()] } else { none }
}

pub fn Sketch.tiles_of(self, place: Int) -> List<Tile> {
  whole_map.tiles().filter(spot => @places[spot.index()] == place)
}

pub fn Sketch.is_all(self, patch: Patch, symbol: u8) -> Bool {
  patch.tiles().all(spot => @symbol_at(spot) == symbol)
}

pub fn Sketch.is_free(self, patch: Patch) -> Bool {
  patch.tiles().all(spot => spot.is_on_map() and not @is_taken[spot.index()])
}

// The place that has all of a patch as free ground.
pub fn Sketch.place_with(self, patch: Patch) -> Int? {
  if not @is_free(patch) { return none }
  places = patch.tiles().map(spot => @places[spot.index()])
  if places.all(place => place == places[0]) { places[0] } else { none }
}

// Every patch of one size that's free ground in a place.
pub fn Sketch.sites(self, place: Int, width: Size, height: Size) -> List<Patch> {
  @tiles_of(place)
    .map(corner => Patch { column: corner.column, row: corner.row, width, height })
    .filter(patch => @place_with(patch) == place)
}

// Changes a tile, and leaves it free to be drawn on.
pub fn Sketch.paint(edit self, spot: Tile, symbol: u8) { @symbols[spot.index()] = symbol }

pub fn Sketch.reserve(edit self, patch: Patch) {
  for spot in patch.tiles() { @is_taken[spot.index()] = true }
}

pub fn Sketch.draw(edit self, patch: Patch, symbol: u8) {
  for spot in patch.tiles() { @paint(spot, symbol) }
  @reserve(patch)
}

// The text that a District is read from.
pub fn Sketch.map(self) -> Text {
  @symbols.chunks(tile.columns).map(row => row.utf8_lossy()).join("\n")
}
