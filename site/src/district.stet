// The part of a tour that never moves: its ground, walls, shops and doorways, read from a map.
import ./compass { Compass }
import ./interest { Interest }
import ./party { Capacity }
import ./rect { Pixel, Rect, misses }
import ./terrain { Terrain }
import ./tile { Tile }
import ./vector { Vector }

// A rectangle of tiles that all have the same symbol.
pub data Plot { terrain: Terrain, symbol: u8, area: Rect }

pub data Shop { interest: Interest, area: Rect }

// Where a customer stands. Every shop has its window on its south side.
pub fn Shop.front(self) -> Vector { Vector { x: @area.center().x, y: F64(@area.bottom) + 26.0 } }

// A revolving door opens on `side`, and on the side that's opposite.
pub data Door { capacity: Capacity, area: Rect, side: Compass }

pub fn Door.sides(self) -> List<Compass> { [@side, @side.opposite()] }

// Where someone stands to go in on one side.
pub fn Door.mouth(self, side: Compass) -> Vector { @area.center() + side.unit() * 76.0 }

// A doormat is the ground from which a line can go in. It reaches this far out from the hub.
const doormat_reach = 92.0
const doormat_half_width = 48.0

// The doorway is the strip down the middle of a doormat, from which a rider walks straight in.
const doorway_half_width = 30.0

pub fn Door.has_on_doormat(self, side: Compass, point: Vector) -> Bool {
  @has_in_front(side, point, doormat_half_width)
}

pub fn Door.has_in_doorway(self, side: Compass, point: Vector) -> Bool {
  @has_in_front(side, point, doorway_half_width)
}

fn Door.has_in_front(self, side: Compass, point: Vector, half_width: F64) -> Bool {
  offset = point - @area.center()
  outward = side.unit()
  0.0 < offset.along(outward) < doormat_reach and offset.across(outward) < half_width
}

// The sign that has the door's number, with its outline. It hangs on the wall beside the door.
pub fn Door.sign(self) -> Rect {
  offset = if @side == :east { Vector { y: -79.0 } } else { Vector { x: 86.0 } }
  Pixel { x, y } = Pixel.nearest(@area.center() + offset)
  Rect { left: x - 25, top: y - 16, right: x + 25, bottom: y + 16 }
}

pub type District {
  pub readonly plots: List<Plot>,
  pub readonly shops: List<Shop>,
  pub readonly doors: List<Door>,
  pub readonly start: Vector,
  pub readonly stop: Rect,
  pub readonly tiles: List<Terrain>,
}
  // Sight goes by the plots, and they have just the terrain of the tiles.
  claim @tiles.size == tile.rows * tile.columns
  claim every index in 0..@tiles.size { is_plotted(index, @plots) }
  claim every plot in @plots { is_all_one_terrain(plot, @tiles) }

// The square of the map that a tile takes up.
pub spec fn square_of(index: Int) -> Rect {
  require 0 <= index < tile.rows * tile.columns

  (left, top) = (index % tile.columns * tile.size, index / tile.columns * tile.size)
  Rect { left, top, right: left + tile.size, bottom: top + tile.size }
}

spec fn covers(plot: Plot, index: Int) -> Bool {
  0 <= index < tile.rows * tile.columns and plot.area.encloses(square_of(index))
}

spec fn is_plotted(index: Int, plots: [Plot]) -> Bool {
  any plot in plots { covers(plot, index) }
}

spec fn is_all_one_terrain(plot: Plot, tiles: [Terrain]) -> Bool {
  every index, terrain in tiles {
    if covers(plot, index) { terrain == plot.terrain }
  }
}

// The map has a line for each row of tiles. Its symbols are Terrain's, with an @ for the guide.
pub fn District.new(map: Str) -> District {
  require map.lines().size == tile.rows, map.lines().all(row => row.size == tile.columns)
  claim every index, symbol in map.replace("\n", "").bytes {
    symbol == '@' or Terrain.of(symbol) == result.tiles[index]
  }

  var symbols = map.replace("\n", "").into_bytes()
  start = symbols.find('@') else panic("the map has no guide")
  symbols[start] = symbols[start - 1]
  tiles = symbols.map(symbol => Terrain.of(symbol) else panic("the map has an unknown symbol"))
  plots = find_plots(symbols, tiles)
  stop = plots.first_where(plot => plot.terrain == :stop) else panic("the map has no bus stop")
  District {
    shops: plots.filter_map(plot => shop_on(plot)),
    doors: plots.filter_map(plot => door_on(plot, tiles)),
    start: Tile { column: start % tile.columns, row: start / tile.columns }.center(),
    stop: stop.area,
    plots,
    tiles,
  }
}

// Each plot is made as wide as it can be, and then as deep.
fn find_plots(take symbols: List<u8>, tiles: [Terrain]) -> List<Plot> {
  require symbols.size == tile.rows * tile.columns, tiles.size == symbols.size
  proved require every index, symbol in symbols { Terrain.of(symbol) == tiles[index] }
  claim every index in 0..tiles.size { is_plotted(index, result) }
  claim every plot in result { is_all_one_terrain(plot, tiles) }

  used: u8 = 0
  spec drawn = symbols
  var plots = List<Plot>()
  for at, terrain in tiles {
    invariant every index in 0..symbols.size {
      symbols[index] == used or symbols[index] == drawn[index]
    }

    invariant every index in 0..symbols.size {
      if symbols[index] == used { is_plotted(index, plots) }
    }

    symbol = symbols[at]
    if symbol == used { continue }
    (column, row) = (at % tile.columns, at / tile.columns)
    var width = 1, depth = 0
    while column + width < tile.columns and symbols[at + width] == symbol {
      invariant every index in at..at + width { symbols[index] == symbol }

      width += 1
    }

    spec before = symbols
    while row + depth < tile.rows {
      invariant every index in 0..symbols.size {
        if column <= index % tile.columns < column + width
            and row <= index / tile.columns < row + depth {
          before[index] == symbol and symbols[index] == used
        } else {
          symbols[index] == before[index]
        }
      }

      first = at + depth * tile.columns
      if symbols[first..first + width].any(other => other != symbol) { break }
      symbols[first..first + width].fill(used)
      depth += 1
    }

    (left, top) = (column * tile.size, row * tile.size)
    area = Rect { left, top, right: left + width * tile.size, bottom: top + depth * tile.size }
    plots.push(Plot { terrain, symbol, area })
  }

  plots
}

fn shop_on(plot: Plot) -> Shop? {
  interest = try Interest.all.first_where(interest => interest.symbol == plot.symbol)
  Shop { interest, area: plot.area }
}

fn door_on(plot: Plot, tiles: [Terrain]) -> Door? {
  if plot.terrain != :door { return none }
  beside = Tile.under(plot.area.center()).next(:east).next(:east)
  side: Compass = if tiles[beside.index()].height == :open { :east } else { :north }
  Door { capacity: Int(plot.symbol - '0'), area: plot.area, side }
}

pub fn District.is_open(self, point: Vector) -> Bool {
  @tiles[Tile.under(point).index()].height == :open
}

// No point of the straight line between two places is in anything that blocks the view.
pub spec fn District.is_clear_between(self, from: Vector, to: Vector) -> Bool {
  every plot in @plots {
    not plot.terrain.blocks_view() or misses(plot.area, Pixel.nearest(from), Pixel.nearest(to))
  }
}

// That holds of the map's own tiles, however they were gathered into plots.
pub proof fn tall_tiles_block_the_view(district: District, from: Vector, to: Vector, index: Int) {
  require 0 <= index < district.tiles.size, district.tiles[index].blocks_view()
  claim if district.is_clear_between(from, to) {
    misses(square_of(index), Pixel.nearest(from), Pixel.nearest(to))
  }
}

// Whether someone at one point can see the other.
pub fn District.is_in_view(self, from: Vector, to: Vector) -> Bool {
  claim result == @is_clear_between(from, to)

  (eye, target) = (Pixel.nearest(from), Pixel.nearest(to))
  not @plots.any(plot => plot.terrain.height == :tall and plot.area.is_between(eye, target))
}
