// The part of a tour that never moves: its ground, walls, shops and doorways, read from a map.
import ./compass { Compass }
import ./interest { Interest }
import ./party { Capacity }
import ./rect { Pixel, Rect, misses }
import ./terrain { Terrain }
import ./tile { Tile }
import ./vector { Vector }

// A rectangle of tiles that all have the same symbol.
pub data Plot { terrain: Terrain, symbol: u8, area: Rect }

pub data Shop { interest: Interest, area: Rect }

// Where a customer stands. Every shop has its window on its south side.
pub fn Shop.front(self) -> Vector { Vector { x: @area.center().x, y: F64(@area.bottom) + 26.0 } }

// A revolving door opens on `side`, and on the side that's opposite.
pub data Door { capacity: Capacity, area: Rect, side: Compass }

pub fn Door.sides(self) -> List<Compass> { [@side, @side.opposite()] }

// Where someone stands to go in on one side.
pub fn Door.mouth(self, side: Compass) -> Vector { @area.center() + side.unit() * 76.0 }

pub type District {
  pub readonly plots: List<Plot>,
  pub readonly shops: List<Shop>,
  pub readonly doors: List<Door>,
  pub readonly start: Vector,
  pub readonly stop: Rect,
  pub readonly tiles: List<Terrain>,
}

// The map has a line for each row of tiles. Its symbols are Terrain's, with an @ for the guide.
pub fn District.new(map: Str) -> District {
  require map.lines().size == tile.rows, map.lines().all(row => row.size == tile.columns)

  var symbols = map.replace("\n", "").into_bytes()
  start = symbols.find('@') else panic("the map has no guide")
  symbols[start] = symbols[start - 1]
  tiles = symbols.map(symbol => Terrain.of(symbol) else panic("the map has an unknown symbol"))
  plots = find_plots(symbols, tiles)
  stop = plots.first_where(plot => plot.terrain == :stop) else panic("the map has no bus stop")
  District {
    shops: plots.filter_map(plot => shop_on(plot)),
    doors: plots.filter_map(plot => door_on(plot, tiles)),
    start: Tile { column: start % tile.columns, row: start / tile.columns }.center(),
    stop: stop.area,
    plots,
    tiles,
  }
}

// Each plot is made as wide as it can be, and then as deep.
fn find_plots(take symbols: List<u8>, tiles: [Terrain]) -> List<Plot> {
  used: u8 = 0
  var plots = List<Plot>()
  for at, terrain in tiles {
    symbol = symbols[at]
    if symbol == used { continue }
    (column, row) = (at % tile.columns, at / tile.columns)
    var width = 1, depth = 0
    while column + width < tile.columns and symbols[at + width] == symbol { width += 1 }
    while row + depth < tile.rows {
      first = at + depth * tile.columns
      if symbols[first..first + width].any(other => other != symbol) { break }
      symbols[first..first + width].fill(used)
      depth += 1
    }

    (left, top) = (column * tile.size, row * tile.size)
    area = Rect { left, top, right: left + width * tile.size, bottom: top + depth * tile.size }
    plots.push(Plot { terrain, symbol, area })
  }

  plots
}

fn shop_on(plot: Plot) -> Shop? {
  interest = try Interest.all.first_where(interest => interest.symbol == plot.symbol)
  Shop { interest, area: plot.area }
}

fn door_on(plot: Plot, tiles: [Terrain]) -> Door? {
  if plot.terrain != :door { return none }
  beside = Tile.under(plot.area.center()).next(:east).next(:east)
  side: Compass = if tiles[beside.index()].height == :open { :east } else { :north }
  Door { capacity: Int(plot.symbol - '0'), area: plot.area, side }
}

pub fn District.is_open(self, point: Vector) -> Bool {
  @tiles[Tile.under(point).index()].height == :open
}

// Whether someone at one point can see the other.
pub fn District.is_in_view(self, from: Vector, to: Vector) -> Bool {
  claim if result {
    every plot in @plots {
      plot.terrain.height != :tall or misses(plot.area, Pixel.nearest(from), Pixel.nearest(to))
    }
  }

  (eye, target) = (Pixel.nearest(from), Pixel.nearest(to))
  not @plots.any(plot => plot.terrain.height == :tall and plot.area.is_between(eye, target))
}
