// Plans a Sunday tour: where everything goes on a floor plan, who comes, and who is up early.
import random { Rng }
import ./cast { Tourist }
import ./district { District }
import ./errand { choose_errand }
import ./floor_plan { draw_floor_plan }
import ./furnishing { Style, furnish, standing_of }
import ./interest { Interest }
import ./sketch { Patch, Sketch }
import ./tile { Tile }
import ./tour { Tour }

const hotels: List<Text> = [
  "HOTEL AURORA", "THE BELVEDERE", "HOTEL EUROPA", "THE IMPERIAL", "HOTEL MIRAMAR", "THE MAJESTIC",
  "HOTEL RIVIERA", "THE ESPLANADE",
]

// A hotel's sign needs a building that's this many tiles wide.
const sign_width = 7

pub data Plan { map: Text, hotel: Text, tourists: List<Tourist>, early_shops: List<Int> }

pub fn Plan.tour(self, time_allowed: F64) -> Tour {
  Tour(@map, @tourists, time_allowed, early_shops: @early_shops)
}

// Returns none if what it drew doesn't all fit, as happens more often than not.
pub fn draw_plan(tourists: Size, pieces: Size, edit rng: Rng) -> Plan? {
  floor = try draw_floor_plan(edit rng)
  var sketch = copy floor.sketch, places = List<Int>.filled_by(floor.sketch.place_count, it => it)
  rng.shuffle(edit places)
  at_bus = try places.max_by(place => sketch.tiles_of(place).size)
  dead_end = try places.first_where(place => place != at_bus and floor.doors_of(place) == 1)
  at_start = try places.first_where(place => place != at_bus and place != dead_end)
  early_places = [dead_end] + places.filter(place => place != dead_end and place != at_start)

  bus = try park_bus(edit sketch, at_bus, edit rng)
  _ = try put_guide(edit sketch, at_start, edit rng)
  var first_shops = Map<Int, Patch>()
  for place in places {
    wanted = if place == at_bus { Interest.all.size } else { 1 + rng.below(2) }
    for interest in rng.sample(Interest.all, wanted) {
      match open_shop(edit sketch, place, interest, edit rng) {
        some(shop) => _ = first_shops.get_or_insert(place, shop)
        none => if place == at_bus { return none }
      }
    }
  }

  decorate(edit sketch, [at_bus] + places.filter(place => place != at_bus), edit rng)
  map = sketch.map()
  if not map.contains("#".repeat(sign_width)) or not can_pull_away(sketch, bus) { return none }

  district = District(map)
  if not leads_everyone_to_the_bus(district) { return none }

  shops = district.shops
  var early_shops = List<Int>()
  for place in early_places[..pieces] {
    corner = (try first_shops.get(place)).tiles()[0].center()
    early_shops.push(shops.find_where(shop => shop.area.has(corner)) else panic("a shop was lost"))
  }

  Plan {
    map,
    hotel: hotels[rng.below(hotels.size)],
    tourists: invite(tourists, early_shops.map(shop => shops[shop].interest), edit rng),
    early_shops,
  }
}

// A leader who has tried every shop goes to the one that's nearest the bus. If that were behind a
// door, they'd turn back there forever.
fn leads_everyone_to_the_bus(district: District) -> Bool {
  tried = List<Int>.filled_by(district.shops.size, shop => shop)
  Interest.all.all(interest => {
    choose_errand(district, district.stop.center(), interest, tried).crossings.is_empty()
  })
}

// The stop is at the edge of the road, with the bus beside it.
fn park_bus(edit sketch: Sketch, place: Int, edit rng: Rng) -> Patch? {
  stop = try rng.choice(sketch.sites(place, 6, 2).filter(site => sketch.is_all(site.below(2), '-')))
  sketch.draw(stop, '_')
  sketch.draw(stop.below(2), 'U')
  stop.below(2)
}

// The bus drives off to the east, by a little more than its own length.
fn can_pull_away(sketch: Sketch, bus: Patch) -> Bool {
  Patch { ..bus, width: 2 * bus.width + 1 }.tiles().all(spot => sketch.symbol_at(spot) != '#')
}

// Her line stands to the west of her, folded into two rows.
fn put_guide(edit sketch: Sketch, place: Int, edit rng: Rng) -> Patch? {
  line = try rng.choice(sketch.sites(place, 5, 2))
  sketch.reserve(line)
  sketch.paint(Tile { column: line.column + line.width - 1, row: line.row }, '@')
  line
}

// A shop goes into a building that faces the place, or else it stands on the place's own ground.
fn open_shop(edit sketch: Sketch, place: Int, interest: Interest, edit rng: Rng) -> Patch? {
  sites = sketch.sites(place, 3, 1).map(front => Patch { ..front, row: front.row - 2, height: 2 })
  var suitable = sites.filter(site => sketch.is_all(site, '#'))
  if suitable.is_empty() {
    suitable = sites.filter(
      site => sketch.place_with(site) == place and standing_of(sketch, site) is not none
    )
  }

  shop = try rng.choice(suitable)
  sketch.draw(shop, interest.symbol)
  sketch.reserve(shop.below(1))
  shop
}

// The first of the places has the bus, so it's a street.
fn decorate(edit sketch: Sketch, places: [Int], edit rng: Rng) {
  for i, place in places {
    style = Style.all[i % Style.all.size]
    furnish(edit sketch, place, style, edit rng)
    if style == :lobby { screen_from_road(edit sketch, place) }
  }
}

// A lobby has a wing of its hotel where the road would be, from wall to wall.
fn screen_from_road(edit sketch: Sketch, place: Int) {
  for inside in sketch.tiles_of(place) {
    for spot in Patch {
      column: inside.column - 1,
      row: inside.row + 1,
      width: 3,
      height: 2,
    }.tiles() {
      if sketch.symbol_at(spot) == '-' { sketch.paint(spot, '#') }
    }
  }
}

// The list ends with a pair for each of `early_interests`, led by someone who has that interest. A
// tour takes them from the end, so the first interest's pair comes last.
fn invite(count: Size, early_interests: [Interest], edit rng: Rng) -> List<Tourist> {
  var others = rng.sample(Tourist.all, Tourist.all.size), pairs = List<Tourist>()
  for interest in early_interests {
    keen = others.find_where(it => it.interest == interest) else panic("too few share an interest")
    pairs.insert(0, others.remove(keen))
    pairs.insert(1, others.remove(0))
  }

  others[..count - pairs.size] + pairs
}
