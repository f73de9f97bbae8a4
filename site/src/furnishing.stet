// What makes a bare place into a street, a lobby or a garden.
import random { Rng }
import ./sketch { Patch, Sketch }
import ./terrain { Terrain }

pub table Style | ground: u8 {
  street        | '.'
  lobby         | ','
  garden        | ':'
}

// A place gets up to one prop for this many of its tiles.
const tiles_per_prop = 11

pub type Standing = in_the_open | at_the_side | in_a_corner

// A prop has `height` rows like `row`, in which a space is ground that stays clear.
data Prop { row: Text, height: Size = 1, standing: Standing }

// Those that come first are the first to be given room.
fn props_of(style: Style) -> List<Prop> {
  match style {
    :street => [
      Prop { row: "t t", standing: :in_the_open },
      Prop { row: "T", standing: :in_a_corner },
      Prop { row: "~~~", height: 2, standing: :in_the_open },
      Prop { row: "***", standing: :at_the_side },
      Prop { row: "T", standing: :in_the_open },
      Prop { row: "T", standing: :in_a_corner },
      Prop { row: "t", standing: :at_the_side },
    ]
    :lobby => [
      Prop { row: "o", standing: :in_a_corner },
      Prop { row: "RRR", standing: :at_the_side },
      Prop { row: "==", standing: :in_the_open },
      Prop { row: "o", standing: :in_a_corner },
      Prop { row: "==", standing: :at_the_side },
      Prop { row: "~~", height: 2, standing: :in_the_open },
      Prop { row: "o", standing: :in_the_open },
    ]
    :garden => [
      Prop { row: "~~", height: 2, standing: :in_the_open },
      Prop { row: "T", standing: :in_a_corner },
      Prop { row: "*", height: 2, standing: :in_the_open },
      Prop { row: "**", standing: :in_a_corner },
      Prop { row: "T", standing: :in_the_open },
      Prop { row: "***", standing: :at_the_side },
    ]
  }
}

pub fn furnish(edit sketch: Sketch, place: Int, style: Style, edit rng: Rng) {
  tiles = sketch.tiles_of(place)
  for spot in tiles {
    if sketch.symbol_at(spot) == '.' { sketch.paint(spot, style.ground) }
  }

  var wanted = tiles.size.ceil_div(tiles_per_prop)
  for prop in props_of(style) + props_of(style) {
    if wanted == 0 { return }
    sites = sketch.sites(place, prop.row.size, prop.height)
    site = rng.choice(sites.filter(it => standing_of(sketch, it) == prop.standing)) else continue
    sketch.reserve(site)
    for spot in site.tiles() {
      symbol = prop.row[spot.column - site.column]
      if symbol != ' ' { sketch.paint(spot, symbol) }
    }

    wanted -= 1
  }
}

// How something would stand on a patch. That's none unless all that it touches is one stretch of
// its place's border. Then there's still a way round it, so it shuts no ground in.
pub fn standing_of(sketch: Sketch, patch: Patch) -> Standing? {
  // The edge of the map is as good as a wall.
  around = patch.ring().map(spot => Terrain.of(sketch.symbol_at(spot) else 'W'))
  is_border = around.map(terrain => terrain is some(:wall | :building | :road))
  touching = is_border.count(it => it)
  if touching + around.count(terrain => terrain?.height == :open) < around.size { return none }
  if touching == 0 { return :in_the_open }

  var stretches = 0
  for i, is_in_stretch in is_border {
    if is_in_stretch and not is_border[(i + 1) % around.size] { stretches += 1 }
  }

  if stretches != 1 { return none }
  if touching == patch.width + patch.height + 3 { :in_a_corner } else { :at_the_side }
}
