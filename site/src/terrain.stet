import ./interest { Interest }

// Open ground can be walked on. Something low stops feet, and something tall stops eyes as well.
pub type Height = open | low | tall

// What a tile of a map can be. Shops and doors have several symbols, which `Terrain.of` knows.
pub table Terrain | symbol: u8? | height: Height {
  paving          | '.'         | :open
  marble          | ','         | :open
  lawn            | ':'         | :open
  stop            | '_'         | :open
  road            | '-'         | :low
  water           | '~'         | :low
  cafe_table      | 't'         | :low
  sofa            | '='         | :low
  desk            | 'R'         | :low
  building        | '#'         | :tall
  wall            | 'W'         | :tall
  hedge           | '*'         | :tall
  tree            | 'T'         | :tall
  palm            | 'o'         | :tall
  bus             | 'U'         | :tall
  shop            | none        | :tall
  door            | none        | :tall
}

// What hides the umbrella. The claims about sight go by this list and the code goes by the table
// above, so a slip in either one fails a proof.
pub spec fn Terrain.blocks_view(self) -> Bool {
  match self {
    :building | :wall | :hedge | :tree | :palm | :bus | :shop | :door => true
    :paving | :marble | :lawn | :stop | :road | :water | :cafe_table | :sofa | :desk => false
  }
}

// A door is drawn with the number of people that each of its compartments holds.
pub fn Terrain.of(symbol: u8) -> Terrain? {
  if symbol is '2'..='5' { return :door }
  if Interest.all.any(interest => interest.symbol == symbol) { return :shop }
  Terrain.all.first_where(terrain => terrain.symbol == symbol)
}
