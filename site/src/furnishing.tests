import ./floor_plan { draw_floor_plan }
import ./sketch { whole_map }

// How many separate stretches of open ground there are.
fn stretches_of_ground(sketch: Sketch) -> Int {
  solid = whole_map.tiles().filter(spot => sketch.symbol_at(spot) is not some('.' | ',' | ':'))
  Sketch(
    solid.map(it => (Patch { column: it.column, row: it.row, width: 1, height: 1 }, u8('W')))
  ).place_count
}

test "furniture shuts no ground in" (seed: u32, style: Style) {
  var rng = random.new(seed)
  plan = draw_floor_plan(edit rng) else return
  var sketch = copy plan.sketch
  for place in 0..plan.sketch.place_count { furnish(edit sketch, place, style, edit rng) }
  expect stretches_of_ground(sketch) == sketch.place_count
}

test "each style has its own ground and props" {
  (style, symbols) = each((Style.street, "*.Tt~"), (Style.lobby, ",=Ro~"), (Style.garden, "*:T~"))
  var sketch = Sketch([]), rng = random.new(1)
  furnish(edit sketch, 0, style, edit rng)
  expect Set.of(sketch.map().replace("\n", "").bytes) == Set.of(symbols.bytes)
}
