test "a wall parts two places, and a site lies on the free ground of just one" {
  var sketch = Sketch([(Patch { ..whole_map, column: 3, width: 1 }, 'W')])
  expect sketch.place_count == 2 and sketch.tiles_of(0).size == 3 * 16
  expect sketch.place_with(Patch { column: 2, row: 0, width: 3, height: 1 }) is none
  expect sketch.place_with(Patch { column: 28, row: 0, width: 3, height: 1 }) is none

  sketch.draw(Patch { column: 1, row: 0, width: 1, height: 1 }, 'T')
  sketch.reserve(Patch { column: 0, row: 4, width: 1, height: 12 })
  expect sketch.sites(0, 3, 2).map(site => (site.column, site.row)) == [(0, 1), (0, 2)]
  expect sketch.map().lines()[0] == ".T.W" + ".".repeat(26)
}
