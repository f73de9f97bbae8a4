import ./fixtures { at, low_symbols, open_symbols, sample_map, tall_symbols }

test "a map gives the doors, the shops, the start and the bus stop" {
  district = District(sample_map)
  expect district.doors.map(door => (door.capacity, door.side)) == [(3, :east), (2, :north)]
  expect district.doors[0].area.center() == at(10, 5)
  expect district.shops.map(shop => shop.interest) == [:shoes, :cake, :shoes, :cake]
  expect district.start == at(5, 5)
  expect district.stop == Rect { left: 840, top: 480, right: 1080, bottom: 560 }
}

test "each tile is in exactly one plot, which has its terrain" {
  district = District(sample_map)
  for index, terrain in district.tiles {
    covering = district.plots.filter(plot => plot.area.has(at(index % 30, index / 30)))
    expect covering.map(plot => plot.terrain) == [terrain]
  }
}

test "walls, hedges and doors block the view, and water doesn't" {
  district = District(sample_map)
  expect not district.is_in_view(at(9, 2), at(11, 2))
  expect not district.is_in_view(at(19, 5), at(21, 5))
  expect not district.is_in_view(at(8, 5), at(12, 5))
  expect district.is_in_view(at(22, 5), at(25, 5))
}

test "the tests' lists of symbols have every one that a map can use" {
  symbol = u8(each(0..256))
  listed = open_symbols + low_symbols + tall_symbols
  expect (Terrain.of(symbol) is not none) == listed.bytes.has(symbol)
}
