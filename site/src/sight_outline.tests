import ./fixtures { at, low_symbols, map_with, open_symbols, sample_map, tall_symbols }
import ./days
import ./tile

test "the outline stops at a hedge, and goes on across water to the limit of sight" {
  umbrella = at(22, 5)
  outline = sight_outline(District(sample_map), umbrella)
  (east, west) = (outline[0], outline[ray_count / 2])
  expect east.distance_to(umbrella).is_near(165.0, 0.01)
  expect west.x.is_near(840.0, 0.01)
}

test "the outline stops at everything that's tall, and at nothing else" {
  symbol = each((open_symbols + low_symbols + tall_symbols).chars.list())
  west = sight_outline(District(map_with(symbol)), at(22, 5))[ray_count / 2]
  expect west.x.is_near(if tall_symbols.chars.has(symbol) { 840.0 } else { 735.0 }, 0.1)
}

test "the outline agrees with the rule about who has a view" {
  district = District(sample_map)
  umbrella = each(at(22, 5), at(12, 3), at(8, 5), at(19, 7))
  for corner in sight_outline(district, umbrella) {
    halfway = (umbrella + corner) / 2.0
    expect district.is_in_view(halfway, umbrella)
    is_at_limit = corner.distance_to(umbrella).is_near(sight.range, 0.01)
    expect is_at_limit or not district.is_in_view(corner, umbrella)
  }
}

test "the outline stops at the edge of the map" {
  east = sight_outline(District(sample_map), at(29, 4))[0]
  expect east.x.is_near(1200.0, 0.01)
}

test "from anywhere on any map, the outline ends just where the map, the range or the view does" {
  district = each(days.Day.all).tour().district
  for row in 0..tile.rows {
    for column in 0..tile.columns {
      umbrella = at(column, row)
      if not district.is_open(umbrella) { continue }
      for corner in sight_outline(district, umbrella) {
        to_edge = min(min(corner.x, 1200.0 - corner.x), min(corner.y, 640.0 - corner.y))
        expect to_edge > -0.01 and corner.distance_to(umbrella) < 165.01
        is_at_limit = to_edge < 0.01 or corner.distance_to(umbrella) > 164.99
        expect is_at_limit or not district.is_in_view(corner, umbrella)
      }
    }
  }
}
