// Ways to put the guide where a test wants her, with no page and no press.
import random
import ./cast { Tourist }
import ./compass { Compass }
import ./district { District }
import ./fixtures { map_of, open_symbols }
import ./outing { Outing }
import ./routes { Crossing, find_route }
import ./tile
import ./tour { Tour }
import ./vector { Vector }
import ./wayfinding { straight_at, toward_ground }

// An outing's map with its stop moved into a nook of the north wall, so that no walk ends the tour.
pub fn endless_tour(outing: Outing, tourists: [Tourist] = []) -> Tour {
  map = map_of(outing).replace("_", ".")
  var nook = tile.columns + 8
  while map[nook] != '#' or not open_symbols.has(map[nook + tile.columns + 1]) { nook += 1 }
  Tour(map[..nook] + "_" + map[nook + 1..], tourists, 3600.0)
}

// This gives up after 15 seconds, or as soon as she's in a door. A goal that's picked at random may
// fall on furniture, and then she only walks up to it.
pub fn walk_to(edit tour: Tour, goal: Vector) {
  for _ in 0..750 {
    way = if tour.district.is_open(goal) {
      toward_ground(tour.district, tour.umbrella(), goal)
    } else {
      straight_at(tour.umbrella(), goal)
    }

    if way == Vector {} or tour.party.is_guide_in_door() { return }
    _ = tour.advance(way, 0.02)
  }
}

pub fn pass_through(edit tour: Tour, way: Crossing) {
  walk_to(edit tour, way.entrance(tour.district))
  while tour.ending is none {
    _ = tour.advance(way.exit.unit(), 0.02)
    if not tour.party.is_guide_in_door() { return }
  }
}

pub fn finish_ride(edit tour: Tour) {
  while tour.party.guide_ride() is some(ride) { _ = tour.advance(ride.exit.unit(), 0.025) }
}

pub fn take_doors_toward(edit tour: Tour, goal: Vector) {
  for way in find_route(tour.district, tour.umbrella(), goal).crossings {
    pass_through(edit tour, way)
  }
}

pub fn go_to(edit tour: Tour, goal: Vector) {
  take_doors_toward(edit tour, goal)
  walk_to(edit tour, goal)
}

// The guide stands a few steps short of a door, with nobody behind her.
pub fn tour_before(outing: Outing, way: Crossing, aside: F64 = 0.0) -> Tour {
  var tour = endless_tour(outing)
  district = copy tour.district
  spot = way.entrance(district)
    - way.exit.unit() * 30.0
    + Compass.all[(Int(way.exit) + 1) % 4].unit() * aside
  go_to(edit tour, spot)
  tour
}

pub fn random_offset(edit rng: random.Rng, reach: F64) -> Vector {
  Vector { x: rng.float() * 2.0 - 1.0, y: rng.float() * 2.0 - 1.0 } * reach
}

// A point of a tile that's anywhere from its very edge to its far side.
pub fn random_open_point(district: District, edit rng: random.Rng) -> Vector {
  offsets = [0.0, 0.5, 4.0, 7.0, 12.0, 20.0, 33.0, 39.5]
  loop {
    point = Vector {
      x: F64(rng.below(30)) * 40.0 + offsets[rng.below(offsets.size)],
      y: F64(rng.below(16)) * 40.0 + offsets[rng.below(offsets.size)],
    }

    if district.is_open(point) { return point }
  }
}
