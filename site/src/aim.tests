import random
import ./days { Day }
import ./fixtures { map_of, sample_outings }
import ./guide_helpers { endless_tour, finish_ride, go_to, random_open_point }
import ./outing { Outing }
import ./sundays { TourNumber }
import ./tile { Tile }

test "a press means a door just on its square, its sign and its far doormat, even two doors away" {
  var tour = endless_tour(:day(:friday))
  (stand, far_mat) = each((260.0, 456), (700.0, 304), (1000.0, 304))
  go_to(edit tour, Vector { x: stand, y: 300.0 })
  for x in 279..=481 by 2 {
    for y in 71..=251 by 2 {
      is_on_door = (320 <= x <= 440 and 120 <= y <= 240)
        or (355 <= x <= 405 and 85 <= y <= 117)
        or ((x - far_mat).abs() < 16 and 132 < y < 228)
      meant = door_pressed(tour, Vector { x: F64(x), y: F64(y) })
      expect meant == if is_on_door { 0 } else { none }
    }
  }
}

// A plain model, which spreads out from the guide by one door at a time.
fn fewest_doors(district: District, from: Vector, to: Vector) -> Int {
  var places: List<Vector> = [from], doors = 0
  while not places.any(place => can_walk(district, place, to)) {
    places = crossings_of(district)
      .filter(way => places.any(place => can_walk(district, place, way.entrance(district))))
      .map(way => way.reversed().entrance(district))
    doors += 1
  }

  doors
}

test "wherever she stands, the far doormat is the one that takes more doors" (
  day: Day,
  number: TourNumber,
  seed: u32,
) {
  set_time_limit(120s)
  outing = each(Outing.day(day), Outing.sunday(number))
  var rng = random.new(seed), tour = endless_tour(outing)
  district = copy tour.district
  go_to(edit tour, random_open_point(district, edit rng))

  // If that has put her in a door, it goes by where she comes out.
  var later = copy tour
  finish_ride(edit later)
  for way in crossings_of(district) {
    (mat, other) = (way.entrance(district), way.reversed().entrance(district))
    here = later.umbrella()
    is_far = fewest_doors(district, here, mat) > fewest_doors(district, here, other)
    expect door_pressed(tour, mat) == if is_far { way.door } else { none }
  }
}

// find_route panics if there's no way, so this also shows that no open ground is shut in.
test "any open ground that's clear of a door's mats is beyond it one way, or else the other" {
  set_time_limit(120s)
  district = District(map_of(each(sample_outings())))
  way = each(crossings_of(district))
  for index in 0..district.tiles.size {
    point = Tile { column: index % tile.columns, row: index / tile.columns }.center()
    sides = [way, way.reversed()]
    is_clear = district.is_open(point) and not sides.any(side => is_at_door(district, side, point))
    if is_clear {
      expect sides.count(side => is_ground_beyond(district, side, point)) == 1
    }
  }
}
