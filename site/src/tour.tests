import ./compass { Compass }
import ./fixtures {
  at, low_symbols, map_of, map_with, open_symbols, sample_map, sample_outings, tall_symbols,
}
import ./wording

const step = 0.02

fn sample_tour(take tourists: List<Tourist>) -> Tour { Tour(sample_map, tourists, 60.0) }

fn steer(edit tour: Tour, heading: Vector, seconds: F64) {
  for _ in 0..(seconds / step).round().to_int_clamped() { _ = tour.advance(heading, step) }
}

test "the guide walks 150 pixels a second, no faster on a diagonal, and stops when let go" {
  var tour = sample_tour([:mabel])
  steer(edit tour, Compass.south.unit(), 1.0)
  expect tour.umbrella().distance_to(at(5, 5) + Vector { y: 150.0 }) < 0.01
  before = tour.umbrella()
  steer(edit tour, Vector { x: -1.0, y: 1.0 }, 1.0)
  expect tour.umbrella().distance_to(before).is_near(150.0, 0.01)
  stopped = tour.umbrella()
  steer(edit tour, Vector {}, 1.0)
  expect tour.umbrella() == stopped
}

test "the tourists string out behind her in order" {
  var tour = sample_tour([:mabel, :otto, :kofi])
  steer(edit tour, Compass.south.unit(), 2.0)
  for person in 1..=3 {
    gap = tour.walkers[person - 1].position - tour.walkers[person].position
    expect gap.y.is_near(27.0, 0.5)
  }
}

fn lines(tour: Tour) -> List<List<Int>> { tour.party.lines.map(line => line.people) }

fn is_at_shop(tour: Tour, person: Int, shop: Int) -> Bool {
  tour.walkers[person].position.distance_to(tour.district.shops[shop].front()) < 30.0
}

test "the first tourist who doesn't fit leads the rest to a shop on this side" {
  var tour = sample_tour([:otto, :priya, :mabel, :walt])
  steer(edit tour, Compass.east.unit(), 4.0)
  expect lines(tour) == [[0, 1, 2], [3, 4]]
  expect tour.walkers[..3].all(walker => walker.position.x > 480.0)
  steer(edit tour, Vector {}, 5.0)
  expect is_at_shop(tour, 3, 0) and tour.walkers[3].souvenir == :shoes
  expect tour.walkers[4].position.distance_to(tour.walkers[3].position) < 30.0
}

test "a leader whose shop is beyond the door takes their line through, and it's cut again" {
  var tour = sample_tour([:kofi, :ingrid, :otto, :priya, :walt, :mabel])
  steer(edit tour, Compass.east.unit(), 2.5)
  steer(edit tour, Compass.north.unit(), 0.5)
  steer(edit tour, Vector { x: 1.0, y: 0.2 }, 5.0)
  steer(edit tour, Vector {}, 8.0)
  expect lines(tour) == [[0, 1, 2], [3, 4, 5], [6]]
  expect is_at_shop(tour, 3, 1) and is_at_shop(tour, 6, 0)
}

test "from either side of any door, a leader gets to each of the tour's shops" {
  set_time_limit(120s)
  map = map_of(each(sample_outings()))
  district = District(map)
  for way in routes.crossings_of(district) {
    for goal, shop in district.shops {
      tourist =
        Tourist.all.first_where(it => it.interest == shop.interest) else panic("no such tourist")

      // With the guide, these are one too many for the door.
      leader = district.doors[way.door].capacity
      var tour = Tour(map, List.filled(leader, tourist), 30.0)
      for edit walker in tour.walkers { walker.position = way.entrance(district) }
      tour.walkers[leader].shops_tried =
        List.filled_by(district.shops.size, i => i).filter(i => i != goal)
      while tour.walkers[leader].souvenir is none and tour.ending is none {
        // The guide pushes on to the far side, and the leader is kept from seeing her.
        is_through = tour.party.lines.size == 2 and not tour.party.is_guide_in_door()
        tour.walkers[leader].dizziness = 1.0
        steer(edit tour, if is_through { Vector {} } else { way.exit.unit() }, step)
      }

      expect is_at_shop(tour, leader, goal) and tour.walkers[leader].souvenir == shop.interest
    }
  }
}

test "the door turns only while the guide pushes" {
  var tour = sample_tour([:otto])
  steer(edit tour, Compass.east.unit(), 1.5)
  expect not tour.rotors[0].is_at_rest()
  stalled = copy tour.rotors[0]
  steer(edit tour, Vector {}, 3.0)
  expect tour.rotors[0] == stalled
  steer(edit tour, Compass.north.unit(), 1.5)
  expect not tour.party.is_guide_in_door() and tour.umbrella().x > 480.0
}

test "walking along the front of a door doesn't enter it" {
  var tour = sample_tour([:otto])
  steer(edit tour, Compass.north.unit(), 0.6)
  steer(edit tour, Compass.east.unit(), 0.8)
  steer(edit tour, Compass.south.unit(), 1.5)
  expect not tour.party.is_guide_in_door() and tour.umbrella().y > 300.0
}

// Mabel is cut off with Walt, and she and the guide are then put down at the given places.
fn stranded(leader: Vector, umbrella: Vector, map: Str = sample_map) -> Tour {
  var tour = Tour(map, [:otto, :priya, :mabel, :walt], 60.0)
  steer(edit tour, Compass.east.unit(), 4.0)
  tour.walkers[0].position = umbrella
  tour.walkers[3].position = leader
  tour
}

// Like `steer`, but Mabel is put back after each step that she takes toward her shop.
fn steer_with_mabel_still(edit tour: Tour, heading: Vector, seconds: F64) {
  place = tour.walkers[3].position
  for _ in 0..(seconds / step).round().to_int_clamped() {
    _ = tour.advance(heading, step)
    tour.walkers[3].position = place
  }
}

fn rejoins(leader: Vector, umbrella: Vector, map: Str = sample_map) -> Bool {
  var tour = stranded(leader, umbrella, map)
  steer_with_mabel_still(edit tour, Vector {}, 2.0)
  tour.party.lines.size == 1
}

test "a leader rejoins across water, but not through a hedge, a wall or a door, or from afar" {
  expect rejoins(at(22, 5), at(25, 5))
  expect not rejoins(at(19, 5), at(21, 5))
  expect not rejoins(at(9, 2), at(11, 2))
  expect not rejoins(at(8, 5), at(12, 5))
  expect rejoins(at(13, 2), at(17, 2))
  expect not rejoins(at(13, 2), at(17, 4))
}

test "the umbrella can be seen from 165 pixels, and no further" {
  expect rejoins(at(17, 2), at(17, 2) - Vector { x: 165.0 })
  expect not rejoins(at(17, 2), at(17, 2) - Vector { x: 165.5 })
}

test "it takes a leader about half a second to notice" {
  var tour = stranded(at(13, 2), at(15, 2))
  steer(edit tour, Vector {}, 0.44)
  expect lines(tour) == [[0, 1, 2], [3, 4]]
  steer(edit tour, Vector {}, 0.06)
  expect lines(tour) == [[0, 1, 2, 3, 4]]
}

test "a palm, a tree or anything else that's tall hides the umbrella" {
  symbol = each(tall_symbols.chars.list())
  expect not rejoins(at(19, 5), at(21, 5), map_with(symbol))
}

test "water, furniture and open ground don't hide the umbrella" {
  symbol = each((low_symbols + open_symbols).chars.list())
  expect rejoins(at(19, 5), at(21, 5), map_with(symbol))
}

test "the guide can walk on open ground or into a door, and nowhere else" {
  symbol = each((open_symbols + low_symbols + tall_symbols).chars.list())
  var tour = Tour(map_with(symbol), [], 60.0)
  tour.walkers[0].position = at(21, 5)
  steer(edit tour, Compass.west.unit(), 0.4)
  is_in_door = tour.party.is_guide_in_door()
  expect is_in_door == symbol.is_digit()
  expect is_in_door or (tour.umbrella().x < 840.0) == open_symbols.chars.has(symbol)
}

test "a glimpse isn't enough, and two glimpses don't add up" {
  var tour = stranded(at(13, 2), at(17, 2))
  steer_with_mabel_still(edit tour, Vector {}, 0.3)
  steer_with_mabel_still(edit tour, Compass.east.unit(), 0.2)
  steer_with_mabel_still(edit tour, Compass.west.unit(), 0.4)
  expect lines(tour) == [[0, 1, 2], [3, 4]] and tour.walkers[3].gaze > 0.0
  steer_with_mabel_still(edit tour, Vector {}, 0.3)
  expect lines(tour) == [[0, 1, 2, 3, 4]]
}

test "two pieces that notice her at once join the end one after the other, and both are reported" {
  var tour = sample_tour([:kofi, :ingrid, :otto, :priya, :walt, :mabel, :kofi])
  steer(edit tour, Compass.east.unit(), 3.5)
  expect not tour.party.is_guide_in_door()
  tour.walkers[0].position = at(28, 2)
  steer(edit tour, Vector {}, 12.0)
  expect tour.send_to_back() == :sent_back(1)
  expect lines(tour) == [[0, 2, 1], [3, 4, 5], [6, 7]]

  tour.walkers[3].position = at(27, 3)
  tour.walkers[6].position = at(29, 3)
  var news = List<News>()
  for _ in 0..50 { news += tour.advance(Vector {}, step) }
  expect news == [:rejoined(3), :rejoined(6)]
  expect lines(tour) == [[0, 2, 1, 3, 4, 5, 6, 7]]
}

test "a leader who has just come through a door is too dizzy to see the umbrella" {
  var tour = sample_tour([:kofi, :ingrid, :otto])
  steer(edit tour, Compass.east.unit(), 3.5)
  while tour.walkers[3].dizziness == 0.0 and tour.seconds < 20.0 {
    steer(edit tour, Vector {}, step)
  }

  tour.walkers[0].position = at(16, 3)
  steer(edit tour, Vector {}, 2.1)
  expect tour.walkers[3].position.distance_to(tour.umbrella()) < sight.range
  expect tour.party.lines.size == 2
  steer(edit tour, Vector {}, 0.7)
  expect tour.party.lines.size == 1
}

test "the guide loops back for a piece, and its leader tries another shop the next time" {
  var tour = sample_tour([:otto, :priya, :mabel, :walt])
  steer(edit tour, Compass.east.unit(), 3.5)
  steer(edit tour, Compass.west.unit(), 4.0)
  steer(edit tour, Vector {}, 1.0)
  expect lines(tour) == [[0, 1, 2, 3, 4]] and tour.walkers[3].errand is none
  steer(edit tour, Compass.east.unit(), 3.0)
  expect tour.walkers[3].errand?.shop == 2
}

test "the tour ends as soon as everyone is at the bus, and then the clock and the line stay put" {
  var tour = sample_tour([:otto, :mabel])
  steer(edit tour, Vector {}, 1.0)
  for place, edit walker in tour.walkers { walker.position = at(23 + place, 12) }
  steer(edit tour, Vector {}, 5.0)
  expect tour.ending == :all_aboard and tour.seconds.is_near(1.02, 0.001)
  expect tour.send_to_back() is none
  expect head_count.counted(tour.party, :all_aboard) == [1, 2]
}

test "the bus waits for a missing piece until time is up, and counts only the guide's line" {
  var tour = stranded(at(2, 3), at(23, 12))
  steer(edit tour, Vector {}, 55.9)
  expect tour.ending is none
  steer(edit tour, Vector {}, 0.2)
  expect tour.ending == :came_up_short and tour.seconds_left() == 0.0
  expect head_count.counted(tour.party, :came_up_short) == [1, 2]
}

test "one missing tourist is enough to come up short" {
  var tour = sample_tour([:otto, :priya, :mabel])
  steer(edit tour, Compass.east.unit(), 4.0)
  tour.walkers[0].position = at(23, 12)
  steer(edit tour, Vector {}, 57.0)
  expect lines(tour) == [[0, 1, 2], [3]] and tour.ending == :came_up_short
}

test "a guide who brings everyone to the stop in the very last step wins" {
  var tour = Tour(sample_map, [:otto], step)
  tour.walkers[0].position = at(23, 12)
  steer(edit tour, Vector {}, step)
  expect tour.seconds_left() == 0.0 and tour.ending == :all_aboard
}

test "a guide who isn't at the stop when time is up misses the bus" {
  var tour = sample_tour([:otto])
  steer(edit tour, Vector {}, 61.0)
  expect tour.ending == :missed_the_bus
  expect head_count.counted(tour.party, :missed_the_bus).is_empty()
}

test "a leader who spots the umbrella while waiting for a door rejoins, and doesn't go in" {
  var tour = sample_tour([:kofi, :ingrid, :otto])
  steer(edit tour, Compass.east.unit(), 1.0)

  // Otto is cut off, and is held back until the guide is through.
  while tour.party.is_guide_in_door() {
    tour.walkers[3].position = at(5, 5)
    steer(edit tour, Compass.east.unit(), step)
  }

  // She's then put down behind him, as he waits for the door to finish a quarter turn.
  tour.walkers[0].position = at(6, 5)
  tour.walkers[3].position = at(8, 5)
  tour.rotors[0].push(0.5)
  steer(edit tour, Vector {}, 0.3)
  expect wording.advice(tour, []) == "Otto has spotted the umbrella. Stay in view!"
  tour.rotors[0].push(0.5)
  steer(edit tour, Vector {}, 0.3)
  expect lines(tour) == [[0, 1, 2, 3]]
}

// Otto and Kofi are at the cake shop in the yard, and Mabel and Walt at the square's shoe shop.
fn early_tour() -> Tour {
  Tour(sample_map, [:priya, :mabel, :walt, :otto, :kofi], 60.0, early_shops: [1, 2])
}

test "early risers begin as pieces of two, and wait at their shops until the bus has gone" {
  var tour = early_tour()
  for seconds in [0.0, 61.0] {
    steer(edit tour, Vector {}, seconds)
    expect lines(tour) == [[0, 1], [4, 5], [2, 3]]
    expect is_at_shop(tour, 4, 1) and is_at_shop(tour, 5, 1)
    expect is_at_shop(tour, 2, 2) and is_at_shop(tour, 3, 2)
    expect tour.walkers.map(walker => walker.shops_tried) == [[], [], [2], [], [1], []]
  }

  expect tour.ending == :missed_the_bus
}

test "an early riser rejoins like any other leader, and has then tried that shop" {
  var tour = early_tour()
  way = Crossing { door: 0, exit: :west }
  steer(edit tour, Compass.east.unit(), 4.2)
  steer(edit tour, Vector {}, 1.0)
  expect lines(tour) == [[0, 1, 4, 5], [2, 3]]
  expect tour.errand_for(1, way).shop == 1 and tour.errand_for(4, way).shop == 3
}

test "any number of sends are undone one by one, back to the first and no further" (sends: u8) {
  var tour = sample_tour([:otto, :kofi, :priya, :mabel, :walt]), earlier = List<Tour>()
  for _ in 0..sends {
    earlier.push(tour)
    _ = tour.send_to_back()
  }

  for before in reverse earlier {
    expect tour.can_undo()
    tour.undo_send()
    expect tour.party == before.party and tour.sends == before.sends
  }

  expect not tour.can_undo()
  tour.undo_send()
  expect lines(tour) == [[0, 1, 2, 3, 4, 5]]
}

test "after an undo, the tourist walks to the place behind the guide, and no time is given back" {
  var tour = sample_tour([:mabel, :otto, :kofi])
  _ = tour.send_to_back()
  steer(edit tour, Compass.south.unit(), 1.0)
  before = copy tour
  tour.undo_send()
  expect tour.walkers == before.walkers and tour.seconds == before.seconds
  expect tour.walkers[1].position.distance_to(tour.umbrella()) > 60.0
  steer(edit tour, Vector {}, 1.0)
  expect tour.walkers[1].position.distance_to(tour.umbrella()) < 28.0
}

test "an undo waits for a tourist who has been cut off, and earlier sends wait behind it" {
  // The one who was sent last is cut off as the leader, or else as a follower.
  followers = each(0, 1)
  var tour = sample_tour(List.filled(3 + followers, Tourist.mabel))
  for _ in 0..3 { _ = tour.send_to_back() }
  steer(edit tour, Compass.east.unit(), 3.5)
  cut = lines(tour)
  expect cut == if followers == 0 { [[0, 1, 2], [3]] } else { [[0, 4, 1], [2, 3]] }
  expect not tour.party.is_guide_in_door() and not tour.can_undo()
  tour.undo_send()
  expect lines(tour) == cut and tour.sends == [1, 2, 3]

  steer(edit tour, Compass.west.unit(), 4.0)
  steer(edit tour, Vector {}, 1.0)
  tour.undo_send()
  expect lines(tour) == if followers == 0 { [[0, 3, 1, 2]] } else { [[0, 3, 4, 1, 2]] }
  expect tour.sends == [1, 2]
}

test "there's no undo in a door, or once the tour is over" {
  var tour = sample_tour([:otto, :mabel])
  _ = tour.send_to_back()
  steer(edit tour, Compass.east.unit(), 1.5)
  expect tour.party.is_guide_in_door() and not tour.can_undo()
  tour.undo_send()
  steer(edit tour, Compass.east.unit(), 2.0)
  expect lines(tour) == [[0, 2, 1]] and tour.can_undo()
  steer(edit tour, Vector {}, 60.0)
  expect not tour.can_undo()
  tour.undo_send()
  expect lines(tour) == [[0, 2, 1]]
}
