import ./cast { Tourist }
import ./compass { Compass }
import ./fixtures { sample_map }
import ./vector { Vector }

const lobby_door = Crossing { door: 0, exit: :east }

test "a door is ahead only while the guide isn't walking away from it" {
  var tour = Tour(sample_map, [:otto], 60.0)
  expect door_ahead(tour) == lobby_door
  _ = tour.advance(Compass.west.unit(), 0.02)
  expect door_ahead(tour) is none
}

test "the forecast stops at the first leader who stays on this side" {
  tour = Tour(sample_map, [:kofi, :ingrid, :otto, :priya, :walt, :mabel, :otto, :otto, :otto], 60.0)
  cuts = cuts_at(tour, lobby_door).map(cut => (cut.leader, cut.errand.shop, cut.goes_through))
  expect cuts == [(3, 1, true), (6, 0, false)]
}

test "a door cuts the line just as was forecast" (likes_cake: List<Bool>) {
  tourists =
    likes_cake[..min(likes_cake.size, 12)].map(is_so => if is_so { Tourist.otto } else { :mabel })
  var tour = Tour(sample_map, tourists, 60.0)
  foretold = cuts_at(tour, lobby_door).map(cut => (cut.leader, cut.errand.shop))

  // The guide walks on to the far corner of the yard, where nobody will see her.
  var happened = List<(Int, Int)>()
  while tour.seconds < 14.0 {
    heading = if tour.umbrella().x < 600.0 {
      Compass.east.unit()
    } else {
      Vector { x: 1.0, y: -0.25 }
    }

    for news in tour.advance(heading, 0.025) {
      :cut_off(leader) = news else continue
      happened.push((leader, tour.walkers[leader].errand?.shop else -1))
    }
  }

  expect happened == foretold
}
