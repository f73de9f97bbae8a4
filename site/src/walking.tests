import ./cast { Tourist }
import ./days { Day }
import ./outing { Outing }
import ./press { Press }
import ./press_helpers { Viewport }
import ./routes { can_walk, crossings_of }
import ./sundays
import ./tour { Tour, longest_step }

// The seconds that a leader may spend on one spot, squeezing past other people.
const longest_squeeze = 1.5

// For each person, the spot that they're on, and how long they've been there with no good reason.
pub type Lookout { spots: List<(Vector, F64)> }

pub fn Lookout.new(tour: Tour) -> Lookout {
  Lookout { spots: tour.walkers.map(walker => (walker.position, 0.0)) }
}

// Call this after each step. It fails the test if a leader isn't getting anywhere.
pub fn Lookout.check(edit self, tour: Tour, seconds: F64) {
  for person, walker in tour.walkers {
    edit spot = @spots[person]
    if not is_still_going(tour, person) or walker.position.distance_to(spot.0) > 20.0 {
      spot = (walker.position, 0.0)
    } else if walker.gaze == 0.0 and not has_door_to_wait_for(tour, walker) {
      spot.1 += seconds
    }

    expect spot.1 < longest_squeeze
  }
}

// Whether someone leads a piece, and has yet to reach their shop.
fn is_still_going(tour: Tour, person: Int) -> Bool {
  walker = tour.walkers[person]
  errand = walker.errand else return false
  not errand.crossings.is_empty()
    or walker.position.distance_to(tour.district.shops[errand.shop].front()) > 25.0
}

fn has_door_to_wait_for(tour: Tour, leader: Walker) -> Bool {
  way = leader.errand?.crossings.first() else return false
  is_in_use = tour.party.lines.any(line => line.ride?.compartment.door == way.door)
  is_in_use and leader.position.distance_to(tour.district.doors[way.door].area.center()) < 110.0
}

// Holds the mouse on a door until the guide is through, and then leaves everyone alone until each
// leader has rejoined or reached their shop.
fn after_one_door(take tour: Tour, door: Vector, frame_rate: Int) -> Tour {
  frame = 1.0 / F64(frame_rate)
  steps: List<F64> = if frame > longest_step {
    [longest_step, frame - longest_step]
  } else {
    [frame]
  }

  var mouse: List<Press> = [Viewport.large.press(tour, door)]
  var lookout = Lookout(tour), has_gone_in = false
  loop {
    for step in steps {
      is_in_door = tour.party.is_guide_in_door()
      has_gone_in = has_gone_in or is_in_door
      is_through = has_gone_in and not is_in_door
      if is_through and not tour.party.lines.any(line => is_still_going(tour, line.leader())) {
        return tour
      }

      heading = if is_through { Vector {} } else { Viewport.large.steer(edit mouse, tour) }
      _ = tour.advance(heading, step)
      if tour.ending == :all_aboard { return tour }
      expect tour.ending is none
      lookout.check(tour, step)
    }
  }
}

test "on tour 313, Luz brings her piece round the pool and through the door, at any frame rate" {
  door = Vector { x: 100.0, y: 300.0 }
  tour = after_one_door(sundays.tour_of(313), door, each(30, 60, 120, 144))
  expect tour.seconds < 20.0
  for name in [Tourist.luz, :mabel, :amir, :zora] {
    person = 1 + (tour.tourists.find(name) else panic("they aren't on the tour"))
    line = tour.party.lines.first_where(line => line.people.has(person)) else panic("they're lost")
    expect tour.walkers[person].position.y > 360.0
    expect line.leader() == guide or tour.tourist(line.leader()).interest == :books
  }
}

test "a leader whose followers are in the way at a corner still reaches their shop" {
  (number, x, y) = each(
    (93, 940.0, 380.0),
    (308, 980.0, 260.0),
    (370, 860.0, 300.0),
    (418, 1020.0, 260.0),
    (608, 860.0, 260.0),
    (659, 660.0, 300.0),
  )
  _ = after_one_door(sundays.tour_of(number), Vector { x, y }, 60)
}

fn leave_alone_after_each_first_door(outing: Outing, sends: Int, frame_rate: Int) {
  var tour = outing.tour()
  district = copy tour.district
  for _ in 0..sends { _ = tour.send_to_back() }
  for way in crossings_of(district) {
    if can_walk(district, district.start, way.entrance(district)) {
      _ = after_one_door(tour, district.doors[way.door].area.center(), frame_rate)
    }
  }
}

test "from Monday to Saturday, leaders left alone after a first door keep going to their shops" {
  set_time_limit(120s)
  leave_alone_after_each_first_door(:day(each(Day.all)), each(0..12), each(30, 60, 144))
}

// The tour's number picks who leads, and the frame rate.
test "on each Sunday tour, leaders left alone after a first door keep going to their shops" {
  set_time_limit(120s)
  number = each(1..=999)
  leave_alone_after_each_first_door(:sunday(number), number % 7, [30, 60, 120, 144][number % 4])
}
