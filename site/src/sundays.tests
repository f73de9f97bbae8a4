import ./days
import ./demonstration { Demonstration }
import ./planner { dead_end_doors, expect_sunday_rules }
import ./routes { Crossing }

test "every tour keeps Sunday's rules, and has the tourists that its number calls for" {
  number = each(1..=999)
  plan = plan_of(number)
  expect plan.tourists.size == if number <= 3 { 7 } else if number <= 9 { 9 } else { 12 }
  expect plan.early_shops.size == if number < 10 { 1 } else { 2 }
  expect_sunday_rules(plan)
}

test "every demonstration goes in and out of a dead end, and earns three stars" {
  number = each(1..=999)
  var tour = tour_of(number), demonstration = Demonstration(), ways = Set<Crossing>()
  dead_ends = dead_end_doors(plan_of(number).map, tour)
  while tour.ending is none {
    _ = demonstration.play(edit tour, 1.0 / 60.0)
    if tour.party.guide_ride() is some(ride) {
      ways.add(Crossing { door: ride.compartment.door, exit: ride.exit })
    }
  }

  expect tour.ending == :all_aboard
  for door in dead_ends { expect ways.count(way => way.door == door) == 2 }
  par = F64(par_of(number))
  expect tour.seconds <= par and tour.time_allowed == 2.0 * par
}

test "no two tours have the same district, and each is as well furnished as the barest day" {
  set_time_limit(120s)
  maps = List.filled_by(999, i => plan_of(i + 1).map)
  expect Set.of(maps).size == 999
  barest = days.Day.all.map(day => furnishings(days.map_of(day))).min() else panic("no days")
  expect maps.all(map => furnishings(map) >= barest and map.has(',') and map.has(':'))
}

fn furnishings(map: Str) -> Int { map.bytes.count(symbol => "~t=R*To".has(symbol)) }

test "tours 1 to 20 have their doors in different places, and the bus to the east or the west" {
  districts = List.filled_by(20, i => tour_of(i + 1).district)
  expect Set.of(districts.map(district => district.doors.map(door => door.area))).size == 20
  expect districts.count(district => F64(district.stop.left) > district.start.x) >= 5
  expect districts.count(district => F64(district.stop.right) < district.start.x) >= 5
  expect Set.of(districts.map(district => district.doors.size)) == Set.of([3, 4])
}

test "a tour's number may have outer spaces and leading zeros" {
  for number in 1..=999 {
    expect read_number("{number}") == number and read_number("  00{number} ") == number
  }

  expect read_number("\u{a0}" + "0".repeat(50) + "7\t") == 7
}

test "a blank, a sign, a fraction or a number outside 1 to 999 isn't a tour's number" {
  typed = each(
    "",
    " ",
    "0",
    "000",
    "1000",
    "-3",
    "+3",
    "2.5",
    "2.0",
    "1e2",
    "0x10",
    "4 2",
    "4_2",
    "7th",
    "9".repeat(50),
  )
  expect read_number(typed) is none
}
