// Sunday's numbered tours.
import random
import unicode
import ./planner { Plan, draw_plan }
import ./timetable
import ./tour { Tour }

pub const last_tour = 999

pub type TourNumber = Int where 1 <= it <= last_tour

pub fn read_number(typed: Str) -> TourNumber? {
  TourNumber.of(try unicode.trim(typed).parse_digits(10))
}

// How many tourists there are, and how many pieces of early risers.
table size_of(number: TourNumber) -> (Size, Size) {
  1..=3 => (7, 1)
  4..=9 => (9, 1)
  else  => (12, 2)
}

// A number has any number of drafts, and the timetable says which one is played.
pub fn plan_of(number: TourNumber) -> Plan {
  (draft, _) = timetable.entries[number - 1]
  (tourists, pieces) = size_of(number)
  var rng = random.stream(number, draft)
  draw_plan(tourists, pieces, edit rng) else panic("the timetable is out of date")
}

// The time, in seconds, that earns three stars.
pub fn par_of(number: TourNumber) -> Int {
  (_, par) = timetable.entries[number - 1]
  par
}

pub fn tour_of(number: TourNumber) -> Tour { plan_of(number).tour(F64(2 * par_of(number))) }
