// The player's best times, and the stars that they earn.
import json { Json }
import ./days { Day }
import ./outing { Outing }
import ./sundays { TourNumber, last_tour }

// Times are kept in tenths of a second, as they're shown, so a time that reads as par meets it.
pub type Tenths = Int where it >= 0

pub fn tenths_of(seconds: F64) -> Tenths { (seconds * 10.0).round().to_int_clamped(0) }

pub fn format_time(time: Tenths) -> Text { "{time / 10}.{time % 10} s" }

// The slowest time, in seconds, that still earns two stars.
pub fn second_par(outing: Outing) -> Int { outing.par() * 3 / 2 }

pub fn stars_for(outing: Outing, time: Tenths) -> Int {
  if time <= outing.par() * 10 { 3 } else if time <= second_par(outing) * 10 { 2 } else { 1 }
}

pub data Records { best_by_day: Map<Text, Tenths> = Map() }
pub Records is Json

// Sunday's tours are saved among the days, so even a page from before Sunday keeps them.
fn key_of(outing: Outing) -> Text {
  match outing {
    :day(day) => day.name
    :sunday(number) => "sunday {number}"
  }
}

pub fn Records.best(self, outing: Outing) -> Tenths? { @best_by_day.get(key_of(outing)) }

pub fn Records.stars(self, outing: Outing) -> Int {
  @best(outing).map(time => stars_for(outing, time)) else 0
}

// The stars of each Sunday tour that has been won.
pub fn Records.sunday_stars(self) -> List<Int> {
  List.filled_by(last_tour, i => @stars(:sunday(i + 1))).filter(stars => stars > 0)
}

// Returns whether the time is a new best.
pub fn Records.enter(edit self, outing: Outing, time: Tenths) -> Bool {
  claim @best(outing) == min(time, old @best(outing) else time)
  claim result == (@best(outing) != old @best(outing))
  claim every other: Outing { other == outing or @best(other) == old @best(other) }

  if @best(outing) is some(best) and best <= time { return false }
  @best_by_day[key_of(outing)] = time
  true
}

pub fn Records.first_sunday_to_win(self) -> TourNumber {
  claim every number: TourNumber {
    if @best(:sunday(number)) is none { result <= number and @best(:sunday(result)) is none }
  }

  claim result == 1 or @best(:sunday(result)) is none

  for number in 1..=last_tour {
    if @best(:sunday(number)) is none { return number }
  }

  1
}

pub fn Records.first_to_win(self) -> Outing {
  day = Day.all.first_where(day => @best(:day(day)) is none)
    else return :sunday(@first_sunday_to_win())
  :day(day)
}

// What a win leads on to.
pub fn Records.next_after(self, won: Outing) -> Outing? {
  match won {
    :day(day) => if day.next() is some(next) { :day(next) } else { :sunday(@first_sunday_to_win()) }
    :sunday(number) => :sunday(try TourNumber.of(number + 1))
  }
}
