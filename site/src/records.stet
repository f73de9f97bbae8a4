// The player's best times, and the stars that they earn.
import json { Json }
import ./days { Day }

// Times are kept in tenths of a second, as they're shown, so a time that reads as par meets it.
pub type Tenths = Int where it >= 0

pub fn tenths_of(seconds: F64) -> Tenths { (seconds * 10.0).round().to_int_clamped(0) }

pub fn format_time(time: Tenths) -> Text { "{time / 10}.{time % 10} s" }

// The slowest time, in seconds, that still earns two stars.
pub fn second_par(day: Day) -> Int { day.par * 3 / 2 }

pub fn stars_for(day: Day, time: Tenths) -> Int {
  if time <= day.par * 10 { 3 } else if time <= second_par(day) * 10 { 2 } else { 1 }
}

pub data Records { best_by_day: Map<Text, Tenths> = Map() }
pub Records is Json

pub fn Records.best(self, day: Day) -> Tenths? { @best_by_day.get(day.name) }

pub fn Records.stars(self, day: Day) -> Int { @best(day).map(time => stars_for(day, time)) else 0 }

// Returns whether the time is a new best.
pub fn Records.enter(edit self, day: Day, time: Tenths) -> Bool {
  claim @best(day) == min(time, old @best(day) else time)
  claim result == (@best(day) != old @best(day))
  claim every other: Day { other == day or @best(other) == old @best(other) }

  if @best(day) is some(best) and best <= time { return false }
  @best_by_day[day.name] = time
  true
}

pub fn Records.first_day_to_win(self) -> Day {
  Day.all.first_where(day => @best(day) is none) else :monday
}
