// Monday to Saturday, which have one tour each. Sunday's are in sundays.stet.
import ./cast { Tourist }
import ./maps
import ./tour { Tour }

// The times are in seconds. `par` earns three stars, and the bus leaves at `limit`.
pub table Day | title: Str  | place: Str         | hotel: Str      | par: Int | limit: Int {
  monday      | "Monday"    | "Checking Out"     | "HOTEL BRISTOL" | 16       | 60
  tuesday     | "Tuesday"   | "The Short Cut"    | "THE METROPOLE" | 26       | 75
  wednesday   | "Wednesday" | "Canal Street"     | "HOTEL VENEZIA" | 20       | 75
  thursday    | "Thursday"  | "The Hedge Garden" | "PARK PALACE"   | 24       | 80
  friday      | "Friday"    | "Doors for Two"    | "HOTEL AMOUR"   | 28       | 90
  saturday    | "Saturday"  | "The Grand Tour"   | "GRAND HOTEL"   | 40       | 120
}

pub fn Day.next(self) -> Day? { Day.all.get(Int(self) + 1) }

pub fn Day.tour(self) -> Tour { Tour(map_of(self), tourists_on(self), F64(@limit)) }

pub table map_of(day: Day) -> Str {
  :monday    => maps.monday
  :tuesday   => maps.tuesday
  :wednesday => maps.wednesday
  :thursday  => maps.thursday
  :friday    => maps.friday
  :saturday  => maps.saturday
}

// They're listed from the front of the line to the back.
table tourists_on(day: Day) -> List<Tourist> {
  :monday    => [:otto, :kofi, :priya, :mabel, :walt]
  :tuesday   => [:priya, :yuki, :ingrid, :kofi, :bruno, :mabel, :otto]
  :wednesday => [:otto, :mabel, :kofi, :luz, :amir, :priya, :edith, :walt]
  :thursday  => [:yuki, :bruno, :zora, :amir, :ingrid, :walt, :priya, :edith, :kofi]
  :friday    => [:bruno, :otto, :zora, :priya, :kofi, :walt, :mabel]
  :saturday  => [:mabel, :yuki, :bruno, :walt, :kofi, :zora, :edith, :ingrid, :priya, :otto, :amir, :luz]
}
