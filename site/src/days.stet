// The week's six tours.
import ./cast { Tourist }
import ./maps
import ./tour { Tour }

// The times are in seconds. `par` earns three stars, and the bus leaves at `limit`.
pub table Day | title: Str  | place: Str         | hotel: Str      | par: Int | limit: Int {
  monday      | "Monday"    | "Checking Out"     | "HOTEL BRISTOL" | 14       | 60
  tuesday     | "Tuesday"   | "The Short Cut"    | "THE METROPOLE" | 40       | 200
  wednesday   | "Wednesday" | "Canal Street"     | "HOTEL VENEZIA" | 40       | 200
  thursday    | "Thursday"  | "The Hedge Garden" | "PARK PALACE"   | 40       | 200
  friday      | "Friday"    | "Doors for Two"    | "HOTEL AMOUR"   | 40       | 300
  saturday    | "Saturday"  | "The Grand Tour"   | "GRAND HOTEL"   | 40       | 400
}

pub fn Day.next(self) -> Day? { Day.all.get(Int(self) + 1) }

pub fn Day.tour(self) -> Tour { Tour(map_of(self), tourists_on(self), F64(@limit)) }

table map_of(day: Day) -> Str {
  :monday    => maps.monday
  :tuesday   => maps.tuesday
  :wednesday => maps.wednesday
  :thursday  => maps.thursday
  :friday    => maps.friday
  :saturday  => maps.saturday
}

// They're listed from the front of the line to the back.
table tourists_on(day: Day) -> List<Tourist> {
  :monday    => [:otto, :kofi, :priya, :mabel, :walt]
  :tuesday   => [:yuki, :otto, :ingrid, :kofi, :priya, :bruno, :mabel]
  :wednesday => [:amir, :mabel, :otto, :edith, :priya, :kofi, :luz, :walt]
  :thursday  => [:zora, :amir, :walt, :bruno, :ingrid, :priya, :edith, :yuki, :kofi]
  :friday    => [:otto, :priya, :mabel, :zora, :walt, :kofi, :bruno]
  :saturday  => [:mabel, :otto, :yuki, :amir, :kofi, :priya, :bruno, :edith, :ingrid, :walt, :zora, :luz]
}
