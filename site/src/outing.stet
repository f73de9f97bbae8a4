// Whatever the player can pick to play: one of the six days, or one of Sunday's tours.
import ./days { Day }
import ./sundays { TourNumber }
import ./tour { Tour }

pub type Outing = day(Day) | sunday(TourNumber)

pub fn Outing.title(self) -> Text {
  match self {
    :day(day) => day.title
    :sunday(number) => "Sunday {number}"
  }
}

pub fn Outing.place(self) -> Text {
  match self {
    :day(day) => day.place
    :sunday(_) => "Early Risers"
  }
}

pub fn Outing.hotel(self) -> Text {
  match self {
    :day(day) => day.hotel
    :sunday(number) => sundays.plan_of(number).hotel
  }
}

// The time, in seconds, that earns three stars.
pub fn Outing.par(self) -> Int {
  match self {
    :day(day) => day.par
    :sunday(number) => sundays.par_of(number)
  }
}

pub fn Outing.tour(self) -> Tour {
  match self {
    :day(day) => day.tour()
    :sunday(number) => sundays.tour_of(number)
  }
}
