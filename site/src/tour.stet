// One day's tour as it stands, and the step that moves it on.
import ./cast { Tourist }
import ./district { District }
import ./party { Party, guide }
import ./vector { Vector }
import ./walker { Walker }
import ./walking

// In a longer step than this, someone in a hurry could pass through the edge of a wall.
pub const longest_step = 0.025

pub type Tour {
  pub readonly district: Frozen<District>,
  pub readonly tourists: List<Tourist>,
  pub readonly party: Party,
  // There's a walker for each person, by their number in the party.
  pub readonly walkers: List<Walker>,
  pub readonly seconds: F64 = 0.0,
}

pub fn Tour.new(map: Str, take tourists: List<Tourist>) -> Tour {
  district = District(map)
  Tour {
    party: Party(tourists.size, district.doors.map(door => door.capacity)),
    walkers: walking.line_up(district.start, tourists.size + 1),
    district: Frozen.of(district),
    tourists,
  }
}

pub fn Tour.umbrella(self) -> Vector { @walkers[guide].position }

pub fn Tour.advance(edit self, heading: Vector, seconds: F64) {
  require 0.0 <= seconds <= longest_step

  @seconds += seconds
  walking.walk(@district, @party, edit @walkers, heading, seconds)
}
