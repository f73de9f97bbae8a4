// What the door ahead is about to do to the line, so that the player can plan for it.
import ./errand { Errand }
import ./party { guide }
import ./routes { Crossing, crossings_of, is_way_clear }
import ./tour { Tour }

const range = 240.0

// A tourist who would be left behind, and where they would go.
pub data Cut { leader: Int, errand: Errand, goes_through: Bool }

// The nearest door that the guide could walk straight into, and doesn't have her back to.
pub fn door_ahead(tour: Tour) -> Crossing? {
  if tour.party.is_guide_in_door() or tour.ending is not none { return none }
  walker = tour.walkers[guide]
  ahead = crossings_of(tour.district).filter(way => {
    mouth = way.entrance(tour.district)
    walker.facing.along(way.exit.unit()) > -0.5
      and walker.position.distance_to(mouth) < range
      and is_way_clear(tour.district, walker.position, mouth)
  })

  ahead.min_by(way => walker.position.distance_to(way.entrance(tour.district)))
}

// A piece whose leader goes through the same door is cut there in its turn.
pub fn cuts_at(tour: Tour, crossing: Crossing) -> List<Cut> {
  people = tour.party.lines[0].people
  capacity = tour.party.capacities[crossing.door]
  var cuts = List<Cut>(), place: Int = capacity
  while place < people.size {
    errand = tour.errand_for(people[place], crossing)
    goes_through = errand.crossings.first() == crossing
    cuts.push(Cut { leader: people[place], errand, goes_through })
    if not goes_through { break }
    place += capacity
  }

  cuts
}
