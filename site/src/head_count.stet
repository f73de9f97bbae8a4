// How a tour ends.
import ./party { Party }

pub type Ending = all_aboard | came_up_short | missed_the_bus

// The count is taken as soon as the guide brings everyone to the stop, or else when time is up.
pub fn ending_of(party: Party, is_at_stop: Bool, is_time_up: Bool) -> Ending? {
  claim if result == :all_aboard {
    is_at_stop and every tourist in 1..=party.tourists { party.is_with_guide(tourist) }
  }

  claim if is_time_up { result is not none }
  claim if result is not none and result != :all_aboard { is_time_up }

  if is_at_stop and party.lines.size == 1 { return :all_aboard }
  if not is_time_up { return none }
  if is_at_stop { :came_up_short } else { :missed_the_bus }
}

// The tourists who are counted, from the front of the line to the back.
pub fn counted(party: Party, ending: Ending) -> List<Int> {
  if ending == :missed_the_bus { [] } else { party.lines[0].people[1..] }
}
