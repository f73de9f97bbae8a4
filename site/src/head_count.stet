// How a tour ends.
import ./party { Party, guide, nobody_is_in_a_line_twice, whole_means_one_line }

pub type Ending = all_aboard | came_up_short | missed_the_bus

// Just when each ending is the right one. A tour that has none goes on.
pub spec fn is_fair(ending: Ending?, party: Party, is_at_stop: Bool, is_time_up: Bool) -> Bool {
  match ending {
    some(:all_aboard) => is_at_stop and party.is_whole()
    some(:came_up_short) => is_time_up and is_at_stop and not party.is_whole()
    some(:missed_the_bus) => is_time_up and not is_at_stop
    none => not is_time_up and not (is_at_stop and party.is_whole())
  }
}

// The count is taken as soon as the guide brings everyone to the stop, or else when time is up.
pub fn ending_of(party: Party, is_at_stop: Bool, is_time_up: Bool) -> Ending? {
  claim is_fair(result, party, is_at_stop, is_time_up)

  proof whole_means_one_line(party)
  if is_at_stop and party.lines.size == 1 { return :all_aboard }
  if not is_time_up { return none }
  if is_at_stop { :came_up_short } else { :missed_the_bus }
}

// The tourists who are counted, from the front of the line to the back.
pub fn counted(party: Party, ending: Ending) -> List<Int> {
  claim every person: Int {
    result.has(person)
      == (ending != :missed_the_bus and person != guide and party.is_with_guide(person))
  }

  // Nobody is counted twice.
  claim every person in result { result.count_of(person) == 1 } by {
    nobody_is_in_a_line_twice(party, 0, person)
  }

  if ending == :missed_the_bus { [] } else { party.lines[0].people[1..] }
}
