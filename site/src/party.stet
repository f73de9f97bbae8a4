// Who follows whom, and who is in which door. Only the functions here can change a Party, so its
// claims hold whatever the rest of the game does.
import ./compass { Compass }

// People are numbered. The guide comes first, and the tourists count from 1.
pub const guide = 0

// The number that's marked on a door, which counts the guide like anyone else.
pub type Capacity = Int where it >= 1

pub data Compartment { door: Int, number: Int }
pub data Ride { compartment: Compartment, exit: Compass }

// The first person leads, and each of the others follows the one before. A line has a ride from the
// moment that it starts into a door until its last member is out.
pub data Line { people: List<Int>, ride: Ride? = none } where not people.is_empty()

pub fn Line.leader(self) -> Int { @people[0] }

pub fn Line.is_in(self, compartment: Compartment) -> Bool {
  @ride is some(ride) and ride.compartment == compartment
}

pub type Party {
  pub readonly tourists: Size,
  pub readonly lines: List<Line>,
  pub readonly capacities: List<Capacity>,
}
  // The first line is the guide's, and she follows nobody.
  claim @lines.size >= 1 and @lines[0].people[0] == guide
  // Everybody stands in exactly one place in exactly one line, and nobody else is in any.
  claim every person: Int {
    places_of(person, @lines) == (if 0 <= person <= @tourists { 1 } else { 0 })
  }
  // No compartment carries more people than its door's marked number.
  claim every compartment: Compartment {
    load_of(compartment, @lines) <= limit_of(compartment, @capacities)
  }

spec fn places_of(person: Int, lines: [Line]) -> Int {
  lines.sum(line => line.people.count_of(person))
}

spec fn load_of(compartment: Compartment, lines: [Line]) -> Int {
  lines.sum(line => if line.is_in(compartment) { line.people.size } else { 0 })
}

spec fn limit_of(compartment: Compartment, capacities: [Capacity]) -> Int {
  if 0 <= compartment.door < capacities.size { capacities[compartment.door] } else { 0 }
}

// Everyone starts behind the guide, in the order of their numbers.
pub fn Party.new(tourists: Size, take capacities: List<Capacity>) -> Party {
  claim result.tourists == tourists and result.capacities == capacities
  claim result.lines.size == 1 and result.lines[0].ride is none
  claim result.lines[0].people.size == tourists + 1
  claim every place, person in result.lines[0].people { person == place }

  var people: List<Int> = [guide]
  for tourist in 1..=tourists { people.push(tourist) }
  Party { tourists, lines: [Line { people }], capacities }
}

// The last two of the guide's line go off by themselves, as the last line. Returns their leader.
pub fn Party.strand_pair(edit self) -> Int {
  require @lines[0].people.size >= 3, @lines[0].ride is none
  spec queue = old @lines[0].people
  claim @tourists == old @tourists and @capacities == old @capacities
  claim @lines[0].people == queue[..queue.size - 2] and @lines[0].ride is none
  claim @lines.size == old @lines.size + 1
  claim every other in 1..old @lines.size { @lines[other] == old @lines[other] }
  claim @lines[@lines.size - 1].people == queue[queue.size - 2..]
  claim result == queue[queue.size - 2]
  claim every person: Int {
    @is_leader(person) == ((old self).is_leader(person) or result == person)
  }

  people = copy @lines[0].people
  staying = people.size - 2
  @lines[0] = Line { people: people[..staying] }
  @lines.push(Line { people: people[staying..] })
  people[staying]
}

pub fn Party.is_with_guide(self, person: Int) -> Bool { @lines[0].people.has(person) }

// The ride that the guide has, from when she starts into a door until her whole line is out.
pub fn Party.guide_ride(self) -> read Ride? { @lines[0].ride }

pub fn Party.is_guide_in_door(self) -> Bool { @lines[0].ride is not none }

// Whether someone is at the front of a stranded line.
pub spec fn Party.is_leader(self, person: Int) -> Bool {
  any index in 1..@lines.size { @lines[index].people[0] == person }
}

pub spec fn Party.is_whole(self) -> Bool {
  every tourist in 1..=@tourists { @is_with_guide(tourist) }
}

// Code may count lines or heads, in place of looking for each tourist.
pub proof fn whole_means_one_line(party: Party) {
  claim party.is_whole() == (party.lines.size == 1)

  if party.lines.size > 1 {
    stray = party.lines[1].people[0]
    prove places_of(stray, party.lines) >= 1
    prove not party.is_with_guide(stray)
  }
}

pub proof fn follower_is_no_leader(party: Party, index: Int, place: Int) {
  require 0 <= index < party.lines.size, 1 <= place < party.lines[index].people.size
  claim not party.is_leader(party.lines[index].people[place])

  prove every other, line in party.lines { line.people[0] != party.lines[index].people[place] } by {
    stands_in_one_place(party, index, place, other, 0)
  }
}

pub proof fn nobody_is_in_a_line_twice(party: Party, index: Int, person: Int) {
  require 0 <= index < party.lines.size
  claim party.lines[index].people.count_of(person) <= 1

  prove places_of(person, party.lines) <= 1
}

pub fn Party.is_free(self, compartment: Compartment) -> Bool {
  not @lines.any(line => line.is_in(compartment))
}

// Steps a line into an empty compartment. If it doesn't fit, it's cut, and those who are left
// behind become the last line. Returns their new leader.
pub fn Party.board(edit self, index: Int, ride: Ride) -> Int? {
  require 0 <= index < @lines.size, 0 <= ride.compartment.door < @capacities.size
  require @is_free(ride.compartment)

  // A compartment would seem emptier than it is if its riders moved, or if it had a second number.
  proved require @lines[index].ride is none, 0 <= ride.compartment.number < 4
  spec queue = old @lines[index].people
  spec room = old @capacities[ride.compartment.door]
  claim @tourists == old @tourists and @capacities == old @capacities
  claim @lines[index].ride == ride and @lines[index].people == queue[..min(room, queue.size)]
  claim if queue.size <= room { result is none and @lines.size == old @lines.size }
  claim if queue.size > room {
    result == queue[room]
      and @lines.size == old @lines.size + 1
      and @lines[@lines.size - 1].people == queue[room..]
  }

  claim every other in 0..old @lines.size { other == index or @lines[other] == old @lines[other] }
  claim every person: Int {
    @is_leader(person) == ((old self).is_leader(person) or result == person)
  }

  claim if result is some(leader) {
    1 <= leader <= @tourists and not (old self).is_leader(leader)
  }

  people = copy @lines[index].people
  fitting = min(@capacities[ride.compartment.door], people.size)
  @lines[index] = Line { people: people[..fitting], ride }
  if fitting == people.size { return none }
  prove places_of(people[fitting], old @lines) == 1
  proof follower_is_no_leader(old self, index, fitting)
  @lines.push(Line { people: people[fitting..] })
  people[fitting]
}

pub fn Party.alight(edit self, index: Int) {
  require 0 <= index < @lines.size
  claim @tourists == old @tourists and @capacities == old @capacities
  claim @lines == (old @lines).with_item_at(index, Line { people: old @lines[index].people })

  @lines[index].ride = none
}

// Splices a stranded line onto the end of the guide's. Neither may be in a door.
pub fn Party.splice(edit self, index: Int) {
  require 1 <= index < @lines.size, @lines[0].ride is none, @lines[index].ride is none
  claim @tourists == old @tourists and @capacities == old @capacities
  claim @lines[0].people == old @lines[0].people + old @lines[index].people
  claim @lines[1..] == old @lines[1..index] + old @lines[index + 1..]
  claim every person: Int {
    @is_leader(person) == ((old self).is_leader(person) and person != old @lines[index].people[0])
  }

  stranded = @lines.remove(index)
  @lines[0].people.extend(stranded.people)
}

// The tourist whom `send_to_back` would move. It takes two of them, and there's no room in a door.
pub fn Party.next_to_send_back(self) -> Int? {
  if @lines[0].people.size < 3 or @is_guide_in_door() { none } else { @lines[0].people[1] }
}

// Sends the tourist who is right behind the guide to the back of her line, and returns them.
pub fn Party.send_to_back(edit self) -> Int? {
  spec queue = old @lines[0].people
  claim @tourists == old @tourists and @capacities == old @capacities
  claim (result is none) == (queue.size < 3 or old @lines[0].ride is not none)
  claim if result is none { identical(self, old self) }
  claim if result is some(sent) {
    sent == queue[1] and @lines[0].people == [guide] + queue[2..] + [sent]
  }

  claim @lines[1..] == old @lines[1..]

  first = try @next_to_send_back()
  _ = @lines[0].people.remove(1)
  @lines[0].people.push(first)
  first
}

// Moves a tourist of the guide's line to the place right behind her.
pub fn Party.bring_to_front(edit self, tourist: Int) {
  require tourist != guide, @is_with_guide(tourist), @lines[0].ride is none
  spec queue = old @lines[0].people
  claim @tourists == old @tourists and @capacities == old @capacities
  claim @lines[0].people == [guide, tourist] + queue[1..].filter(person => person != tourist)
  claim @lines[0].ride is none and @lines[1..] == old @lines[1..]

  place = @lines[0].people.find(tourist) else panic("the tourist isn't with the guide")
  proof nobody_is_in_a_line_twice(self, 0, tourist)
  prove queue[1..] == queue[1..place] + [tourist] + queue[place + 1..]
  prove queue[1..place].filter(person => person != tourist) == queue[1..place]
  prove queue[place + 1..].filter(person => person != tourist) == queue[place + 1..]
  _ = @lines[0].people.remove(place)
  @lines[0].people.insert(1, tourist)
}

// Whether one person is behind another in some line, with any number of people in between.
spec fn follows(party: Party, follower: Int, followed: Int) -> Bool {
  any line in party.lines {
    any behind in 0..line.people.size {
      any ahead in 0..behind {
        line.people[behind] == follower and line.people[ahead] == followed
      }
    }
  }
}

// Together these rule out a circle of any length, since each person in it would follow themselves.
pub proof fn nobody_follows_their_own_follower(party: Party, a: Int, b: Int, c: Int) {
  claim not (follows(party, a, b) and follows(party, b, a))
  claim if follows(party, a, b) and follows(party, b, c) { follows(party, a, c) }

  prove every x in 0..party.lines.size {
    every y in 0..party.lines.size {
      every i, one in party.lines[x].people {
        every j, other in party.lines[y].people {
          if one == other { x == y and i == j }
        }
      }
    }
  } by {
    stands_in_one_place(party, x, i, y, j)
  }
}

pub proof fn stands_in_one_place(party: Party, x: Int, i: Int, y: Int, j: Int) {
  require 0 <= x < party.lines.size, 0 <= i < party.lines[x].people.size
  require 0 <= y < party.lines.size, 0 <= j < party.lines[y].people.size
  claim if party.lines[x].people[i] == party.lines[y].people[j] { x == y and i == j }

  person = party.lines[x].people[i]
  prove places_of(person, party.lines) <= 1
}
