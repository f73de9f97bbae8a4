fn ride(door: Int, number: Int) -> Ride {
  Ride { compartment: Compartment { door, number }, exit: :east }
}

fn people_of(party: Party) -> List<List<Int>> { party.lines.map(line => line.people) }

test "a door cuts the line at its marked number, and the guide counts toward it" {
  var party = Party(5, [3])
  expect party.board(0, ride(0, 0)) == 3
  expect people_of(party) == [[0, 1, 2], [3, 4, 5]]
  expect not party.is_free(ride(0, 0).compartment) and party.is_free(ride(0, 1).compartment)
}

test "a line that just fits isn't cut" {
  var party = Party(2, [3])
  expect party.board(0, ride(0, 0)) is none
  expect people_of(party) == [[0, 1, 2]]
}

test "pieces are spliced on in the order that they're found" {
  var party = Party(5, [2])
  _ = party.board(0, ride(0, 0))
  _ = party.board(1, ride(0, 1))
  party.alight(0)
  party.alight(1)
  party.splice(2)
  party.splice(1)
  expect people_of(party) == [[0, 1, 4, 5, 2, 3]]
}

test "the first tourist can be sent to the back, but not inside a door" {
  var party = Party(3, [4])
  expect party.send_to_back() == 1
  expect people_of(party) == [[0, 2, 3, 1]]
  _ = party.board(0, ride(0, 0))
  expect party.send_to_back() is none
}

test "a tourist is brought to the front from any place, and the others keep their order" {
  (tourist, line) = each((1, [0, 1, 2, 3]), (2, [0, 2, 1, 3]), (3, [0, 3, 1, 2]))
  var party = Party(3, [4])
  party.bring_to_front(tourist)
  expect party.lines[0].people == line
}
