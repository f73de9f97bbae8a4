// Everything on the map that moves.
import ./doors { RevolvingDoor }
import ./figures { Figure, guide_color, translate }
import ./party { Line, guide }
import ./remarks { Remark, Speech }
import ./sight_outline { sight_outline }
import ./thoughts { Thought }
import ./tour { Tour }
import ./vector { Vector }

pub view Scene(tour: Tour, chatter: [Remark], heads_counted: [Int]) {
  // Whoever is lower down the map is nearer, and so is drawn later.
  live back_to_front = List
    .filled_by(tour.walkers.size, person => person)
    .sorted_by(person => tour.walkers[person].position.y.to_int_clamped())

  if not tour.party.is_guide_in_door() and tour.ending is none {
    <polygon class="sight" points={points(sight_outline(tour.district, tour.umbrella()))}/>
  }
  for i, door in tour.district.doors key i {
    <RevolvingDoor door={door} rotor={tour.rotors[i]}/>
  }
  if tour.ending is none {
    for line in tour.party.lines key line.leader() { <Ribbon tour={tour} line={line}/> }
  }
  for person in @back_to_front {
    <Figure
      walker={tour.walkers[person]}
      tourist={if person == guide { none } else { tour.tourist(person) }}
    />
  }
  for line in tour.party.lines[1..] key line.leader() {
    if chatter.any(remark => remark.person == line.leader()) { continue }
    <Thought walker={tour.walkers[line.leader()]} interest={tour.tourist(line.leader()).interest}/>
  }
  for remark in chatter {
    <Speech
      text={remark.text}
      speaker={tour.walkers[remark.person].position}
      guide={tour.umbrella()}
    />
  }
  for i, person in heads_counted key person {
    <g class="head-number" transform={translate(tour.walkers[person].position)}>
      <circle cy="20" r="10"/>
      <text y="24.5">{i + 1}</text>
    </g>
  }
}

pub fn points(corners: [Vector]) -> Text {
  corners.map(corner => "{corner.x.to_fixed(1)},{corner.y.to_fixed(1)}").join(" ")
}

// A band on the ground that ties a line together, in its leader's color.
view Ribbon(tour: Tour, line: Line) {
  live color = if line.leader() == guide {
    guide_color
  } else {
    tour.tourist(line.leader()).interest.color
  }

  <polyline
    class="ribbon"
    stroke={@color}
    points={points(line.people.map(person => tour.walkers[person].position))}
  />
}
