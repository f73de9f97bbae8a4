// The strip that lists every line, and shows where the door ahead will cut the guide's.
import icons { Icon }
import ./cast { Tourist }
import ./faces { Head }
import ./figures { Umbrella }
import ./forecast { Cut }
import ./goods { Goods }
import ./party { Line, guide }
import ./tour { Tour }
import ./wording { capitalized, whereabouts }

pub view Roster(tour: Tour, cuts: [Cut]) {
  // Tab stops here when the strip is too long to fit, and then these keys scroll it.
  <div
    class="roster"
    on.keydown.left={event.stop_propagation()}
    on.keydown.right={event.stop_propagation()}
  >
    for line in tour.party.lines key line.leader() {
      <section class="line" class.stranded={line.leader() != guide}>
        <h2>{capitalized(whereabouts(tour, line))}</h2>
        <ol>
          for person in line.people {
            if person == guide {
              <li class="person">
                <svg viewBox="-27 -27 62 62" aria-hidden="true">
                  <circle r="26.5" fill="#fffaf0"/><Umbrella pole={16}/>
                </svg>
                <span class="name">"You"</span>
              </li>
            } else {
              <Person
                tourist={tour.tourist(person)}
                is_cut={cuts.any(cut => cut.leader == person)}
                wanders={cuts.any(cut => cut.leader == person and not cut.goes_through)}
              />
            }
          }
        </ol>
      </section>
    }
  </div>
}

view Person(tourist: Tourist, is_cut: Bool, wanders: Bool) {
  <li class="person" class.cut={is_cut} class.wanders={wanders}>
    if is_cut {
      <Icon class="scissors" name={icons.scissors} aria-label="Cut here"/>
    }
    <Portrait tourist={tourist}/>
    <span class="name">{tourist.title}</span>
  </li>
}

pub view Portrait(tourist: Tourist) {
  <svg
    class="portrait"
    viewBox="-17 -17 37 37"
    role="img"
    aria-label="Likes {tourist.interest.name}"
  >
    <circle r="16" fill={tourist.interest.color}/>
    <g transform="translate(0 1) scale(1.1)"><Head tourist={tourist}/></g>
    <g transform="translate(12 12) scale(0.56)">
      <circle r="14" fill="#fffaf0"/>
      <Goods interest={tourist.interest}/>
    </g>
  </svg>
}
