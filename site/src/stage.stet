// The map, with everything on it.
import icons { Icon }
import ./cut_marks { CutMark }
import ./figures { translate }
import ./game
import ./goods { Goods }
import ./scene { Scene }
import ./scenery { Patterns, Scenery }
import ./steering
import ./vector { Vector }

pub view Stage() {
  live has_boarded = game.phase == :over and game.tour.ending == :all_aboard
  live hotel = game.outing.hotel()

  // A phone asks for a context menu in the middle of every long press, which has to go on steering.
  <svg
    class="map drawing"
    class.boarded={@has_boarded}
    class.departed={@has_boarded or game.tour.ending == :missed_the_bus}
    viewBox={game.camera.view_box()}
    role="img"
    aria-label="The hotel district"
    on.pointerdown={if event.button == 0 { game.press_map(event) }}
    on.pointermove={steering.move_pointer(event, game.tour, game.camera)}
    on.pointerup={steering.lift_pointer(event)}
    on.pointercancel={steering.lift_pointer(event)}
    on.contextmenu={event.prevent_default()}
  >
    <Patterns/>
    <Scenery district={game.tour.district} hotel={@hotel}/>
    <Scene tour={game.tour} chatter={game.chatter} heads_counted={game.heads_counted}/>
    for cut in game.cuts key cut.leader { <CutMark tour={game.tour} cut={cut}/> }
    <EdgeMarker target={game.tour.district.stop.center()}>
      <Icon name={icons.bus_front} x="-11" y="-11" width="22" height="22" color="#33264a"/>
    </EdgeMarker>
    for line in game.tour.party.lines[1..] key line.leader() {
      <EdgeMarker target={game.tour.walkers[line.leader()].position}>
        <Goods interest={game.tour.tourist(line.leader()).interest}/>
      </EdgeMarker>
    }
  </svg>
}

// A badge at the edge of a small screen, for something that's beyond it.
view EdgeMarker(target: Vector, children: view()) {
  if game.camera.marker_for(target) is some(marker) {
    <g class="edge-marker" transform={translate(marker)}>
      <circle r="19" fill="#fffaf0" stroke="#33264a" stroke-width="2.5"/>
      children()
    </g>
  }
}
