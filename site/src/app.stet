import ./game
import ./scene { Scene }
import ./scenery { Scenery }
import ./steering

view Page() {
  <main on.keydown={if steering.press(event) { game.set_off() }} on.keyup={steering.release(event)}>
    <svg class="map" viewBox="0 0 1200 640" role="img" aria-label="The hotel district">
      <Scenery district={game.tour.district} hotel={game.day.hotel}/>
      <Scene tour={game.tour}/>
    </svg>
  </main>
}
