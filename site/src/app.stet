import icons { Icon }
import ./game
import ./roster { Roster }
import ./scene { Scene }
import ./scenery { Scenery }
import ./steering
import ./wording

view Page() {
  <main
    class="game dark"
    on.keydown={if steering.press(event) { game.set_off() }}
    on.keyup={steering.release(event)}
  >
    <TopBar/>
    <div class="stage">
      <svg class="map" viewBox="0 0 1200 640" role="img" aria-label="The hotel district">
        <Scenery district={game.tour.district} hotel={game.day.hotel}/>
        <Scene tour={game.tour}/>
      </svg>
    </div>
    <footer>
      <p class="advice" role="status">{wording.advice(game.tour, game.cuts)}</p>
      <Roster tour={game.tour} cuts={game.cuts}/>
    </footer>
  </main>
}

view TopBar() {
  live following = game.tour.party.lines[0].people.size - 1

  <header>
    <h1>"Keep the Group Together"</h1>
    <p class="gauge following">
      <Icon name={icons.users}/>
      <strong>"{@following} of {game.tour.tourists.size}"</strong>
      <span>"with you"</span>
    </p>
    <p class="gauge" class.urgent={game.tour.seconds_left() <= 10.0}>
      <Icon name={icons.bus_front}/>
      <span>"leaves in"</span>
      <strong role="timer">{wording.countdown(game.tour.seconds_left())}</strong>
    </p>
  </header>
}
