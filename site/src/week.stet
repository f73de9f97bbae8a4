// The dialog in which the player picks a day.
import widgets/dialog
import ./button { Button }
import ./days { Day }
import ./doors { RevolvingDoor }
import ./game
import ./records { format_time }
import ./result { Stars }
import ./scenery { Scenery }

pub view Week() {
  live stars = Day.all.sum(day => game.best_times.stars(:day(day)))

  <dialog.Dialog
    class="card-dialog wide-dialog light"
    aria-label="The week"
    on.close={game.close_dialog()}
  >
    <h2>"The week's tours"</h2>
    <p class="total">"{@stars} of {Day.all.size * 3} stars"</p>
    <div class="days">
      for day in Day.all { <DayCard day={day}/> }
    </div>
    <footer><Button on.press={game.close_dialog()}>"Close"</Button></footer>
  </dialog.Dialog>
}

view DayCard(day: Day) {
  live tour = day.tour()

  <Button
    class="plain day"
    aria-label="Play {day.title}"
    aria-current={game.outing == :day(day)}
    autofocus={game.outing == :day(day)}
    on.press={game.begin(:day(day))}
  >
    <svg class="drawing" viewBox="0 0 1200 640" aria-hidden="true">
      <Scenery district={@tour.district} hotel={day.hotel}/>
      for i, door in @tour.district.doors key i {
        <RevolvingDoor door={door} capacity={@tour.party.capacities[i]} rotor={@tour.rotors[i]}/>
      }
    </svg>
    <span class="heading">
      <strong>{day.title}</strong><Stars count={game.best_times.stars(:day(day))}/>
    </span>
    <span>{day.place}</span>
    <small>
      "{@tour.tourists.size} tourists"
      if game.best_times.best(:day(day)) is some(best) { ", best {format_time(best)}" }
    </small>
  </Button>
}
