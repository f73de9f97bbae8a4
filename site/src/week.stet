// The dialog in which the player picks a day.
import widgets/dialog
import ./button { Button }
import ./days { Day }
import ./doors { RevolvingDoor }
import ./game
import ./outing { Outing }
import ./records { format_time }
import ./result { Stars }
import ./scenery { Scenery }
import ./sundays { last_tour, read_number }
import ./tour { Tour }

pub view Week() {
  live stars = Day.all.sum(day => game.best_times.stars(:day(day)))

  <dialog.Dialog
    class="card-dialog wide-dialog light"
    aria-label="The week"
    on.close={game.close_dialog()}
  >
    <h2>"The week's tours"</h2>
    <p class="total">"{@stars} of {Day.all.size * 3} stars"</p>
    <div class="days">
      for day in Day.all { <DayCard day={day}/> }
      <div class="sunday"><SundayCard/><TourField/></div>
    </div>
    <footer><Button on.press={game.close_dialog()}>"Close"</Button></footer>
  </dialog.Dialog>
}

view DayCard(day: Day) {
  live tour = day.tour()

  <Button
    class="plain day"
    aria-label="Play {day.title}"
    aria-current={game.outing == :day(day)}
    autofocus={game.outing == :day(day)}
    raises_shield
    on.press={game.begin(:day(day))}
  >
    <Thumbnail tour={@tour} hotel={day.hotel}/>
    <span class="heading">
      <strong>{day.title}</strong><Stars count={game.best_times.stars(:day(day))}/>
    </span>
    <span>{day.place}</span>
    <small>
      "{@tour.tourists.size} tourists"
      if game.best_times.best(:day(day)) is some(best) { ", best {format_time(best)}" }
    </small>
  </Button>
}

view SundayCard() {
  live number = game.best_times.first_sunday_to_win()
  live outing = Outing.sunday(@number)
  live stars = game.best_times.sunday_stars()

  <Button
    class="plain day"
    aria-label="Play Sunday"
    aria-current={game.outing is :sunday(_)}
    autofocus={game.outing is :sunday(_)}
    raises_shield
    on.press={game.begin(@outing)}
  >
    <Thumbnail tour={@outing.tour()} hotel={@outing.hotel()}/>
    <span class="heading"><strong>"Sunday"</strong></span>
    <span>"Tour {@number}: {@outing.place()}"</span>
    <small>
      "{@stars.size.with_noun("tour", "tours")} won, {@stars.sum().with_noun("star", "stars")}"
    </small>
  </Button>
}

view Thumbnail(tour: Tour, hotel: Str) {
  <svg class="drawing" viewBox="0 0 1200 640" aria-hidden="true">
    <Scenery district={tour.district} hotel={hotel}/>
    for i, door in tour.district.doors key i {
      <RevolvingDoor door={door} rotor={tour.rotors[i]}/>
    }
  </svg>
}

// A key that goes down in a dialog never reaches the game, so typing here can't steer.
view TourField() {
  var typed = ""
  var is_refused = false

  fn open_tour() {
    if read_number(@typed) is some(number) {
      game.begin(:sunday(number))
    } else {
      @is_refused = true
    }
  }

  <form class="tour-field" on.submit={open_tour()}>
    // This is above the field, where a phone's keyboard can't cover it.
    <p role="alert">
      if @is_refused { "Pick a tour from 1 to {last_tour}." }
    </p>
    <label>
      "Tour number"
      <input
        inputmode="numeric"
        enterkeyhint="go"
        autocomplete="off"
        placeholder="1 to {last_tour}"
        aria-invalid={@is_refused}
        value={edit @typed}
        on.input={@is_refused = false}
      />
    </label>
    <Button type="button" raises_shield on.press={open_tour()}>"Open tour"</Button>
  </form>
}
