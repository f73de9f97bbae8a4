// The dialog that gives the result of the head count.
import icons { Icon }
import widgets/dialog
import ./button { Button }
import ./game
import ./head_count { Ending, counted }
import ./outing { Outing }
import ./records { format_time, second_par, stars_for, tenths_of }
import ./roster { Portrait }
import ./wording { whereabouts }

table headline(ending: Ending) -> Str {
  :all_aboard     => "All aboard!"
  :came_up_short  => "Somebody's missing"
  :missed_the_bus => "The bus left without you"
}

table way_on(won: Outing, next: Outing) -> Text {
  :sunday(_) | _          => "Next tour"
  :day(_)    | :sunday(_) => "On to Sunday"
  :day(_)    | :day(day)  => "On to {day.title}"
}

pub view Result(ending: Ending) {
  live heads = counted(game.tour.party, ending).size
  live next = game.best_times.next_after(game.outing)

  <dialog.AlertDialog
    class="card-dialog light"
    aria-label="Head count"
    on.close={game.begin(game.outing)}
  >
    if game.outing is :sunday(number) { <p class="tour-number">"Sunday, tour {number}"</p> }
    <h2>{headline(ending)}</h2>
    <p class="tally">"{@heads} of {game.tour.tourists.size} counted at the bus"</p>
    if ending == :missed_the_bus {
      <p class="reason">"The guide had to be at the stop for anyone to be counted."</p>
    }
    if ending == :all_aboard { <Score/> } else { <Missing/> }
    <footer>
      <Button
        autofocus={ending == :all_aboard and @next is none}
        on.press={game.open_dialog(:week)}
      >
        "All days"
      </Button>
      if ending != :all_aboard {
        <Button class="primary" autofocus raises_shield on.press={game.begin(game.outing)}>
          "Try again"
        </Button>
      } else {
        <Button raises_shield on.press={game.begin(game.outing)}>"Play again"</Button>
        if @next is some(next) {
          <Button class="primary" autofocus raises_shield on.press={game.begin(next)}>
            {way_on(game.outing, next)}
          </Button>
        }
      }
    </footer>
  </dialog.AlertDialog>
}

view Score() {
  live time = tenths_of(game.tour.seconds)
  live stars = stars_for(game.outing, @time)
  live best = game.best_times.best(game.outing) else @time

  <Stars count={@stars}/>
  <p class="time">{format_time(@time)}</p>
  <p class="verdict">
    if game.is_new_best { "That's your best time." } else { "Your best is {format_time(@best)}." }
    match @stars {
      1 => " Two stars take {second_par(game.outing)} s."
      2 => " Three stars take {game.outing.par()} s."
      else => {}
    }
  </p>
}

view Missing() {
  <ul class="missing">
    for line in game.tour.party.lines[1..] key line.leader() {
      tourists = line.people.map(person => game.tour.tourist(person))
      <li>
        <Portrait tourist={tourists[0]}/>
        <span>
          <strong>{tourists.map(tourist => tourist.title).join(", ")}</strong>
          <small>{whereabouts(game.tour, line)}</small>
        </span>
      </li>
    }
  </ul>
}

pub view Stars(count: Int) {
  <span class="stars" role="img" aria-label="{count} of 3 stars">
    for star in 0..3 {
      <Icon name={icons.star} class={if star < count { "earned" } else { "unearned" }}/>
    }
  </span>
}
