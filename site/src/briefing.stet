// The card that introduces a day. It goes away at the player's first move.
import icons { Icon }
import ./button { Button }
import ./days { Day }
import ./game
import ./tour { Tour }
import ./wording { whereabouts }

fn story(day: Day) -> Text {
  match day {
    :monday => "Lead your tourists to the bus. The revolving door will cut your line, and "
      + "the first one left behind will take the rest shopping. Loop back and show "
      + "them your umbrella."
    :tuesday => "The quickest way is straight through the lobby. Stop short of a door and "
      + "watch the scissors: send people to the back until they turn green."
    :wednesday => "The small door is close, and the big one is a walk. An umbrella shows well "
      + "across water."
    :thursday => "Nobody can see an umbrella through a hedge. Fetch the stragglers before you "
      + "chase the ones ahead."
    :friday =>
      "The Amour's front doors take one couple at a time. Try to keep track of who " + "went where."
    :saturday => "It's the weekend, and everybody has come. The bus is just round the corner, "
      + "and three doors away."
  }
}

fn sunday_story(tour: Tour) -> Text {
  pieces = tour.party.lines[1..].map(line => {
    names = line.people.map(person => tour.tourist(person).title)
    "{names[0]} is {whereabouts(tour, line)} with {names[1]}"
  })

  "{pieces.join(", and ")}. They were up early, so fetch them before the head count."
}

pub view Briefing() {
  live start = game.tour.district.start

  <aside class="briefing light" class.above={@start.y > 320.0} class.west={@start.x > 600.0}>
    <Button
      class="ghost icon small dismiss"
      aria-label="Hide this and study the map"
      raises_shield
      on.press={game.hide_briefing()}
    >
      <Icon name={icons.x}/>
    </Button>
    // Tab stops here when the words are too long to fit, and then these keys scroll them.
    <div
      class="scroller"
      on.keydown.up={event.stop_propagation()}
      on.keydown.down={event.stop_propagation()}
    >
      <div class="words">
        <p class="day">"{game.outing.title()}: {game.tour.tourists.size} tourists"</p>
        match game.outing {
          :day(day) => {
            <h2>{day.place}</h2>
            <p class="story">{story(day)}</p>
          }
          :sunday(number) => {
            <h2>"Tour {number}: {game.outing.place()}"</h2>
            <p class="story">{sunday_story(game.tour)}</p>
          }
        }
        <p class="prompt keys">
          "Hold " <kbd>"←"</kbd><kbd>"↑"</kbd><kbd>"↓"</kbd><kbd>"→"</kbd> " to walk and push"
        </p>
        <p class="prompt touch">"Press and hold on the map to walk"</p>
      </div>
    </div>
    <footer>
      <small>"Three stars in {game.outing.par()} s"</small>
      <Button class="small" raises_shield on.press={game.demonstrate()}>"Show me how"</Button>
    </footer>
  </aside>
}
