// The dialogs that hold the game still: the pause, and the rules.
import icons { Icon }
import widgets/dialog
import widgets/shortcuts
import ./button { Button }
import ./commands
import ./game

pub view Pause() {
  <dialog.Dialog
    class="card-dialog light"
    aria-label="Paused"
    on.close={game.close_dialog()}
    on.keydown={if event.key is "p" | "P" and not event.repeat { game.close_dialog() }}
  >
    <h2>"Paused"</h2>
    <p>"The driver has kindly stopped his watch."</p>
    <footer>
      <Button class="primary" autofocus on.press={game.close_dialog()}>"Carry on"</Button>
    </footer>
  </dialog.Dialog>
}

pub view Help() {
  <dialog.Dialog
    class="card-dialog wide-dialog light"
    aria-label="Rules"
    on.close={game.close_dialog()}
  >
    // The focus starts here, so that a small screen shows the top of the rules.
    <h2 tabindex="-1" autofocus>"How to play"</h2>
    <div class="rules">
      <Rule icon={icons.footprints} title="Walk and push">
        "Hold the arrow keys or W, A, S and D, or press on the map. A door that you're in only "
        "turns while you keep holding."
      </Rule>
      <Rule icon={icons.scissors} title="Doors cut the line">
        "A compartment holds the number on the door's sign, and you count as one. The first "
        "tourist left behind leads the rest to the nearest shop that they like and haven't tried."
      </Rule>
      <Rule icon={icons.umbrella} title="Show the umbrella">
        "Keep a leader in your pool of light for a moment, and their piece joins the end of your "
        "line. Walls and hedges block the view, and a leader who's dizzy from a door sees "
        "nothing."
      </Rule>
      <Rule icon={icons.shuffle} title="Choose who leads">
        "Near a door, scissors show who'll be cut off. Red means that they'll wander away, and "
        "green that they'll come through. Send tourists to the back to change who that is. "
        "You can undo that while they're in your line."
      </Rule>
    </div>
    <shortcuts.Sheet class="keys" commands={commands.commands}/>
    <footer>
      <Button class="primary" on.press={game.close_dialog()}>"Got it"</Button>
    </footer>
  </dialog.Dialog>
}

view Rule(icon: icons.Drawing, title: Str, children: view()) {
  <section>
    <h3><Icon name={icon}/>{title}</h3>
    <p>children()</p>
  </section>
}
