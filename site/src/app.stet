import icons { Icon }
import widgets/tooltips
import ./briefing { Briefing }
import ./button { Button }
import ./commands { CommandButton }
import ./game
import ./held_keys
import ./help { Help, Pause }
import ./result { Result }
import ./roster { Roster }
import ./shield { Shield }
import ./sound
import ./stage { Stage }
import ./steering
import ./touch
import ./week { Week }
import ./wording

fn press(key: KeyEvent) {
  if held_keys.press(key) {
    Window.focus("game")
    game.set_off()
  } else {
    commands.press(key)
  }
}

// A dialog lies over the briefing, so its taps are its own.
fn lift_finger(handle: EventHandle) {
  if game.dialog is none { touch.stop_click_through(".briefing", handle) }
}

view Page() {
  <main
    id="game"
    class="game dark"
    tabindex="-1"
    autofocus
    on.keydown={press(event)}
    on.keyup={held_keys.release(event)}
    on.touchstart={touch.count_fingers(event.handle)}
    on.touchend={lift_finger(event.handle)}
  >
    <TopBar/>
    <div class="stage">
      <Stage/>
      if game.shows_briefing { <Briefing key={game.outing.title()}/> }
      if game.is_demonstration {
        <p class="banner">"This is a demonstration. Start walking to have your own go."</p>
      }
    </div>
    <footer>
      <Advice/>
      <Roster tour={game.tour} cuts={game.cuts}/>
      <div class="reorder"><SendBackButton/><UndoButton/></div>
    </footer>
    <Dialogs/>
    <Shield/>
    <tooltips.Tooltips/>
  </main>
}

view Dialogs() {
  match game.dialog {
    some(:week) => <Week/>
    some(:pause) => <Pause/>
    some(:help) => <Help/>
    none => {
      if game.phase == :over and game.tour.ending is some(ending) { <Result ending={ending}/> }
    }
  }
}

view TopBar() {
  live following = game.tour.party.lines[0].people.size - 1

  <header class.numbered={game.outing is :sunday(_)}>
    <h1>"Keep the Group Together"</h1>
    <Button
      class="ghost day-picker"
      aria-label="{game.outing.title()}: pick a day"
      on.press={game.open_dialog(:week)}
    >
      <strong>{game.outing.title()}</strong>
      <span>{game.outing.place()}</span>
      <Icon name={icons.chevron_down}/>
    </Button>
    <p class="gauge following">
      <Icon name={icons.users}/>
      <strong>"{@following} of {game.tour.tourists.size}"</strong>
      <span>"with you"</span>
    </p>
    <p class="gauge" class.urgent={game.tour.seconds_left() <= 10.0}>
      <Icon name={icons.bus_front}/>
      <span>"leaves in"</span>
      <strong role="timer">{wording.countdown(game.tour.seconds_left())}</strong>
    </p>
    <div class="tools">
      <CommandButton action={:start_over}><Icon name={icons.rotate_ccw}/></CommandButton>
      <CommandButton action={:pause} disabled={game.phase != :playing}>
        <Icon name={icons.pause}/>
      </CommandButton>
      <CommandButton action={:mute} aria-pressed={sound.is_muted}>
        <Icon name={if sound.is_muted { icons.volume_x } else { icons.volume_2 }}/>
      </CommandButton>
      <CommandButton action={:help}><Icon name={icons.circle_question_mark}/></CommandButton>
    </div>
  </header>
}

view Advice() {
  live advice = wording.advice(
    game.tour,
    game.cuts,
    is_demonstration: game.is_demonstration,
    is_press_refused: steering.is_refused(game.tour),
  )

  <p class="advice" role="status">{@advice}</p>
}

view SendBackButton() {
  live next = game.tour.party.next_to_send_back().map(person => game.tour.tourist(person).title)

  <Button
    class="send-back"
    disabled={@next is none or game.tour.ending is not none or game.is_demonstration}
    on.press={commands.run(:send_back)}
  >
    "Send {@next else "someone"} to the back"
    <kbd aria-hidden="true">"Space"</kbd>
  </Button>
}

view UndoButton() {
  <Button
    class="undo"
    data-tip="Undo the latest send"
    data-tip-keys="Backspace"
    disabled={not game.can_undo}
    on.press={commands.run(:undo)}
  >
    "Undo"
  </Button>
}
