// The keys that do something once, as opposed to those that are held.
import widgets/shortcuts { Command }
import ./button { Button }
import ./game
import ./sound

pub type Action = send_back | undo | start_over | pause | mute | help

pub const commands: List<Command<Action>> = [
  Command { id: :send_back, label: "Send the first tourist to the back", keys: "space" },
  Command { id: :undo, label: "Undo the latest send", keys: "backspace" },
  Command { id: :start_over, label: "Start the day over", keys: "r" },
  Command { id: :pause, label: "Pause", keys: "p" },
  Command { id: :mute, label: "Mute", keys: "m" },
  Command { id: :help, label: "How to play", keys: "?" },
]

var listener = shortcuts.Listener()

pub fn press(key: KeyEvent) {
  // Space belongs to whichever button has the focus.
  if key.repeat or (key.key == " " and not key.target_is_self) { return }
  if @listener.press(key, commands) is some(action) { run(action) }
}

// Each action hands the focus back to the game, so that Space won't press its button again.
pub fn run(action: Action) {
  Window.focus("game")
  match action {
    :send_back => game.send_to_back()
    :undo => game.undo_send()
    :start_over => game.begin(game.outing)
    :pause => game.pause()
    :mute => sound.toggle()
    :help => game.open_dialog(:help)
  }
}

pub view CommandButton(action: Action, disabled: Bool = false, children: view(), ...button) {
  command = commands.first_where(command => command.id == action) else return
  <Button
    class="ghost icon"
    aria-label={command.label}
    data-tip={command.label}
    data-tip-keys={command.keys.upper_ascii()}
    disabled={disabled}
    on.press={run(action)}
    ...
  >
    children()
  </Button>
}
