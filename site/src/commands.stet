// The keys that do something once, as opposed to those that are held.
import widgets/shortcuts { Command }
import ./game

pub type Action = send_back

pub const commands: List<Command<Action>> = [
  Command { id: :send_back, label: "Send the first tourist to the back", keys: "space" },
]

var listener = shortcuts.Listener()

pub fn press(key: KeyEvent) {
  // Space belongs to whichever button has the focus.
  if key.repeat or (key.key == " " and not key.target_is_self) { return }
  if @listener.press(key, commands) is some(action) { run(action) }
}

// Each action hands the focus back to the game, so that Space won't press its button again.
pub fn run(action: Action) {
  Window.focus("game")
  match action {
    :send_back => game.send_to_back()
  }
}
