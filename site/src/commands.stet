// The keys that are pressed once. Those that are held down are in rules/controls.stet.
import widgets/shortcuts { Command, Listener }
import ./game

pub type Action = pause | start_again

pub const while_walking: List<Command<Action>> = [
  Command { id: :pause, label: "Pause", keys: "escape" },
  Command { id: :start_again, label: "Start again", keys: "r" },
]

var listener = Listener()

pub fn press_key(event: KeyEvent) {
  if game.phase != :walking { return }
  match @listener.press(event, while_walking) {
    some(:pause) => game.pause()
    some(:start_again) => game.set_out()
    none => game.press_key(event)
  }
}
