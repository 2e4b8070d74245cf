// The keys that are pressed once. Those that are held down are in steering.stet.
import widgets/shortcuts { Command, Listener }
import ./game
import ./rules/controls { is_game_key }
import ./screens { Phase }
import ./sound
import ./steering

pub type Action = pause | start_again | toggle_sound | skip_to_the_map

pub const all: List<Command<Action>> = [
  Command { id: :pause, label: "Pause, or walk on", keys: "escape" },
  Command { id: :start_again, label: "Start again", keys: "r" },
  Command { id: :toggle_sound, label: "Sound on or off", keys: "m" },
  Command { id: :skip_to_the_map, label: "Skip to the map, from the river", keys: "k" },
]

// The browser acts on these itself, by closing the pause or pressing the button that has the focus.
const browser_keys: List<Text> = ["Escape", "Enter", " "]

var listener = Listener()

pub fn press_key(event: KeyEvent) {
  if screens.phase is not (:walking | :paused | :celebrating(_)) { return }

  if event.repeat and browser_keys.has(event.key) { event.prevent_default() }
  match action_for(event, screens.phase, edit @listener) {
    some(:pause) => if screens.phase == :paused { game.resume(:key) } else { game.pause(:key) }
    some(:start_again) => game.set_out(:key)
    some(:toggle_sound) => sound.toggle()
    some(:skip_to_the_map) => game.skip_to_the_map()
    none => steering.press_key(event)
  }
}

fn action_for(event: KeyEvent, phase: Phase, edit keys: Listener) -> Action? {
  // A key that's held down repeats, and each repeat would undo the press before it.
  if event.repeat { return none }

  // Steering goes by a key's place, and commands by its letter. In some layouts the two clash.
  if phase == :walking and is_game_key(event.code) { return none }
  pressed = try keys.press(event, all)

  // No other command may interrupt the celebration, and so lose the map.
  if phase is :celebrating(_) and pressed != :skip_to_the_map { none } else { pressed }
}
