// Hands the keys and pointers that are held down to the controls, which lead Zuri.
import ./presses
import ./rules/camera { Camera }
import ./rules/controls { Controls, is_game_key }
import ./rules/trip { Order }
import ./rules/vector { Vector, at }
import ./screens

pub var controls = Controls()

pub fn next_order(leader: Vector, camera: Camera) -> Order { @controls.next_order(leader, camera) }

pub fn let_go() { @controls = Controls() }

pub fn press_key(event: KeyEvent) {
  if screens.phase != :walking or not is_game_key(event.code) { return }
  if event.ctrl or event.meta or event.alt { return }
  event.prevent_default()
  @controls.press_key(event.code)
}

pub fn release_key(event: KeyEvent) {
  // Some browsers press the focused button when Space comes up.
  if screens.phase == :walking and is_game_key(event.code) { event.prevent_default() }
  @controls.release_key(event.code)
}

pub fn press_rumble(event: PointerEvent) {
  @controls.press_rumble(event.id, is_early: presses.is_too_soon)
}

pub fn press_ground(event: PointerEvent, camera: Camera) {
  if screens.phase != :walking or event.button != 0 { return }
  @controls.press_pointer(event.id, at(event.x, event.y), camera, is_early: presses.is_too_soon)
}

pub fn move_pointer(event: PointerEvent, camera: Camera) {
  @controls.move_pointer(event.id, at(event.x, event.y), camera)
}

pub fn release_pointer(event: PointerEvent) { @controls.release_pointer(event.id) }

pub fn heed_early_presses() { @controls.heed_early_presses() }
