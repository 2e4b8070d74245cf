// The state of the game, and everything that changes it.
import ./rules/camera { framing }
import ./rules/controls { Controls, is_game_key }
import ./rules/farms
import ./rules/trip { longest_step }
import ./rules/vector { Vector, at }

pub var night = farms.wide_lane()
pub var trip = @night.begin()
pub var controls = Controls()
pub var camera = framing(@trip, at(1280.0, 800.0))

// Moves the game on by one frame, on a canvas of this size.
pub fn advance(seconds: F64, screen: Vector) {
  steps = (seconds / longest_step).ceil().to_int_clamped(0, 100)
  for _ in 0..steps { step(seconds / F64(steps)) }
  @camera.drift_to(framing(@trip, screen), seconds)
}

fn step(seconds: F64) {
  order = @controls.next_order(@trip.leader().position, @camera)

  // The night's clock waits for the first step.
  if @trip.seconds > 0.0 or order.aim is not none { @trip.advance(order, seconds) }
}

pub fn press_key(event: KeyEvent) {
  if not is_game_key(event.code) or event.ctrl or event.meta or event.alt { return }
  event.prevent_default()
  @controls.press_key(event.code)
}

pub fn release_key(event: KeyEvent) { @controls.release_key(event.code) }

pub fn press_pointer(event: PointerEvent) {
  if event.button == 0 {
    @controls.press_pointer(event.id, at(event.x, event.y), @camera)
  }
}

pub fn move_pointer(event: PointerEvent) {
  @controls.move_pointer(event.id, at(event.x, event.y), @camera)
}

pub fn release_pointer(event: PointerEvent) { @controls.release_pointer(event.id) }
