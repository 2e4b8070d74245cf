// Keeps a press that was meant for one screen from landing on the next. This listens at the window,
// ahead of everything in the page, so it covers the dialog and the map's own controls too.
import browser
import ./screens { Screen }
import ./steering

// After the map appears or a button changes the screen, a click or tap does nothing for this long.
const settling_time = 500ms

// What asked for a change of screen. A click outside the pause counts as a button.
pub type Cause = button | key | game

// This goes up with each change of screen, which tells a press on this one from an earlier press.
pub var screens_shown = 0
pub live is_screen_new = settle.running

type Press = too_soon | acted_on | on_screen(Int)

// A browser clicks only for a pointer that's alone, so a click is always the latest press's. A key
// or a screen reader clicks with no press.
var latest: Press? = none
var was_click_stray = false

pub fn note_new_screen(screen: Screen, cause: Cause) {
  @screens_shown += 1
  if cause == :button or screen == :map { settle() }
}

action settle() {
  restart if running

  await sleep(settling_time)
  steering.heed_early_presses()
}

task stop_stray_presses {
  window.on_pointerdown(event => note_press(event), capture: true)

  // This would move the focus, or select a word.
  window.on_mousedown(event => if is_stray() { stop(event) }, capture: true)
  window.on_click(event => judge_click(event), capture: true)
  window.on_dblclick(event => if @was_click_stray { stop(event) }, capture: true)
  await until false
}

fn note_press(event: browser.PointerEvent) {
  @latest = if @is_screen_new { :too_soon } else { :on_screen(@screens_shown) }

  // What's held down has to hear of the press, since that may outlast the half second.
  is_for_holding = event.target_element?.closest("#stage, .rumble") is not none
  if @is_screen_new and not is_for_holding { event.stop_propagation() }
}

// For a button that has acted as the finger lifted, and mustn't act again.
pub fn forgo_the_click() { @latest = :acted_on }

fn is_stray() -> Bool {
  press = @latest else return @is_screen_new
  press != :on_screen(@screens_shown)
}

fn judge_click(event: browser.PointerEvent) {
  is_by_key = event.detail == 0
  @was_click_stray = not is_by_key and is_stray()
  if not is_by_key { @latest = none }
  if @was_click_stray { stop(event) }
}

fn stop(event: Event) {
  event.prevent_default()
  event.stop_propagation()
}
