// Whether a click or a tap counts. All the rules for that are here:
// - For half a second after the map appears or a button changes the screen, no press counts.
// - A press counts only on the screen where it began.
// - An element with `data-holdable` does hear a press that begins in that half second. It passes
//   that on as early, and it's heeded if it's still down at the end.
// - A `ThumbButton` acts once for a tap, whatever another finger is holding.
import browser
import ./screens { Screen }
import ./steering

const settling_time = 500ms

// What asked for a change of screen. A click outside the pause counts as a button.
pub type Cause = button | key | game

pub live is_too_soon = settle.running

// The pointers whose press counts: it began on this screen, and not too soon.
var counting = Set<Int>()

// A browser clicks only for a pointer that's alone, so a click is always the latest pointer's. A
// key or a screen reader clicks with none.
var latest_pointer: Int? = none
var was_click_stray = false

pub fn note_new_screen(screen: Screen, cause: Cause) {
  @counting.clear()
  if cause == :button or screen == :map { settle() }
}

action settle() {
  restart if running

  await sleep(settling_time)
  steering.heed_early_presses()
}

// This listens at the window, ahead of everything in the page, so it covers the dialog and the
// map's own controls too.
task stop_stray_presses {
  window.on_pointerdown(event => note_press(event), capture: true)

  // This would move the focus, or select a word.
  window.on_mousedown(event => if is_stray() { stop(event) }, capture: true)
  window.on_click(event => judge_click(event), capture: true)
  window.on_dblclick(event => if @was_click_stray { stop(event) }, capture: true)

  // A listener lasts only as long as the task that added it, so this one must never end.
  await until false
}

fn note_press(event: browser.PointerEvent) {
  @latest_pointer = event.pointer_id
  if not @is_too_soon {
    @counting.add(event.pointer_id)
  } else if event.target_element?.closest("[data-holdable]") is none {
    event.stop_propagation()
  }
}

fn is_stray() -> Bool {
  pointer = @latest_pointer else return @is_too_soon
  not @counting.has(pointer)
}

fn judge_click(event: browser.PointerEvent) {
  is_by_key = event.detail == 0
  @was_click_stray = not is_by_key and is_stray()
  if not is_by_key { @latest_pointer = none }
  if @was_click_stray { stop(event) }
}

fn stop(event: Event) {
  event.prevent_default()
  event.stop_propagation()
}

// A button for a trip or its pause, where the other thumb may be steering or rumbling. A tap brings
// no click while another finger is down, so this hears the finger itself.
pub view ThumbButton(on.press, children: view(), ...button) {
  // The pointers that went down on the button, and haven't left it.
  var pointers = Set<Int>()

  fn lift(event: PointerEvent) {
    if not is_a_tap(event) or not @pointers.has(event.id) { return }
    forgo_the_click(event.id)
    on.press()
  }

  <button
    ...
    style.touch-action="none"
    on.click={on.press()}
    on.pointerdown={@pointers.add(event.id)}
    on.pointerup={lift(event)}
    on.pointerleave={@pointers.swap_remove(event.id)}
  >
    children()
  </button>
}

fn is_a_tap(lift: PointerEvent) -> Bool {
  is_inside = 0.0 <= lift.x <= lift.width and 0.0 <= lift.y <= lift.height
  (lift.touch or lift.pen) and lift.button == 0 and is_inside and @counting.has(lift.id)
}

// A finger that's alone brings a click after it lifts, and the button mustn't act again for that.
fn forgo_the_click(pointer: Int) {
  @latest_pointer = pointer
  @counting.swap_remove(pointer)
}
