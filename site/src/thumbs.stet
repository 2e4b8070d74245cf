// A button for a trip or its pause, where the other thumb may be steering or rumbling.
import ./presses

// A tap brings no click while another finger is down, so this hears the finger itself.
pub view ThumbButton(on.press, children: view(), ...button) {
  // The screen on which each pointer that's on the button went down.
  var pressed_on = Map<Int, Int>()

  fn lift(event: PointerEvent) {
    is_tap = (event.touch or event.pen) and event.button == 0 and is_inside(event)
    if not is_tap or @pressed_on.get(event.id) != presses.screens_shown { return }
    presses.forgo_the_click()
    on.press()
  }

  <button
    ...
    style.touch-action="none"
    on.click={on.press()}
    on.pointerdown={@pressed_on[event.id] = presses.screens_shown}
    on.pointerup={lift(event)}
    on.pointerleave={_ = @pressed_on.swap_remove(event.id)}
  >
    children()
  </button>
}

fn is_inside(event: PointerEvent) -> Bool {
  0.0 <= event.x <= event.width and 0.0 <= event.y <= event.height
}
