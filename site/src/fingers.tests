// Playing with more than one finger on the screen.
import test_tabs { BrowserTab, css, wait }
import ./playing { hold, set_out }
import ./reading { family, is_paused, minimap_at, tally }
import ./rules/vector { at }

with test_tabs

const ground = css("#stage")

// The fingers come down a second after the trip appears.
fn set_out_on_a_phone() -> BrowserTab {
  tab = set_out(width: 390, height: 800)
  wait(500ms)
  tab
}

test "after a tap that just misses Rumble, Zuri follows the first finger, moving or still" {
  set_time_limit(3m)
  is_dragged = each(true, false)
  tab = set_out_on_a_phone()
  tab.finger_down(ground, 330.0, 555.0)
  wait(1s)
  tab.finger_down(ground, 285.0, 750.0, finger: 2)
  tab.finger_up(finger: 2)
  for second in 0..8 {
    if is_dragged {
      tab.finger_move(ground, if second % 2 == 0 { 330.0 } else { 324.0 }, 530.0)
    }

    wait(1s)
  }

  // She's a white dot on the small map, far down the lane.
  expect tally(tab).hives == "0"
  expect minimap_at(tab, 2300.0, at(1065.0, 885.0)).r > 240
}

test "an arrow lets go of the finger that was steering, wherever that's dragged next" {
  set_time_limit(3m)
  tab = set_out(width: 390, height: 800)
  tab.finger_down(ground, 330.0, 555.0)
  wait(1s)
  hold(tab, "right", 250ms)
  tab.finger_move(ground, 330.0, 200.0)
  for _ in 0..2 {
    wait(4s)
    expect minimap_at(tab, 2300.0, at(520.0, 900.0)).r > 240
    expect minimap_at(tab, 2300.0, at(590.0, 900.0)).r < 240 and tally(tab).hives == "0"
  }
}

fn is_rumbling(tab: BrowserTab) -> Bool { family(tab)[0] == "Zuri rumbling" }

test "a stray tap on Rumble doesn't end the rumble that another finger is holding" {
  set_time_limit(2m)
  tab = set_out_on_a_phone()
  tab.finger_down("Rumble", 30.0, 44.0)
  tab.finger_down("Rumble", 60.0, 44.0, finger: 2)
  tab.finger_up(finger: 2)
  wait(1s)
  expect is_rumbling(tab)
  tab.finger_up()
  wait(1s)
  expect not is_rumbling(tab)
}

fn tap_with_another_finger(tab: BrowserTab, button: Str) {
  tab.finger_down(button, 20.0, 20.0, finger: 2)
  tab.finger_up(finger: 2)
}

test "a tap pauses while the other thumb steers, and that thumb stays let go" {
  set_time_limit(3m)
  is_lifted = each(true, false)
  tab = set_out_on_a_phone()
  tab.finger_down(ground, 330.0, 555.0)
  wait(1s)
  tap_with_another_finger(tab, "Pause")
  if is_lifted { tab.finger_up() }
  wait(1s)
  expect is_paused(tab) and tally(tab).clock == "0:47"
  tap_with_another_finger(tab, "Walk on")
  wait(4s)
  expect not is_paused(tab) and tally(tab).clock == "0:43"
  expect minimap_at(tab, 2300.0, at(490.0, 900.0)).r > 240
  expect minimap_at(tab, 2300.0, at(700.0, 900.0)).r < 240
}

test "taps turn the sound off and on while the other thumb rumbles" {
  set_time_limit(2m)
  tab = set_out_on_a_phone()
  tab.finger_down("Rumble", 44.0, 44.0)
  wait(1s)
  for button in ["Turn the sound off", "Turn the sound on"] {
    tap_with_another_finger(tab, button)
    wait(1s)
    expect not tab.is_visible(button) and is_rumbling(tab)
  }
}

// Rumble is held and not tapped, and the button that skips is in skipping.tests.
table Button  | label: Str           | is_in_pause: Bool | leads_to: Str {
  sound       | "Turn the sound off" | false             | "Turn the sound on"
  pause       | "Pause"              | false             | "Walk on"
  walk_on     | "Walk on"            | true              | "0:47"
  start_again | "Start again"        | true              | "0:48"
  choose      | "Choose a night"     | true              | "Set out"
}

type Other = nothing | ground | rumble | elsewhere | the_same_button

test "each button of a trip or its pause acts once for a tap, whatever another finger is holding" {
  set_time_limit(10m)
  (button, other) = (each(Button.all), each(Other.all))
  tab = set_out(width: 640, height: 360)
  hold(tab, "right", 1s)
  if other == :ground { tab.finger_down(ground, 400.0, 180.0) }
  if other == :rumble { tab.finger_down("Rumble", 44.0, 44.0) }
  if button.is_in_pause { tab.press("escape") }

  // A button that's added later has to join the table.
  expect tab.count(
    css(if button.is_in_pause { "dialog button" } else { ".hud button:not(.rumble)" })
  ) == Button.all.count(listed => listed.is_in_pause == button.is_in_pause)
  if other == :elsewhere {
    tab.finger_down(if button.is_in_pause { css("dialog") } else { ground }, 10.0, 150.0)
  }

  if other == :the_same_button { tab.finger_down(button.label, 10.0, 10.0) }
  tap_with_another_finger(tab, button.label)
  wait(250ms)
  expect tab.is_visible(button.leads_to) and is_paused(tab) == (button == :pause)
}

test "a finger that slides off a button, or is interrupted, presses nothing" {
  set_time_limit(5m)
  button = each(Button.all)
  tab = set_out(width: 640, height: 360)
  if button.is_in_pause { tab.press("escape") }
  before = tab.screen()
  tab.finger_down(button.label, 20.0, 20.0)
  tab.finger_move(button.label, -60.0, 20.0)
  tab.finger_up()
  tab.finger_down(button.label, 20.0, 20.0)
  tab.cancel_touch()
  expect tab.screen() == before
}
