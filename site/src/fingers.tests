// Playing with more than one finger on the screen.
import test_tabs { BrowserTab, css, wait }
import ./playing { clock, minimap_at, set_out }
import ./rules/vector { at }

with test_tabs

const ground = css("#stage")

fn hives(tab: BrowserTab) -> Text { tab.texts(css(".tally dd"))[0] }

fn set_out_on_a_phone() -> BrowserTab {
  tab = set_out(width: 390, height: 800)
  wait(500ms)
  tab
}

test "after a tap that just misses Rumble, Zuri follows the first finger, moving or still" {
  set_time_limit(3m)
  is_dragged = each(true, false)
  tab = set_out_on_a_phone()
  tab.finger_down(ground, 330.0, 555.0)
  wait(1s)
  tab.finger_down(ground, 285.0, 750.0, finger: 2)
  tab.finger_up(finger: 2)
  for second in 0..8 {
    if is_dragged {
      tab.finger_move(ground, if second % 2 == 0 { 330.0 } else { 324.0 }, 530.0)
    }

    wait(1s)
  }

  // She's a white dot on the small map, far down the lane.
  expect hives(tab) == "0"
  expect minimap_at(tab, 2300.0, at(1065.0, 885.0)).r > 240
}

fn is_rumbling(tab: BrowserTab) -> Bool { tab.texts(css(".family li"))[0] == "Zuri rumbling" }

test "a stray tap on Rumble doesn't end the rumble that another finger is holding" {
  set_time_limit(2m)
  tab = set_out_on_a_phone()
  tab.finger_down("Rumble", 30.0, 44.0)
  tab.finger_down("Rumble", 60.0, 44.0, finger: 2)
  tab.finger_up(finger: 2)
  wait(1s)
  expect is_rumbling(tab)
  tab.finger_up()
  wait(1s)
  expect not is_rumbling(tab)
}

fn is_paused(tab: BrowserTab) -> Bool { tab.is_visible(css("dialog")) }

fn tap_with_another_finger(tab: BrowserTab, button: Str) {
  tab.finger_down(button, 20.0, 20.0, finger: 2)
  tab.finger_up(finger: 2)
}

test "a tap pauses while the other thumb steers, and that thumb stays let go" {
  set_time_limit(3m)
  is_lifted = each(true, false)
  tab = set_out_on_a_phone()
  tab.finger_down(ground, 330.0, 555.0)
  wait(1s)
  tap_with_another_finger(tab, "Pause")
  if is_lifted { tab.finger_up() }
  wait(1s)
  expect is_paused(tab) and clock(tab) == "0:47"
  tap_with_another_finger(tab, "Walk on")
  wait(4s)
  expect not is_paused(tab) and clock(tab) == "0:43"
  expect minimap_at(tab, 2300.0, at(490.0, 900.0)).r > 240
  expect minimap_at(tab, 2300.0, at(700.0, 900.0)).r < 240
}

test "taps turn the sound off and on while the other thumb rumbles" {
  set_time_limit(2m)
  tab = set_out_on_a_phone()
  tab.finger_down("Rumble", 44.0, 44.0)
  wait(1s)
  for button in ["Turn the sound off", "Turn the sound on"] {
    tap_with_another_finger(tab, button)
    wait(1s)
    expect not tab.is_visible(button) and is_rumbling(tab)
  }
}
