import test_tabs { BrowserTab, becomes_true, css, wait }
import ./commands
import ./playing {
  choose_a_night, click_and_settle, hold, lead_zuri_in, open_game, set_out, wide_turn,
}
import ./reading { is_paused, shows_an_elephant_at, shows_the_map, tally }
import ./rehearsal { frame }

with test_tabs

test "the leader walks while an arrow is held" {
  set_time_limit(2m)
  tab = set_out()
  expect shows_an_elephant_at(tab, 430.0, 360.0) and not shows_an_elephant_at(tab, 540.0, 360.0)
  hold(tab, "right", 1500ms)
  wait(2s)
  expect shows_an_elephant_at(tab, 540.0, 360.0) and not shows_an_elephant_at(tab, 620.0, 360.0)
}

test "the leader walks to where the ground was pressed, and stops" {
  set_time_limit(2m)
  tab = set_out()
  tab.point_at(css("#stage"), 620.0, 360.0)
  tab.pointer_down()
  tab.pointer_up()
  tab.point_at(css("#stage"), 620.0, 100.0)
  wait(8s)
  expect shows_an_elephant_at(tab, 600.0, 360.0)
}

test "a pause stops the family, and forgets a key that was let go meanwhile" {
  set_time_limit(2m)
  tab = set_out()
  tab.key_down("right")
  wait(frame * 2)
  tab.press("escape")
  expect is_paused(tab)
  tab.key_up("right")
  wait(3s)
  tab.click("Walk on")
  wait(3s)
  expect not is_paused(tab) and shows_an_elephant_at(tab, 440.0, 360.0)

  // The keys still work once the dialog has gone.
  hold(tab, "d", 1500ms)
  wait(2s)
  expect shows_an_elephant_at(tab, 555.0, 360.0)
}

test "R puts the family back at the start" {
  set_time_limit(2m)
  tab = set_out()
  hold(tab, "right", 3s)
  tab.press("r")
  wait(1s)
  expect shows_an_elephant_at(tab, 430.0, 360.0) and not shows_an_elephant_at(tab, 600.0, 360.0)
}

test "leaving the tab pauses the trip, from where another night can be chosen" {
  set_time_limit(2m)
  tab = set_out()
  tab.hide()
  tab.show()
  click_and_settle(tab, "Choose a night")
  choose_a_night(tab, "The Hairpins")
  expect tab.texts(css("[aria-pressed=true] .night-title")) == ["The Hairpins"]
}

test "the game's keys do nothing on the title" {
  set_time_limit(2m)
  tab = open_game()
  for key in ["r", "escape", "right"] { tab.press(key) }
  expect tab.is_visible("Set out") and tab.is_focused("Set out")
}

test "the keys that the pause lists work in it" {
  set_time_limit(2m)
  key = each("escape", "r")
  tab = set_out()
  tab.press("escape")
  expect is_paused(tab)
  tab.press(key)
  expect not is_paused(tab)
}

test "a pause lasts, although Space was down for a rumble when it began" {
  set_time_limit(2m)
  tab = set_out()
  tab.key_down("space")
  wait(frame * 2)
  tab.click("Pause")
  tab.key_repeat("space")
  tab.key_up("space")
  expect is_paused(tab)
}

test "holding a key does no more than pressing it, on the way or in a pause" {
  set_time_limit(4m)
  keys: List<Text> = commands.all.map(command => "{command.keys}") + ["enter"]
  (key, starts_paused) = (keys[each(0..keys.size)], each(false, true))
  tab = set_out(width: 640, height: 360)
  tab.focus("Pause")
  if starts_paused { tab.press("enter") }
  before = tab.screen()
  tab.key_down(key)
  pressed = tab.screen()
  expect pressed != before or key is "r" | "k"
  for _ in 0..2 {
    tab.key_repeat(key)
    expect tab.screen() == pressed
  }
}

test "the map waits for the last calf" {
  set_time_limit(3m)
  tab = set_out(width: 640, height: 360)
  hold(tab, "right", wide_turn)
  hold(tab, "up", 6s)
  tab.key_down("right")
  expect becomes_true(20s, () => tab.is_visible("Zuri is in the river, with 3 still to come."))
  expect becomes_true(10s, () => tab.is_visible("Zuri is in the river, with 1 still to come."))
  expect tab.count(css(".is-drinking")) == 3 and not tab.is_visible("Try again")
  expect becomes_true(10s, () => tab.is_visible("Everyone is at the water."))
  expect tab.count(css(".is-drinking")) == 4

  // Nothing can interrupt the celebration, and so lose the map.
  for key in ["r", "escape"] { tab.press(key) }
  expect becomes_true(3s, () => tab.is_visible("Try again"))
}

test "pressing things at random breaks nothing" {
  set_time_limit(4m)
  tab = set_out(width: 640, height: 360)
  tab.run_random_steps(30)
  expect tab.is_visible(css("#stage"))
}

fn hold_with(tab: BrowserTab, modifier: Str, key: Str) {
  tab.key_down(modifier)
  hold(tab, key, 2s)
  tab.key_up(modifier)
}

test "a key doesn't steer with Ctrl or Alt, nor does a right click, but a key does with Shift" {
  set_time_limit(2m)
  tab = set_out(width: 640, height: 360)
  hold_with(tab, "ctrl", "right")
  hold_with(tab, "alt", "d")
  tab.right_click(css("#stage"))
  wait(2s)
  expect tally(tab).clock == "0:48"
  hold_with(tab, "shift", "right")
  expect tally(tab).clock == "0:46"
}

test "while the family splashes, M and Pause do nothing, but the sound's button works" {
  set_time_limit(3m)
  tab = set_out(width: 640, height: 360)
  lead_zuri_in(tab)
  expect becomes_true(10s, () => tab.is_visible("Everyone is at the water."))
  tab.press("m")
  expect tab.is_visible("Turn the sound off")
  tab.click("Turn the sound off")
  expect tab.is_visible("Turn the sound on")
  tab.click("Pause")
  expect not is_paused(tab)
  wait(3s)
  expect shows_the_map(tab)
}

test "M turns the sound off in a pause, and leaves the pause open" {
  set_time_limit(2m)
  tab = set_out(width: 640, height: 360)
  hold(tab, "right", 2s)
  for key in ["escape", "m"] { tab.press(key) }
  expect is_paused(tab)
  tab.press("escape")
  expect not is_paused(tab)
  expect tab.is_visible("Turn the sound on") and tally(tab).clock == "0:46"
}
