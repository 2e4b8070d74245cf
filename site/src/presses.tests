// Going from one screen to the next, with presses that come twice, early or late.
import test_tabs { BrowserTab, becomes_true, css, wait }
import ./playing { hold, lead_zuri_in, open_game, set_out }
import ./reading { Tally, accounts, is_paused, shows_the_map, stars, tally }
import ./rules/vector { Vector, at }

with test_tabs

fn middle_of(tab: BrowserTab, target: Str) -> Vector {
  box = tab.bounding_box(target)
  at(box.x + box.width / 2.0, box.y + box.height / 2.0)
}

type Pointer = mouse | finger

// This goes by the place in the window, and presses whatever is there by now.
fn Pointer.press(self, tab: BrowserTab, place: Vector) {
  top = css(if is_paused(tab) { "dialog" } else { "main" })
  box = tab.bounding_box(top)
  if self == :finger {
    return tab.finger_down(top, place.x - box.x, place.y - box.y)
  }

  tab.point_at(top, place.x - box.x, place.y - box.y)
  tab.pointer_down()
}

fn Pointer.lift(self, tab: BrowserTab) {
  if self == :finger { tab.finger_up() } else { tab.pointer_up() }
}

fn Pointer.tap(self, tab: BrowserTab, place: Vector) {
  @press(tab, place)
  @lift(tab)
}

fn click_twice(tab: BrowserTab, button: Str) {
  place = middle_of(tab, button)
  Pointer.mouse.tap(tab, place)
  wait(125ms)
  Pointer.mouse.tap(tab, place)
}

fn expect_the_map_of_a_clean_trip(tab: BrowserTab) {
  expect shows_the_map(tab) and stars(tab) == 4
  expect accounts(tab)[2] == "Arrived at 0:32, with sunrise at 0:48"
}

test "a double tap on the button that skips keeps the map, and a later tap goes on" {
  set_time_limit(4m)
  tab = set_out(width: 390, height: each(800, 844))
  lead_zuri_in(tab)
  place = middle_of(tab, "Skip to the map")
  Pointer.finger.tap(tab, place)
  wait(250ms)
  Pointer.finger.tap(tab, place)
  wait(1s)
  expect_the_map_of_a_clean_trip(tab)

  // A picture takes real time to make, but a press on its button would take the focus at once.
  expect tab.downloads().is_empty() and tab.is_focused(css("h1"))
  tab.tap("Next: Melon Row")
  expect tab.texts(css(".family h1")) == ["Melon Row"]
}

test "a tap that's too late to skip doesn't lose the map" {
  set_time_limit(3m)
  tab = set_out(width: 390, height: 800)
  lead_zuri_in(tab)
  place = middle_of(tab, "Skip to the map")
  expect becomes_true(10s, () => shows_the_map(tab))
  Pointer.finger.tap(tab, place)
  wait(1s)
  expect_the_map_of_a_clean_trip(tab)
}

test "lifting a finger that was on Rumble presses nothing on the map" {
  set_time_limit(3m)
  tab = set_out(width: 640, height: 360)
  lead_zuri_in(tab)
  tab.finger_down("Rumble", 44.0, 44.0)
  tab.press("k")
  wait(each(250ms, 2s))
  tab.finger_up()
  wait(1s)
  expect_the_map_of_a_clean_trip(tab)
}

test "a double click on the button that walks on doesn't send Zuri anywhere" {
  set_time_limit(3m)
  tab = set_out()
  hold(tab, "right", 4s)
  tab.press("escape")
  click_twice(tab, "Walk on")
  wait(8s)
  expect tally(tab) == Tally { hives: "0", melons: "0", clock: "0:36" }
}

test "a double click that sets out, or tries again, doesn't start the clock" {
  set_time_limit(3m)
  tab = open_game()
  click_twice(tab, "Set out")
  wait(5s)
  expect tally(tab).clock == "0:48"
  lead_zuri_in(tab)
  tab.press("k")
  wait(1s)
  click_twice(tab, "Try again")
  wait(5s)
  expect tally(tab).clock == "0:48"
}

fn has_begun(tab: BrowserTab) -> Bool { not tab.has_text(css(".news"), "Press the ground") }

test "an arrow works straight after a button, and so does a click after a key" {
  set_time_limit(2m)
  tab = open_game()
  tab.click("Set out")
  hold(tab, "right", 250ms)
  expect has_begun(tab)
  wait(250ms)
  tab.press("escape")
  tab.click("Walk on")
  expect not tab.is_visible("Walk on")
}

test "Enter on a button begins the half second, and R doesn't" {
  set_time_limit(2m)
  tab = open_game(width: 640, height: 360)
  tab.press("enter")
  wait(250ms)
  tab.click("Pause")
  expect not tab.is_visible("Walk on")
  wait(500ms)
  tab.click("Pause")
  expect tab.is_visible("Walk on")
  wait(1s)
  tab.press("r")
  expect not tab.is_visible("Walk on")
  tab.click("Pause")
  expect tab.is_visible("Walk on")
}

test "a press on the ground or Rumble that's held works once the half second is up" {
  set_time_limit(2m)
  target = each(css("#stage"), "Rumble")
  tab = open_game(width: 640, height: 360)
  tab.set_frame_rate(20)
  wait(250ms)
  tab.click("Set out")
  wait(250ms)
  tab.finger_down(target, 44.0, 44.0)
  wait(240ms)
  expect not has_begun(tab)
  wait(70ms)
  expect has_begun(tab)
}

// The middle of each button that's in the window, and a spot that's ground, backdrop or map.
fn places_to_press(tab: BrowserTab) -> List<Vector> {
  boxes = tab.bounding_boxes(css(if is_paused(tab) { "dialog button" } else { "button" }))
  middles = boxes.map(box => at(box.x + box.width / 2.0, box.y + box.height / 2.0))
  middles.filter(middle => middle.y < 360.0) + [at(30.0, 150.0)]
}

// What the page shows, and where the next key would go.
fn state_of(tab: BrowserTab) -> (Text, List<Text>) { (tab.screen(), tab.texts(css(":focus"))) }

// Each way for the screen to change that begins the half second, and the screen that it's on.
table Change  | from: Str | button: Str {
  set_out     | "title"   | "Set out"
  pause       | "trip"    | "Pause"
  walk_on     | "pause"   | "Walk on"
  start_again | "pause"   | "Start again"
  choose      | "pause"   | "Choose a night"
  backdrop    | "pause"   | ""
  skip        | "river"   | "Skip to the map"
  splash      | "river"   | ""
  next        | "map"     | "Next: Melon Row"
  try_again   | "map"     | "Try again"
  all_nights  | "map"     | "All nights"
}

fn Change.make(self, pointer: Pointer) -> BrowserTab {
  tab = if @from == "title" {
    open_game(width: 640, height: 360)
  } else {
    set_out(width: 640, height: 360)
  }

  if @from is "river" | "map" { lead_zuri_in(tab) }
  if @from is "pause" | "map" {
    tab.press(if @from == "map" { "k" } else { "escape" })
    wait(1s)
  }

  before = tab.texts(css("button"))
  match self {
    :splash => expect becomes_true(10s, () => shows_the_map(tab))
    :backdrop => pointer.tap(tab, at(30.0, 150.0))
    else => pointer.tap(tab, middle_of(tab, @button))
  }

  expect tab.texts(css("button")) != before
  tab
}

test "for half a second after any change of screen, no click or tap does anything, anywhere" {
  set_time_limit(10m)
  (change, pointer) = (each(Change.all), each(Pointer.mouse, Pointer.finger))
  tab = change.make(pointer)
  (before, places) = (state_of(tab), places_to_press(tab))
  for delay in [0ms, 490ms] {
    wait(delay)
    for place in places { pointer.tap(tab, place) }
  }

  // A press on a button that began too soon does nothing, however late it's lifted.
  pointer.press(tab, places[0])
  wait(1s)
  pointer.lift(tab)
  if pointer == :mouse {
    tab.hover(css(if change == :pause { "dialog h2" } else { "main" }))
  }

  wait(1s)
  expect state_of(tab) == before and tab.downloads().is_empty()
}

test "a press that's held while a key pauses or walks on presses nothing when it's lifted" {
  set_time_limit(5m)
  (pointer, starts_paused) = (each(Pointer.mouse, Pointer.finger), each(false, true))
  tab = set_out(width: 640, height: 360)
  var places = places_to_press(tab)
  tab.press("escape")
  wait(1s)
  places += places_to_press(tab)
  if not starts_paused { tab.press("escape") }

  // Two presses of the key come back to a screen that looks the same, but isn't the one pressed.
  for keys in [1, 2] {
    for place in places {
      pointer.press(tab, place)
      for _ in 0..keys { tab.press("escape") }
      before = tab.screen()
      pointer.lift(tab)
      expect tab.screen() == before
      if keys == 1 { tab.press("escape") }
    }
  }
}
