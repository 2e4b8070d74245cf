// Helpers for tests that play the game.
import math { tau }
import test_tabs { BrowserTab, TestColor, becomes_true, css, open_blank_tab, role, wait }
import ./rules/night { Guide, Night }
import ./rules/trip { Order, Trip }
import ./rules/vector { Vector, at, toward }

// At this size a pixel is one unit of ground. A low frame rate makes a long walk quick to test.
pub fn open_game(width: Int = 1280, height: Int = 720) -> BrowserTab {
  tab = open_blank_tab()
  tab.resize(width, height)
  tab.visit("/")
  tab.set_frame_rate(4)
  wait(500ms)
  tab
}

pub fn set_out(width: Int = 1280, height: Int = 720) -> BrowserTab {
  tab = open_game(width: width, height: height)
  tab.click("Set out")
  wait(500ms)
  tab
}

pub fn hold(tab: BrowserTab, key: Str, time: Duration) {
  tab.key_down(key)
  wait(time)
  tab.key_up(key)
}

// An elephant's back is the only pale gray in the lane.
pub fn shows_an_elephant_at(tab: BrowserTab, x: F64, y: F64) -> Bool {
  color = tab.color_at(css("#stage"), x, y)
  color.r > 150 and color.g > 160 and color.b > 190
}

// Walks the first night by the keys, turning north after `first_leg`, until the map is shown.
pub fn walk_the_wide_lane(tab: BrowserTab, first_leg: Duration) {
  hold(tab, "right", first_leg)
  hold(tab, "up", 6s)
  tab.key_down("right")
  expect becomes_true(30s, () => tab.is_visible("Try again"))
  tab.key_up("right")
}

// Zuri ends in the river of The Wide Lane, and the others are still on their way.
pub fn lead_zuri_in(tab: BrowserTab, is_clean: Bool = true) {
  hold(tab, "right", if is_clean { wide_turn } else { tight_turn })
  hold(tab, "up", 6s)
  hold(tab, "right", if is_clean { 13s } else { 14s })
  expect tab.has_text(role(:status), "Zuri is in the river") and tab.is_visible("Skip to the map")
}

pub fn clock(tab: BrowserTab) -> Text { tab.texts(css(".tally dd"))[2] }
pub fn shows_the_map(tab: BrowserTab) -> Bool { tab.is_visible(css("#chart")) }

// Chromium makes the picture in real time, and a `wait` only moves the page's clock. So this looks
// for it many times, where `becomes_true` would look just twice at a page that has no timers.
pub fn save_the_map(tab: BrowserTab) {
  before = tab.downloads().size
  tab.click("Save map")
  wait(1s)
  for _ in 0..300 {
    if tab.downloads().size > before { break }
    wait(100ms)
  }
}

// Turning this late keeps the calves off the corner, and turning this early doesn't.
pub const wide_turn = 9750ms
pub const tight_turn = 8s

// The arrows are held for a frame at a time, and the page takes eight steps in each.
const frame = 250ms
const steps_in_a_frame = 8

fn arrows_toward(way: Vector) -> Vector {
  eighth = toward((way.angle() / (tau / 8.0)).round() * (tau / 8.0))
  at(eighth.x.round(), eighth.y.round())
}

fn keys_for(arrows: Vector) -> List<Text> {
  var keys = List<Text>()
  if arrows.x != 0.0 {
    keys.push(if arrows.x < 0.0 { "left" } else { "right" })
  }

  if arrows.y != 0.0 {
    keys.push(if arrows.y < 0.0 { "up" } else { "down" })
  }

  keys
}

// Follows the old path without a rumble. Returns the trip, and the arrows held in each frame.
pub fn rehearse(night: Night, is_done: fn(Trip) -> Bool) -> (Trip, List<Vector>) {
  var trip = night.begin(), guide = Guide { path: night.old_path }, frames = List<Vector>()
  while not is_done(trip) {
    aim = guide.next_order(trip).aim else panic("the guide always has an aim")
    arrows = arrows_toward(aim - trip.leader().position)
    frames.push(arrows)
    for _ in 0..steps_in_a_frame {
      trip.advance(
        Order { aim: trip.leader().position + arrows * 200.0 },
        0.25 / F64(steps_in_a_frame),
      )
    }
  }

  (trip, frames)
}

pub fn perform(tab: BrowserTab, frames: [Vector]) {
  var held = List<Text>(), waited = 0
  for index, arrows in frames {
    if frames.get(index + 1) == arrows { continue }
    keys = keys_for(arrows)
    for key in held.filter(key => not keys.has(key)) { tab.key_up(key) }
    for key in keys.filter(key => not held.has(key)) { tab.key_down(key) }
    held = keys
    wait(frame * (index + 1 - waited))
    waited = index + 1
  }

  for key in held { tab.key_up(key) }
}

// The minimap shows the whole width of the land, inside a border of 3 pixels.
pub fn minimap_at(tab: BrowserTab, land_width: F64, place: Vector) -> TestColor {
  pixel = place * ((tab.bounding_box(css(".minimap")).width - 6.0) / land_width) + 3.0
  tab.color_at(css(".minimap"), pixel.x, pixel.y)
}

// A test's random numbers are the same on every run, and this is the first that the page draws.
pub const uncharted_seed = 208_600_600

pub fn set_out_on(title: Str, width: Int = 1280, height: Int = 720) -> BrowserTab {
  tab = open_game(width: width, height: height)
  tab.click(css("button", showing: title))
  tab.click("Set out")
  wait(500ms)
  tab
}
