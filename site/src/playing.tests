import test_tabs { BrowserTab, becomes_true, css, open_blank_tab, role, wait }
import ./rehearsal { frame }

// Helpers for tests that play the game.

// At this size a pixel is one unit of ground. A low frame rate makes a long walk quick to test.
pub fn open_game(width: Int = 1280, height: Int = 720) -> BrowserTab {
  tab = open_blank_tab()
  tab.resize(width, height)
  tab.visit("/")
  tab.set_frame_rate(4)

  // The stage is first drawn in its second frame.
  wait(frame * 2)
  tab
}

// For this long, a new screen may ignore clicks and taps.
pub fn let_the_screen_settle() { wait(500ms) }

// For a button that changes the screen.
pub fn click_and_settle(tab: BrowserTab, button: Str) {
  tab.click(button)
  let_the_screen_settle()
}

pub fn choose_a_night(tab: BrowserTab, title: Str) { tab.click(css("button", showing: title)) }

// This is on The Wide Lane, which is chosen already.
pub fn set_out(width: Int = 1280, height: Int = 720) -> BrowserTab {
  tab = open_game(width: width, height: height)
  click_and_settle(tab, "Set out")
  tab
}

pub fn set_out_on(title: Str, width: Int = 1280, height: Int = 720) -> BrowserTab {
  tab = open_game(width: width, height: height)
  choose_a_night(tab, title)
  click_and_settle(tab, "Set out")
  tab
}

pub fn hold(tab: BrowserTab, key: Str, time: Duration) {
  tab.key_down(key)
  wait(time)
  tab.key_up(key)
}

// Walks the first night by the keys, turning north after `first_leg`, until the map is shown.
pub fn walk_the_wide_lane(tab: BrowserTab, first_leg: Duration) {
  hold(tab, "right", first_leg)
  hold(tab, "up", 6s)
  tab.key_down("right")
  expect becomes_true(30s, () => tab.is_visible("Try again"))
  tab.key_up("right")
}

// Zuri ends in the river of The Wide Lane, and the others are still on their way.
pub fn lead_zuri_in(tab: BrowserTab, is_clean: Bool = true) {
  hold(tab, "right", if is_clean { wide_turn } else { tight_turn })
  hold(tab, "up", 6s)
  hold(tab, "right", if is_clean { 13s } else { 14s })
  expect tab.has_text(role(:status), "Zuri is in the river") and tab.is_visible("Skip to the map")
}

// Whether the tab comes to have this many downloads. Chromium makes the picture in real time, and a
// `wait` only moves the page's clock. So this looks many times, where `becomes_true` would look
// just twice at a page that has no timers.
pub fn gets_downloads(tab: BrowserTab, count: Int) -> Bool {
  wait(1s)
  for _ in 0..300 {
    if tab.downloads().size >= count { return true }
    wait(100ms)
  }

  tab.downloads().size >= count
}

pub fn save_the_map(tab: BrowserTab) {
  before = tab.downloads().size
  tab.click("Save map")
  expect gets_downloads(tab, before + 1)
}

// Turning this late keeps the calves off the corner, and turning this early doesn't.
pub const wide_turn = 9750ms
pub const tight_turn = 8s

// A test's random numbers are the same on every run, and this is the first that the page draws.
pub const uncharted_seed = 208_600_600
