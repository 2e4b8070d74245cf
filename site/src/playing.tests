// Helpers for tests that play the game.
import test_tabs { BrowserTab, becomes_true, css, open_blank_tab, wait }

// At this size a pixel is one unit of ground. A low frame rate makes a long walk quick to test.
pub fn open_game(width: Int = 1280, height: Int = 720) -> BrowserTab {
  tab = open_blank_tab()
  tab.resize(width, height)
  tab.visit("/")
  tab.set_frame_rate(4)
  wait(500ms)
  tab
}

pub fn set_out(width: Int = 1280, height: Int = 720) -> BrowserTab {
  tab = open_game(width: width, height: height)
  tab.click("Set out")
  wait(500ms)
  tab
}

pub fn hold(tab: BrowserTab, key: Str, time: Duration) {
  tab.key_down(key)
  wait(time)
  tab.key_up(key)
}

// An elephant's back is the only pale gray in the lane.
pub fn shows_an_elephant_at(tab: BrowserTab, x: F64, y: F64) -> Bool {
  color = tab.color_at(css("#stage"), x, y)
  color.r > 150 and color.g > 160 and color.b > 190
}

// Walks the first night by the keys, turning north after `first_leg`, until the map is shown.
pub fn walk_the_wide_lane(tab: BrowserTab, first_leg: Duration) {
  hold(tab, "right", first_leg)
  hold(tab, "up", 6s)
  tab.key_down("right")
  expect becomes_true(30s, () => tab.is_visible("Try again"))
  tab.key_up("right")
}

// Turning this late keeps the calves off the corner, and turning this early doesn't.
pub const wide_turn = 9750ms
pub const tight_turn = 8s
