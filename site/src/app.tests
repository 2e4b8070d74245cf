import test_tabs { BrowserTab, css, open_tab, wait }

with test_tabs

// An elephant's back is the only pale gray in the lane.
fn shows_an_elephant_at(tab: BrowserTab, x: F64, y: F64) -> Bool {
  color = tab.color_at(css("#stage"), x, y)
  color.r > 150 and color.g > 160 and color.b > 190
}

test "the leader walks while an arrow is held" {
  tab = open_tab("/")
  tab.resize(1280, 720)
  tab.set_frame_rate(4)
  wait(1s)
  expect shows_an_elephant_at(tab, 430.0, 360.0) and not shows_an_elephant_at(tab, 540.0, 360.0)
  tab.key_down("right")
  wait(1500ms)
  tab.key_up("right")
  wait(2s)
  expect shows_an_elephant_at(tab, 540.0, 360.0)
}
