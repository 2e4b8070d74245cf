import test_tabs { css, wait }
import ../playing { set_out }

with test_tabs

// On a screen of this size, a pixel is one unit of ground, and the top left corner is at (0, 540).
test "fields, hives and the lane are drawn where the land has them" {
  set_time_limit(2m)
  tab = set_out()
  hive = tab.color_at(css("#stage"), 606.0, 482.0)
  expect hive.r > 200 and hive.g > 150 and hive.b < 100
  (lane, field) =
    (tab.color_at(css("#stage"), 800.0, 360.0), tab.color_at(css("#stage"), 800.0, 225.0))
  expect lane.r > lane.g and field.g > field.r
}

test "the ground grows lighter toward sunrise, but not before the first step" {
  set_time_limit(2m)
  tab = set_out(width: 640, height: 360)

  // No firefly passes over this spot.
  night = tab.color_at(css("#stage"), 120.0, 60.0).r
  wait(30s)
  expect tab.color_at(css("#stage"), 120.0, 60.0).r == night
  tab.key_down("right")
  wait(250ms)
  tab.key_up("right")
  wait(48s)
  expect tab.color_at(css("#stage"), 120.0, 60.0).r > night + 10
}
