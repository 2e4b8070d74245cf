import json
import test_tabs { BrowserTab, css, role, wait }
import ./playing {
  choose_a_night, click_and_settle, let_the_screen_settle, open_game, set_out, set_out_on,
  tight_turn, walk_the_wide_lane, wide_turn,
}
import ./reading { stars }
import ./rules/records { Records }

with test_tabs

fn stars_on(tab: BrowserTab, night: Int) -> Int { tab.count(css("li:nth-child({night}) .earned")) }

test "the best trip is kept after a worse one, and after a reload" {
  set_time_limit(4m)
  tab = set_out(width: 640, height: 360)
  walk_the_wide_lane(tab, wide_turn)
  let_the_screen_settle()
  click_and_settle(tab, "Try again")
  walk_the_wide_lane(tab, tight_turn)
  let_the_screen_settle()
  tab.click("All nights")
  expect tab.is_visible("Set out")
  expect stars_on(tab, 1) == 4
  tab.reload()
  expect stars_on(tab, 1) == 4 and stars_on(tab, 2) == 0
  expect tab.texts(css(".nights small")) == ["0:32", "new each time"]
}

test "the family that walks beside the title earns nothing" {
  set_time_limit(3m)
  tab = open_game(width: 320, height: 240)
  wait(45s)
  expect stars(tab) == 0 and tab.stored(:local, "records") is none
  expect tab.is_visible("Set out")
}

test "saved records are shown beside their own nights, and damaged ones are ignored" {
  set_time_limit(2m)
  tab = open_game()
  tab.store(:local, "records", `{"bests":{"hairpins":{"stars":2,"seconds":75}}}`)
  expect stars_on(tab, 3) == 2 and stars(tab) == 2
  expect tab.texts(css(".nights small")) == ["1:15", "new each time"]
  tab.store(:local, "records", `{"bests":{"hairpins":{"stars":9,"seconds":75}}}`)
  tab.reload()
  expect stars(tab) == 0 and tab.is_visible("Set out")
}

test "old records gain the star that they earned, and a new one of three stays three" {
  set_time_limit(3m)
  tab = open_game(width: 640, height: 360)
  tab.store(
    :local,
    "records",
    `{"bests":{"wide_lane":{"stars":3,"seconds":41},"two_ways":{"stars":2,"seconds":45}}}`,
  )
  tab.reload()
  expect stars_on(tab, 1) == 4 and stars_on(tab, 4) == 2
  expect tab.texts(css(".nights small")) == ["0:41", "0:45", "new each time"]

  // This is what a tab does when a trip ends.
  var saved = json.decode<Records>(tab.stored(:local, "records") else panic("nothing is saved"))
  saved.enter("two_ways", Score { stars: 3, seconds: 59 })
  tab.store(:local, "records", json.encode(saved))
  for _ in 0..2 { tab.reload() }
  expect stars_on(tab, 1) == 4
    and stars_on(tab, 4) == 3
    and tab.is_visible(role(:img, "3 of 4 stars"))
  expect tab.texts(css(".nights small")) == ["0:41", "0:59", "new each time"]
}

test "a slip that wakes nobody takes a faster old record of two stars, and is saved as three" {
  set_time_limit(3m)
  tab = set_out(width: 640, height: 360)
  tab.store(
    :local,
    "records",
    `{"bests":{"wide_lane":{"stars":2,"seconds":30},"hairpins":{"stars":3,"seconds":80}}}`,
  )
  walk_the_wide_lane(tab, tight_turn)
  for _ in 0..2 { tab.reload() }
  expect stars_on(tab, 1) == 3 and stars_on(tab, 3) == 4
  expect tab.texts(css(".nights small")) == ["0:32", "1:20", "new each time"]
}

test "the title fits a small phone either way up, and leaves the family in view" {
  set_time_limit(2m)
  (width, height) = each((340, 640), (740, 360))
  tab = open_game(width: width, height: height)
  expect not tab.overflows_horizontally(css(".title"))
  (heading, button) = (tab.bounding_box(role(:heading)), tab.bounding_box("Set out"))
  expect heading.y >= 0.0 and button.y + button.height <= F64(height)
  stage = tab.bounding_box(css("#stage"))
  expect stage.height >= 140.0 and not stage.overlaps(tab.bounding_box(css(".title")))
}

// The colors at a row of spots across the minimap, which tell one layout from another.
fn layout(tab: BrowserTab) -> List<Int> {
  List.filled_by(120, i => tab.color_at(css(".minimap"), 60.0 + F64(i), 42.0).g)
}

test "the uncharted farms are new each time they're chosen, but not when the trip starts again" {
  set_time_limit(3m)
  tab = set_out_on("Uncharted Farms")
  first = layout(tab)
  tab.press("r")
  wait(1s)
  expect layout(tab) == first
  click_and_settle(tab, "Pause")
  click_and_settle(tab, "Choose a night")
  choose_a_night(tab, "Uncharted Farms")
  click_and_settle(tab, "Set out")
  expect layout(tab) != first
}
