import test_tabs { BrowserTab, becomes_true, css, role, wait }
import ./playing {
  hold, lead_zuri_in, let_the_screen_settle, save_the_map, set_out, tight_turn, walk_the_wide_lane,
  wide_turn,
}
import ./reading { MapReader, Tally, accounts, shows_the_map, stars, tally, tracks }
import ./rules/farms
import ./rules/vector { at }

with test_tabs

fn map_of_the_wide_lane(tab: BrowserTab) -> MapReader { MapReader(tab, farms.wide_lane().land) }

fn red_hives(tab: BrowserTab) -> List<(F64, F64)> {
  map = map_of_the_wide_lane(tab)
  places = farms.wide_lane().land.fence.wires.map(wire => wire.hive())
  places
    .filter(place => map.color_at(place).g < 110)
    .map(place => (place.x.round(), place.y.round()))
}

test "a clean trip earns four stars, and its map has every footprint and no red hive" {
  set_time_limit(3m)
  tab = set_out()
  walk_the_wide_lane(tab, wide_turn)
  wait(5s)
  expect tab.texts(role(:heading))[0] == "Not a bee stirred." and stars(tab) == 4

  // Zuri walks about 2,000 units at 76 a second, her turns cost two more, and Pili is four behind.
  expect accounts(tab) == [
    "No hives disturbed",
    "No melons taken",
    "Arrived at 0:32, with sunrise at 0:48",
    "Nobody was seen",
  ]
  expect red_hives(tab).is_empty()

  // Pili starts furthest back, so her first print has the paper to itself.
  (map, pili) = (map_of_the_wide_lane(tab), at(255.0, 895.0))
  expect map.color_at(pili).g < 110
  tab.click(css("button", showing: "Zuri"))
  expect map.color_at(pili).g > 190

  // Zuri sets out from (440, 900), and leaves a print to her left and her right every 22.5 units.
  for stride in 1..=26 {
    (x, side) = (441.0 + F64(stride) * 22.5, if stride % 2 == 1 { -9.0 } else { 9.0 })
    expect map.color_at(at(x, 900.0 + side)).r < 120 and map.color_at(at(x, 900.0 - side)).r > 170
  }

  tab.click(css("button", showing: "Zuri"))
  expect map.color_at(pili).g < 110
}

test "a cut corner shows as a run of red hives round that corner, and nowhere else" {
  set_time_limit(3m)
  tab = set_out()
  walk_the_wide_lane(tab, tight_turn)
  expect red_hives(tab).is_empty()
  wait(5s)
  expect accounts(tab)[0] == "9 hives disturbed" and stars(tab) == 3

  // Five are on the maize field's east side, and four are on its south.
  expect red_hives(tab) == [
    (1019.0, 374.0), (1017.0, 462.0), (1015.0, 550.0), (1013.0, 638.0), (1011.0, 726.0),
    (967.0, 771.0), (881.0, 773.0), (795.0, 775.0), (709.0, 777.0),
  ]
  lines = tracks(tab)
  expect not lines[0].contains("nudge") and lines[1].ends_with("footprints, 1 nudge, 1 fright")
}

test "the map can be saved, and the next night starts afresh" {
  set_time_limit(3m)
  tab = set_out(width: 390, height: 800)
  walk_the_wide_lane(tab, tight_turn)
  expect not tab.overflows_horizontally(css(".notes"))
  let_the_screen_settle()
  save_the_map(tab)
  [picture] = tab.downloads() else panic("there should be one download")
  expect picture.name == "The Wide Lane.png"
  expect picture.body.be32(16) == 2300 and picture.body.be32(20) == 1450

  // That was saved while the page's map was half drawn, and it's the same as one saved at the end.
  wait(5s)
  tab.click(css("button", showing: "Pili"))
  save_the_map(tab)
  expect tab.downloads().size == 2 and tab.downloads()[1].body == picture.body

  tab.click("Next: Melon Row")
  wait(2s)
  expect tally(tab) == Tally { hives: "0", melons: "0", clock: "1:00" }
  expect tab.count(css(".family li")) == 5
  hold(tab, "right", 1500ms)
  expect tally(tab).clock == "0:59"
}

test "on an upright phone, the whole key is in view, at the size of ordinary text" {
  set_time_limit(3m)
  (width, height) = each((320, 568), (390, 800))
  tab = set_out(width: width, height: height)
  walk_the_wide_lane(tab, wide_turn)
  expect tab.texts(css(".key li")) == [
    "hive disturbed", "wire nudged", "calf startled", "melon taken", "farmer's walk",
    "elephant seen",
  ]
  expect not tab.overflows_horizontally(css(".key"))
  top = tab.bounding_box(css(".notes")).y
  for box in tab.bounding_boxes(css(".key li")) {
    expect box.height >= 18.0 and box.y >= top and box.y + box.height <= F64(height)
  }

  (hive, walk) = (css(".key li:nth-child(1) canvas"), css(".key li:nth-child(5) canvas"))
  wait(1s)
  expect tab.color_at(hive, 15.0, 9.0).g == 0x43 and tab.color_at(walk, 15.0, 9.0).g == 0x9b
}

test "a quiet trip that ends after sunrise is late, and earns three stars" {
  set_time_limit(3m)
  tab = set_out(width: 640, height: 360)
  hold(tab, "right", 250ms)
  wait(50s)
  expect tally(tab).clock == "Risen"
  lead_zuri_in(tab)
  tab.press("k")
  expect tab.texts(role(:heading))[0] == "Quiet, but late." and stars(tab) == 3
  expect accounts(tab)[2] == "Arrived at 1:22, with sunrise at 0:48"
}

test "the bees notice a cut corner, and the whole valley hears a trip that earns no star" {
  set_time_limit(4m)
  tab = set_out(width: 640, height: 360)
  lead_zuri_in(tab, is_clean: false)
  tab.press("k")
  expect tab.texts(role(:heading))[0] == "The bees noticed."
  expect accounts(tab)[0] == "9 hives disturbed"

  let_the_screen_settle()
  tab.click("Try again")
  hold(tab, "right", 25s)
  hold(tab, "up", 20s)
  tab.key_down("right")
  expect becomes_true(30s, () => shows_the_map(tab))
  expect tab.texts(role(:heading))[0] == "The whole valley heard." and stars(tab) == 0
  expect accounts(tab) == [
    "23 hives disturbed",
    "1 melon taken",
    "Arrived at 1:02, with sunrise at 0:48",
    "1 sighting by lantern light",
  ]
}

test "a hive turns red as the route is drawn, or at once if the browser asks for reduced motion" {
  set_time_limit(4m)
  is_reduced = each(false, true)
  tab = set_out()
  tab.set_reduced_motion(is_reduced)
  lead_zuri_in(tab, is_clean: false)
  tab.press("k")
  (hive, yellow, red) = (at(1011.0, 726.0), 0xb5, 0x43)

  // The route takes four seconds to draw.
  wait(500ms)
  expect map_of_the_wide_lane(tab).color_at(hive).g == if is_reduced { red } else { yellow }
  wait(4s)
  expect map_of_the_wide_lane(tab).color_at(hive).g == red
}

fn hold_until_the_clock_shows(tab: BrowserTab, key: Str, time: Str) {
  tab.key_down(key)
  expect becomes_true(15s, () => tally(tab).clock == time)
  tab.key_up(key)
}

fn walk_by_the_clock(tab: BrowserTab, turn_north_at: Str, turn_east_at: Str) {
  hold_until_the_clock_shows(tab, "right", turn_north_at)
  hold_until_the_clock_shows(tab, "up", turn_east_at)
  tab.key_down("right")
  expect becomes_true(30s, () => shows_the_map(tab))
  tab.key_up("right")
}

test "the first night goes as README.md says" {
  set_time_limit(4m)
  tab = set_out(width: 640, height: 360)
  walk_by_the_clock(tab, "0:39", "0:33")
  expect tab.texts(role(:heading))[0] == "Not a bee stirred." and stars(tab) == 4
  expect accounts(tab)[2] == "Arrived at 0:32, with sunrise at 0:48"

  let_the_screen_settle()
  tab.click("Try again")
  walk_by_the_clock(tab, "0:40", "0:34")
  expect accounts(tab)[0] == "9 hives disturbed"
}
