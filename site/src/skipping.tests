// Skipping to the map, as a player does it.
import test_tabs { BrowserTab, becomes_true, css, role, wait }
import ./playing {
  click_and_settle, gets_downloads, hold, lead_zuri_in, let_the_screen_settle, open_game,
  save_the_map, set_out, set_out_on, uncharted_seed, walk_the_wide_lane, wide_turn,
}
import ./reading {
  accounts, expect_the_panels_to_fit, family, is_paused, shows_the_map, stars, tally, tracks,
}
import ./rehearsal { Rehearsal, frame, perform, rehearse }
import ./rules/farms
import ./rules/uncharted
import ./rules/vector { at }
import ./rules/words

with test_tabs

const button = "Skip to the map"

fn wait_for_the_splashing(tab: BrowserTab) {
  expect becomes_true(10s, () => tab.is_visible("Everyone is at the water."))
}

fn expect_the_record(tab: BrowserTab, earned: Int) {
  tab.reload()
  expect stars(tab) == earned and tab.texts(css(".nights small")) == ["0:32", "new each time"]
}

test "there's no skipping at the start, or on the way" {
  set_time_limit(2m)
  tab = set_out(width: 640, height: 360)
  tab.press("k")
  wait(2s)
  expect tally(tab).clock == "0:48" and tab.has_text(role(:status), "Swing wide")
  expect not tab.is_visible(button)
  hold(tab, "right", 5s)
  before = tab.screen()
  tab.press("k")
  expect tab.screen() == before and tally(tab).clock == "0:43" and not tab.is_visible(button)
}

test "a skip before the others are in gives the map, the tallies and the record that waiting does" {
  set_time_limit(4m)
  is_clean = each(true, false)
  tab = set_out(width: 640, height: 360)
  lead_zuri_in(tab, is_clean: is_clean)
  tab.press("k")
  expect shows_the_map(tab) and tab.is_visible("All 4 are at the water")
  skipped = (accounts(tab), tracks(tab))
  let_the_screen_settle()
  save_the_map(tab)
  expect tab.downloads().map(file => file.name) == ["The Wide Lane.png"]
  expect_the_record(tab, if is_clean { 4 } else { 3 })

  click_and_settle(tab, "Set out")
  lead_zuri_in(tab, is_clean: is_clean)
  expect becomes_true(10s, () => shows_the_map(tab))
  expect (accounts(tab), tracks(tab)) == skipped
}

test "left alone, the family splashes before the map, and the button cuts only that short" {
  set_time_limit(4m)
  tab = set_out(width: 640, height: 360)
  lead_zuri_in(tab)
  wait_for_the_splashing(tab)
  tab.click(button)
  expect shows_the_map(tab) and stars(tab) == 4
  expect accounts(tab)[2] == "Arrived at 0:32, with sunrise at 0:48"
  skipped = (accounts(tab), tracks(tab))
  expect_the_record(tab, 4)

  click_and_settle(tab, "Set out")
  lead_zuri_in(tab)
  wait_for_the_splashing(tab)

  // That lasts for two and a half seconds.
  wait(2s)
  expect tab.is_visible(button) and not shows_the_map(tab)
  wait(500ms)
  expect (accounts(tab), tracks(tab)) == skipped and not tab.is_visible(button)
}

test "K cuts the splashing short, a worse trip takes no record, and the next try is left alone" {
  set_time_limit(4m)
  tab = set_out(width: 640, height: 360)
  walk_the_wide_lane(tab, wide_turn)
  let_the_screen_settle()
  click_and_settle(tab, "Try again")
  lead_zuri_in(tab, is_clean: false)
  wait_for_the_splashing(tab)
  tab.press("k")
  expect shows_the_map(tab) and stars(tab) == 3
  expect accounts(tab)[0] == "9 hives disturbed"
    and accounts(tab)[2] == "Arrived at 0:32, with sunrise at 0:48"

  before = tab.screen()
  tab.press("k")
  expect tab.screen() == before

  let_the_screen_settle()
  tab.click("Try again")
  expect not tab.is_visible(button)
  wait(5s)
  expect tally(tab).clock == "0:48" and tab.has_text(role(:status), "Swing wide")
  expect_the_record(tab, 4)
}

test "a pause lists K, but it does nothing there" {
  set_time_limit(3m)
  tab = set_out(width: 640, height: 360)
  lead_zuri_in(tab)
  tab.press("escape")
  expect tab.texts(css("dialog kbd")).has("K")
  expect tab.has_text(role(:dialog, "Paused"), "Skip to the map")
  before = tally(tab).clock
  tab.press("k")
  wait(2s)
  expect is_paused(tab) and tally(tab).clock == before
  tab.click("Walk on")
  expect tab.stored(:local, "records") is none and tab.is_visible(button)
  tab.press("k")
  expect shows_the_map(tab)
}

// That family starts 7 seconds in, gets to the river after about 30 more, and then starts again.
test "the family that walks beside the title can't be skipped" {
  set_time_limit(3m)
  tab = open_game(width: 320, height: 240)
  before = tab.screen()
  for _ in 0..45 {
    wait(1s)
    tab.press("k")
    expect tab.screen() == before and not tab.is_visible(button)
  }

  expect tab.stored(:local, "records") is none
}

test "the button goes when Zuri walks back out of the river, and comes back with her" {
  set_time_limit(4m)
  Rehearsal { frames, .. } = rehearse(farms.village(), now => now.count_at_water() > 0)
  tab = set_out_on("Through the Village", width: 320, height: 240)
  perform(tab, frames[..frames.size - 1])
  expect not tab.is_visible(button)
  perform(tab, frames[frames.size - 1..])
  expect tab.is_visible(button)

  tab.key_down("left")
  expect becomes_true(10s, () => not tab.is_visible(button))
  tab.key_up("left")
  before = tab.screen()
  tab.press("k")
  expect tab.screen() == before and family(tab)[0] == "Zuri leading"

  tab.key_down("right")
  expect becomes_true(10s, () => tab.is_visible(button))
  expect tab.has_text(role(:status), "Zuri is in the river")
  tab.click(button)
  expect tab.is_visible("All 7 are at the water")
}

test "a press that slides off the button neither skips nor steers" {
  set_time_limit(3m)
  tab = set_out(width: 640, height: 360)
  lead_zuri_in(tab)
  tab.point_at(button, 20.0, 20.0)
  tab.pointer_down()
  tab.point_at(button, -500.0, 20.0)
  wait(1s)
  tab.pointer_up()
  tab.finger_down(button, 20.0, 20.0)
  tab.finger_move(button, -500.0, 20.0)
  wait(frame * 2)
  tab.finger_up()
  expect not shows_the_map(tab)
  expect becomes_true(10s, () => shows_the_map(tab))

  // That's as many as she leaves when nothing is pressed.
  expect tracks(tab)[0] == "92 footprints"
}

// At this size, the map's own buttons come up under the thumb.
test "a thumb skips, and presses nothing on the map, whatever the other thumb is holding" {
  set_time_limit(4m)
  held = each("nothing", "the ground", "the rumble")
  tab = set_out(width: 390, height: 800)
  lead_zuri_in(tab)
  if held == "the ground" { tab.finger_down(css("#stage"), 330.0, 270.0, finger: 2) }
  if held == "the rumble" { tab.finger_down("Rumble", 40.0, 40.0, finger: 2) }
  thumb = tab.bounding_box(button)
  tab.finger_down(button, 20.0, 20.0)
  tab.finger_up()
  wait(1s)
  expect shows_the_map(tab) and stars(tab) == 4 and tab.is_focused(css("h1"))
  expect not gets_downloads(tab, 1)
  expect tab.bounding_box("Next: Melon Row").overlaps(thumb)
}

test "on any phone, the button is big enough for a thumb, and clear of both lines of news" {
  set_time_limit(4m)
  Rehearsal { frames, .. } =
    rehearse(farms.village(), now => now.land.is_at_water(now.leader().position + at(120.0, 0.0)))
  tab = set_out_on("Through the Village", width: 320, height: 240)
  perform(tab, frames)

  // Zuri waits on the bank until there's news of the farmers.
  expect becomes_true(60s, () => tab.is_visible("The lanterns have gone out."))
  tab.key_down("right")
  expect becomes_true(4s, () => tab.is_visible(button))
  expect tab.texts(css(".news b")) == ["The lanterns have gone out."]
  expect tab.has_text(css(".news span"), "Zuri is in the river")
  for (width, height) in [
    (340, 640), (390, 800), (740, 360), (320, 568), (568, 320), (761, 360), (1280, 720),
  ] {
    _ = expect_the_panels_to_fit(tab, width, height, others: [".skip"])
    expect tab.bounding_box(button).height >= 44.0 and tab.bounding_box(button).width >= 44.0
  }
}

test "uncharted farms can be skipped too, and still keep no record" {
  set_time_limit(4m)
  night = uncharted.night(uncharted_seed)
  Rehearsal { frames, .. } = rehearse(night, now => now.count_at_water() > 0)
  tab = set_out_on("Uncharted Farms", width: 320, height: 240)
  expect tally(tab).clock == words.clock(night.sunrise)
  perform(tab, frames)
  tab.click(button)
  expect shows_the_map(tab) and tab.is_visible("All 6 are at the water")
  expect tab.stored(:local, "records") is none
}

test "with K in its list, the pause still fits a phone on its side" {
  set_time_limit(2m)
  tab = set_out(width: 740, height: 360)
  tab.press("escape")
  wait(1s)
  pause = tab.bounding_box(role(:dialog, "Paused"))
  (heading, last) = (tab.bounding_box(css("dialog h2")), tab.bounding_box("Walk on"))
  expect pause.y + 8.0 <= heading.y and last.y + last.height <= pause.y + pause.height - 8.0
}
