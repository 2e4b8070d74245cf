import test_tabs { BrowserTab, becomes_true, css, role, wait }
import ./playing { hold, set_out, set_out_on }
import ./reading {
  Tally, expect_the_panels_to_fit, family, minimap_at, shows_an_elephant_at, tally,
}
import ./rehearsal { Rehearsal, frame, perform, rehearse }
import ./rules/farms
import ./rules/vector { Vector, at }

with test_tabs

test "the countdown waits for the first step, and stops during a pause" {
  set_time_limit(2m)
  tab = set_out()
  wait(2s)
  expect tally(tab) == Tally { hives: "0", melons: "0", clock: "0:48" }
  expect tab.has_text(role(:status), "Swing wide")
  hold(tab, "right", 2500ms)
  expect tally(tab) == Tally { hives: "0", melons: "0", clock: "0:46" }
  expect not tab.has_text(role(:status), "Swing wide")
  tab.click("Pause")
  wait(2s)
  expect tally(tab) == Tally { hives: "0", melons: "0", clock: "0:46" }
}

test "Space rumbles while it's held, and halves the pace" {
  set_time_limit(2m)
  tab = set_out()
  tab.key_down("space")
  hold(tab, "right", 4s)
  expect family(tab) == ["Zuri rumbling", "Tumbo in line", "Neema in line", "Pili in line"]
  expect shows_an_elephant_at(tab, 565.0, 360.0) and not shows_an_elephant_at(tab, 660.0, 360.0)
  tab.key_up("space")
  wait(1s)
  expect family(tab)[0] == "Zuri leading"
}

test "the rumble button lets go when the pointer is lifted somewhere else" {
  set_time_limit(2m)
  tab = set_out()
  tab.point_at("Rumble", 50.0, 50.0)
  tab.pointer_down()
  wait(1s)
  expect family(tab)[0] == "Zuri rumbling"
  tab.point_at("Rumble", -300.0, -200.0)
  tab.pointer_up()
  wait(1s)
  expect family(tab)[0] == "Zuri leading"
}

test "one thumb steers while the other rumbles, until the touch is canceled" {
  set_time_limit(2m)
  tab = set_out()
  tab.finger_down(css("#stage"), 900.0, 360.0, finger: 1)
  tab.finger_down("Rumble", 50.0, 50.0, finger: 2)
  wait(4s)
  expect family(tab)[0] == "Zuri rumbling" and shows_an_elephant_at(tab, 565.0, 360.0)
  tab.cancel_touch()
  wait(1s)
  expect family(tab)[0] == "Zuri leading"
}

// Zuri meets the wire at about 70 units a second, which is a nudge of 85. That wakes its own hive
// and three more each way, and the field's corner is close enough to turn both ways round it.
test "walking into a fence counts the hives along it, and says who did it" {
  set_time_limit(2m)
  tab = set_out()
  tab.point_at(css("#stage"), 800.0, 520.0)
  tab.pointer_down()
  tab.pointer_up()
  expect becomes_true(8s, () => tab.has_text(role(:status), "Zuri nudged a wire"))
  wait(1s)
  expect tally(tab).hives == "7"
  expect tab.is_visible("A dog barks. The farmers wake at 10 hives.")
  expect becomes_true(2s, () => family(tab).any(line => line.ends_with("sheltering")))

  // On the minimap, that stretch of wire is red, and the far end of the same fence isn't.
  expect minimap_at(tab, 2300.0, at(900.0, 1015.0)).r > 240
  expect minimap_at(tab, 2300.0, at(1200.0, 1011.0)).r < 215
}

test "the sound stays off after a reload, and M turns it back on" {
  set_time_limit(2m)
  tab = set_out()
  tab.click("Turn the sound off")

  // Space is a rumble, even though that button now has the focus.
  hold(tab, "space", 500ms)
  expect tab.is_visible("Turn the sound on")
  tab.reload()
  tab.click("Set out")
  expect tab.is_visible("Turn the sound on")
  tab.press("m")
  expect tab.is_visible("Turn the sound off")
}

test "a melon that's taken is counted, and goes from the minimap" {
  set_time_limit(2m)
  tab = set_out_on("Melon Row")

  // Zuri is a white dot at the start, and the first melon is a green one.
  expect minimap_at(tab, 2900.0, at(440.0, 650.0)).r > 240
    and minimap_at(tab, 2900.0, at(779.0, 516.0)).g > 200
  tab.key_down("right")
  expect becomes_true(8s, () => family(tab)[1] == "Tumbo tempted")
  tab.key_up("right")
  expect tally(tab).hives == "0" and tally(tab).melons == "0"
  expect tab.is_visible("Tumbo smells a melon. Rumble!")
  expect becomes_true(5s, () => tab.is_visible("Tumbo made off with a melon."))
  wait(frame * 2)
  expect tally(tab).hives == "0" and tally(tab).melons == "1"
  expect minimap_at(tab, 2900.0, at(779.0, 510.0)).g < 150
}

// The village has the longest title and the largest family.
test "on any screen, the panels are in view, clear of each other, and clear of the middle" {
  set_time_limit(4m)
  tab = set_out_on("Through the Village", width: 640, height: 360)
  check_the_panels(tab)
}

test "so they are when there's news of the farmers and of the family at once" {
  set_time_limit(4m)
  Rehearsal { trip, frames, .. } = rehearse(farms.village(), now => {
    (words.news_of_farmers(now)?.size else 0) > 35 and (words.news(now)?.size else 0) > 35
  })

  tab = set_out_on("Through the Village", width: 320, height: 240)
  perform(tab, frames)
  expect tab.texts(css(".news b")).first() == words.news_of_farmers(trip)
  expect tab.texts(css(".news span")).first() == words.news(trip)
  check_the_panels(tab)
}

fn check_the_panels(tab: BrowserTab) {
  for (width, height) in [
    (320, 568), (568, 320), (360, 640), (740, 360), (761, 360), (768, 1024), (1280, 720),
  ] {
    middle = F64(height) / 2.0
    for box in expect_the_panels_to_fit(tab, width, height) {
      expect box.y + box.height < middle - 40.0 or box.y > middle + 40.0
    }
  }
}
