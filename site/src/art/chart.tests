// Plays a long, clumsy trip on the page, and reads its whole map back. The same keys are played
// through the rules alone, to know where each footprint and each disturbed hive should be.
import math { tau }
import test_tabs { BrowserTab, TestColor, becomes_true, css, wait }
import ../playing { open_game }
import ../rules/farms
import ../rules/night { Guide, Night }
import ../rules/trip { Order }
import ../rules/vector { toward }

with test_tabs

// The arrows are held for a frame at a time, and the page takes eight steps in each.
const frame = 250ms
const steps_in_a_frame = 8

fn arrows_toward(way: Vector) -> Vector {
  eighth = toward((way.angle() / (tau / 8.0)).round() * (tau / 8.0))
  at(eighth.x.round(), eighth.y.round())
}

fn keys_for(arrows: Vector) -> List<Text> {
  var keys = List<Text>()
  if arrows.x != 0.0 {
    keys.push(if arrows.x < 0.0 { "left" } else { "right" })
  }

  if arrows.y != 0.0 {
    keys.push(if arrows.y < 0.0 { "up" } else { "down" })
  }

  keys
}

// Follows the old path without a rumble. Returns the trip, and the arrows held in each frame.
fn rehearse(night: Night) -> (Trip, List<Vector>) {
  var trip = night.begin(), guide = Guide { path: night.old_path }, frames = List<Vector>()
  while not trip.is_over() {
    aim = guide.next_order(trip).aim else panic("the guide always has an aim")
    arrows = arrows_toward(aim - trip.leader().position)
    frames.push(arrows)
    for _ in 0..steps_in_a_frame {
      trip.advance(
        Order { aim: trip.leader().position + arrows * 200.0 },
        0.25 / F64(steps_in_a_frame),
      )
    }
  }

  (trip, frames)
}

fn perform(tab: BrowserTab, frames: [Vector]) {
  var held = List<Text>(), waited = 0
  for index, arrows in frames {
    if frames.get(index + 1) == arrows { continue }
    keys = keys_for(arrows)
    for key in held.filter(key => not keys.has(key)) { tab.key_up(key) }
    for key in keys.filter(key => not held.has(key)) { tab.key_down(key) }
    held = keys
    wait(frame * (index + 1 - waited))
    waited = index + 1
  }

  for key in held { tab.key_up(key) }
}

fn is_close_to(seen: TestColor, hex: Str) -> Bool {
  [(seen.r, hex[1..3]), (seen.g, hex[3..5]), (seen.b, hex[5..7])].all(((level, digits)) => {
    (level - (digits.parse_digits(16) else panic("not a color"))).abs() < 50
  })
}

// Footprints can hide each other, and nothing else may hide one.
fn is_trodden_on(print: Footprint, shown: [Footprint]) -> Bool {
  shown.any(other => other.member != print.member and other.foot.distance_to(print.foot) < 8.0)
}

// Expects to see these footprints, and every hive in its own color.
fn read_back(tab: BrowserTab, trip: Trip, prints: [Footprint]) {
  scale = tab.bounding_box(css("#chart")).width / trip.land.size.x
  for print in prints.filter(print => not is_trodden_on(print, prints)) {
    seen = tab.color_at(css("#chart"), print.foot.x * scale, print.foot.y * scale)
    expect is_close_to(seen, print.member.color)
  }

  for index, wire in trip.land.fence.wires {
    seen = tab.color_at(css("#chart"), wire.hive().x * scale, wire.hive().y * scale)
    expect is_close_to(seen, if trip.hives[index].is_disturbed() { "#d8431f" } else { "#eab545" })
  }
}

test "the map of a long trip through the village has every footprint and every hive disturbed" {
  set_time_limit(8m)
  (trip, frames) = rehearse(farms.village())

  // Faults that set in late, or far down the list of hives, have to show.
  expect trip.seconds > 80.0 and trip.hives[150..].any(hive => hive.is_disturbed())

  tab = open_game(width: 320, height: 240)
  tab.click(css("button", showing: "Through the Village"))
  tab.click("Set out")
  wait(500ms)
  perform(tab, frames)
  expect becomes_true(3s, () => tab.is_visible("Try again"))
  tab.set_frame_rate(1)
  tab.resize(1280, 720)
  wait(5s)
  expect tab.name_of(css("#chart"))
    == "The route, with {trip.trail.footprints.size.with_commas()} footprints"
  expect tab.texts(css(".marks li"))[0] == "{trip.hives_disturbed()} hives disturbed"

  // The map first appears with everyone's tracks, which is also how it's saved.
  read_back(tab, trip, trip.trail.footprints)
  for place, elephant in trip.herd {
    tab.click(css("button", showing: elephant.member.called))
    prints = trip.trail.footprints.filter(print => print.member == elephant.member)
    expect tab.texts(css(".walkers small"))[place].starts_with("{prints.size} footprints")
    read_back(tab, trip, prints)
  }
}
