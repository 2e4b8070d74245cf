// Plays a long, clumsy trip on the page, and reads its whole map back. The same keys are played
// through the rules alone, to know where each footprint and each disturbed hive should be.
import test_tabs { becomes_true, css, wait }
import ../playing { set_out_on }
import ../reading { MapReader, accounts, stars, tracks }
import ../rehearsal { Rehearsal, perform, rehearse }
import ../rules/farms

with test_tabs

fn is_painted(map: MapReader, place: Vector, hex: Str) -> Bool {
  seen = map.color_at(place)
  [(seen.r, hex[1..3]), (seen.g, hex[3..5]), (seen.b, hex[5..7])].all(((level, digits)) => {
    (level - (digits.parse_digits(16) else panic("not a color"))).abs() < 50
  })
}

// Footprints can hide each other, and nothing else may hide one.
fn is_trodden_on(print: Footprint, shown: [Footprint]) -> Bool {
  shown.any(other => other.member != print.member and other.foot.distance_to(print.foot) < 8.0)
}

// Expects to see these footprints, and every hive in its own color.
fn expect_prints_and_hives(map: MapReader, trip: Trip, prints: [Footprint]) {
  for print in prints.filter(print => not is_trodden_on(print, prints)) {
    expect is_painted(map, print.foot, print.member.color)
  }

  for index, wire in trip.land.fence.wires {
    color = if trip.hives[index].is_disturbed() { "#d8431f" } else { "#eab545" }
    expect is_painted(map, wire.hive(), color)
  }
}

test "the map of a long trip through the village has every footprint and every hive disturbed" {
  set_time_limit(8m)
  Rehearsal { trip, frames, .. } = rehearse(farms.village(), now => now.is_over())

  // Faults that set in late, or far down the list of hives, have to show.
  expect trip.seconds > 80.0 and trip.hives[150..].any(hive => hive.is_disturbed())
  expect trip.trail.sightings() > 5

  tab = set_out_on("Through the Village", width: 320, height: 240)
  perform(tab, frames)
  expect becomes_true(3s, () => tab.is_visible("Try again"))
  tab.set_frame_rate(1)
  tab.resize(1280, 720)
  wait(5s)
  expect tab.name_of(css("#chart"))
    == "The route, with {trip.trail.footprints.size.with_commas()} footprints"
  expect accounts(tab)[0] == "{trip.hives_disturbed()} hives disturbed"

  // The map first appears with everyone's tracks, which is also how it's saved.
  map = MapReader(tab, trip.land)
  expect_prints_and_hives(map, trip, trip.trail.footprints)
  for rank, elephant in trip.herd {
    tab.click(css("button", showing: elephant.member.called))
    prints = trip.trail.footprints.filter(print => print.member == elephant.member)
    expect tracks(tab)[rank].starts_with("{prints.size} footprints")
    expect_prints_and_hives(map, trip, prints)
  }
}

// Footprints, hives and the other signs may cover part of it.
fn has_an_eye_at(map: MapReader, place: Vector) -> Bool {
  [at(-24.0, 0.0), at(24.0, 0.0), at(0.0, -14.0), at(0.0, 14.0)].any(offset => {
    is_painted(map, place + offset, lamplight)
  })
}

test "the map of a rush through Two Ways Round has both farmers' walks, and each sighting" {
  set_time_limit(8m)
  Rehearsal { trip, frames, .. } = rehearse(farms.two_ways(), now => now.is_over())
  tab = set_out_on("Two Ways Round", width: 320, height: 240)
  perform(tab, frames)
  expect becomes_true(3s, () => tab.is_visible("Try again"))
  tab.set_frame_rate(1)
  tab.resize(1280, 720)
  sightings = trip.trail.incidents.filter(incident => incident.mishap == :was_seen)
  unfinished = MapReader(tab, trip.land)
  expect sightings.size > 2 and not has_an_eye_at(unfinished, sightings[0].place)
  expect not is_painted(unfinished, trip.watch.farmers[0].position, amber)
  wait(5s)
  map = MapReader(tab, trip.land)
  expect stars(tab) == 2
  expect accounts(tab)[3] == "{sightings.size} sightings by lantern light"
  expect sightings.all(sighting => has_an_eye_at(map, sighting.place))
  for farmer in trip.watch.farmers {
    expect farmer.patrolled.size > 100
    expect farmer.patrolled.all(stretch => is_painted(map, stretch.line.to, amber))
  }

  expect_prints_and_hives(map, trip, trip.trail.footprints)
  for rank, line in tracks(tab) {
    count = sightings.count(sighting => Int(sighting.member) == rank)
    expect if count == 0 {
      not line.contains("sighting")
    } else {
      line.contains(", {count} sighting")
    }
  }
}
