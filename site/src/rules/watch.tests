import ./chapter { Chapter }
import ./farms
import ./trip { Order, Trip, longest_step }
import ./vector { at }
import ./walks { hurrying, lead_until, walk_for, walk_until }

fn listen(edit watch: Watch, hives_disturbed: Size, are_bees_out: Bool, now: F64) {
  watch.advance(Fence([]), Noise { hives_disturbed, are_bees_out }, at(0.0, 0.0), 0.0, now)
}

test "each homestead has one farmer, asleep at its middle" {
  (chapter, count) =
    each((Chapter.wide_lane, 1), (:melon_row, 1), (:hairpins, 1), (:two_ways, 2), (:village, 2))
  watch = chapter.night(0).begin().watch
  expect watch.farmers.size == count and watch.lanterns().is_empty()
  expect watch.farmers.all(
    farmer => farmer.is_asleep() and farmer.position == farmer.homestead.middle()
  )
}

test "the dog barks once, at the sixth hive, and the lanterns are lit at the tenth" {
  var watch = Watch(farms.two_ways().land)
  for count in 1..=12 {
    listen(edit watch, count, true, F64(count))
    expect (watch.alarm, watch.since, watch.lanterns().size) == match count {
      1..=5 => (Alarm.asleep, 0.0, 0)
      6..=9 => (Alarm.warned, 6.0, 0)
      else => (Alarm.awake, 10.0, 2)
    }
  }
}

test "a count that jumps past six, or past ten, is heard too" {
  (count, alarm) = each((7, Alarm.warned), (11, :awake))
  var watch = Watch(farms.two_ways().land)
  listen(edit watch, count, true, 1.0)
  expect watch.alarm == alarm
}

test "the lanterns go out 20 seconds after the last bees go in, and any bees light them again" {
  var watch = Watch(farms.two_ways().land)
  for second in 10..=100 {
    listen(edit watch, 10, second is 10..=14 | 30..=39 | 65..=69, F64(second))
    expect watch.is_lit() == (second is 10..=59 | 65..=89)
  }
}

test "on Two Ways Round, both lanterns are lit at the tenth hive, and go 120 in three seconds" {
  night = farms.two_ways()
  var trip = night.begin(), guide = hurrying(night)
  lead_until(edit trip, edit guide, now => now.hives_disturbed() >= 10 or now.watch.is_lit())
  beds = night.land.homesteads().map(homestead => homestead.middle())
  expect trip.hives_disturbed() == 10 and trip.watch.lanterns() == beds
  for _ in 0..90 { trip.advance(guide.next_order(trip), longest_step) }

  // Zuri was at (1707, 282), and these are the points of their rounds that are nearest to that.
  for i, goal in [at(1809.0, 246.0), at(1644.0, 400.0)] {
    lantern = trip.watch.lanterns()[i]
    expect lantern.distance_to(beds[i]).is_near(120.0, 0.001)
    expect lantern.distance_to(beds[i] + (goal - beds[i]).with_length(120.0)) < 1.0
  }
}

test "a family that waits quietly sees the farmers go back to bed" {
  night = farms.two_ways()
  var trip = night.begin(), guide = hurrying(night)
  lead_until(edit trip, edit guide, now => now.watch.is_lit())
  walk_until(edit trip, Order {}, now => now.hives.all(hive => not hive.is_roused()))
  quiet_at = trip.seconds
  walk_until(edit trip, Order {}, now => now.watch.lanterns().is_empty())
  expect (trip.seconds - quiet_at).is_near(20.0, 0.04)
  expect not trip.watch.farmers.any(farmer => farmer.is_asleep())
  walk_for(edit trip, 12, Order {})
  for farmer in trip.watch.farmers {
    expect farmer.is_asleep() and farmer.position == farmer.homestead.middle()
  }
}
