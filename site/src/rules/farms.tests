import math
import random
import ./chapter { Chapter }
import ./night { Guide }
import ./trip { Order, Trip, longest_step }
import ./walks { by_hand, guided, hurrying }

test "each night can be walked without a mishap before sunrise, on a slow screen or a fast one" {
  night = each(by_hand).night(0)
  trip = guided(night, night.old_path, steps_a_second: each(30, 60, 144))
  expect trip.is_over() and trip.seconds < F64(night.sunrise)
  expect trip.trail.incidents.is_empty() and trip.hives_disturbed() == 0
}

test "rumbling all the way is too slow" {
  night = each(by_hand).night(0)
  trip = guided(night, night.old_path.map(leg => Leg { ..leg, is_rumbling: true }))
  expect trip.is_over() and trip.seconds > F64(night.sunrise)
}

test "after the first night, never rumbling wakes the bees" {
  night = each(by_hand.filter(chapter => chapter != :wide_lane)).night(0)
  trip = guided(night, hurrying(night).path)
  expect trip.is_over() and trip.hives_disturbed() > 0
}

test "every ripe melon is in a field, and every fence is well back from the river" {
  land = each(by_hand).night(0).land
  for melon in land.melons { expect land.fields.any(field => field.contains(melon)) }
  for post in land.fence.posts { expect post.x < land.bank_at(post.y) - 190.0 }
}

// The leader holds one direction for a few seconds, whatever is in the way.
fn wander(edit trip: Trip, angle: F64, is_rumbling: Bool) {
  for _ in 0..100 {
    aim = trip.leader().position + vector.toward(angle) * 300.0
    trip.advance(Order { aim, is_rumbling }, longest_step)
    for elephant in trip.herd {
      expect not trip.land.fields.any(field => field.contains(elephant.position))
    }
  }
}

// The leader takes the shortest way from wherever she is, whatever it brushes.
fn blunder_to_the_river(edit trip: Trip) {
  river = trip.land.confine(at(trip.land.size.x, trip.land.size.y / 2.0))
  for _ in 0..1200 {
    leader = trip.leader().position
    route = trip.land.route(leader, river) else panic("the leader is trapped")
    aim = leader + (route.next_stop() - leader).with_length(100.0)
    for _ in 0..6 { trip.advance(Order { aim }, longest_step) }
    if trip.is_over() { return }
  }
}

test "however the family is mishandled, nobody gets into a field or is lost for good" {
  set_time_limit(3m)
  night = each(by_hand).night(0)
  var rng = random.new(each(0..12))
  var trip = night.begin(), guide = Guide { path: night.old_path }
  legs_first = rng.below(night.old_path.size)
  while guide.legs_done < legs_first { trip.advance(guide.next_order(trip), longest_step) }
  for _ in 0..5 { wander(edit trip, rng.float() * math.tau, rng.chance(0.3)) }
  blunder_to_the_river(edit trip)
  expect trip.is_over()
}

// How long a trip took, how many footprints it left, and a sum that changes if any of them does.
fn is_summed_up_by(trip: Trip, seconds: F64, prints: Int, sum: F64) -> Bool {
  var total = 0.0
  for print in trip.trail.footprints { total += print.foot.x + 2.0 * print.foot.y + print.seconds }
  trip.seconds.is_near(seconds, 0.001)
    and trip.trail.footprints.size == prints
    and total.is_near(sum, 0.001)
}

// The figures in these two tests were taken from the game before it had farmers.
test "a quiet trip leaves the same footprints as ever, and takes as long" {
  (chapter, seconds, prints, sum) = each(
    (Chapter.wide_lane, 40.833, 516, 1298358.551),
    (:melon_row, 50.7, 785, 2236711.106),
    (:hairpins, 78.3, 1226, 3248432.187),
    (:two_ways, 58.8, 973, 2360867.264),
    (:village, 115.067, 2165, 6432329.412),
  )
  night = chapter.night(0)
  expect is_summed_up_by(guided(night, night.old_path), seconds, prints, sum)
}

test "so does one that passes a homestead with nine hives disturbed" {
  night = hairpins()
  var trip = night.begin(), guide = hurrying(night)
  for _ in 0..56 * 30 { trip.advance(guide.next_order(trip), longest_step) }
  expect trip.hives_disturbed() == 9 and is_summed_up_by(trip, 56.0, 1005, 2625401.069)
}
