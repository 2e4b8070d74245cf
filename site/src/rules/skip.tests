import math { tau }
import random
import ./chapter { Chapter }
import ./night { Guide, Night }
import ./outcome
import ./vector { Vector, toward }
import ./walks { heading_for, hurrying, lead_until, trip_among, walk_for, walk_until }

fn skipped(trip: Trip) -> Trip { to_the_end(trip) else panic("the skip was refused") }

fn led_to_the_river(night: Night, take guide: Guide) -> Trip {
  var trip = night.begin()
  lead_until(edit trip, edit guide, now => now.count_at_water() > 0)
  trip
}

test "a skip is refused until the step in which Zuri gets to the water" {
  var trip = trip_among([], 4)
  while trip.count_at_water() == 0 {
    expect not is_allowed(trip) and to_the_end(trip) is none
    trip.advance(heading_for(2400.0, 500.0), longest_step)
  }

  expect is_allowed(trip) and skipped(trip).count_at_water() == 4
}

test "it's refused again once she has walked out, though others are still in" {
  var trip = trip_among([], 7)
  walk_until(edit trip, heading_for(2400.0, 500.0), now => now.count_at_water() == 2)
  walk_until(edit trip, heading_for(1200.0, 500.0), now => not is_allowed(now))
  expect trip.count_at_water() > 0 and to_the_end(trip) is none
}

test "on every night, a skipped trip is the very one that letting go and waiting gives" {
  set_time_limit(2m)
  night = each(Chapter.all).night(1)
  trip = led_to_the_river(night, each(Guide { path: night.old_path }, hurrying(night)))
  var waited = copy trip
  walk_until(edit waited, Order {}, now => now.is_over())
  expect waited.seconds > trip.seconds + 2.0 and skipped(trip) == waited
}

test "a skip saves no star: a straggler still takes his melon, and the sun still rises" {
  row: List<List<Vector>> = [[at(1600.0, 590.0), at(1800.0, 590.0)]]
  var trip = trip_among(row, 7, temptations: [at(1790.0, 500.0)])
  walk_until(edit trip, heading_for(2400.0, 500.0, is_rumbling: true), now => is_allowed(now))
  sunrise = trip.seconds.ceil().to_int_clamped()
  expect trip.melons_taken() == 0
  expect outcome.of(skipped(trip), sunrise).map(it => it.stars()) == [:quiet, :unseen]
}

test "a skip of a trip that's over changes nothing" {
  var trip = trip_among([], 4)
  walk_until(edit trip, heading_for(2400.0, 500.0), now => now.is_over())
  expect skipped(trip) == trip
}

// She has turned back, and her next step would be onto the bank.
fn on_her_way_out() -> Trip {
  var trip = trip_among([], 7)
  walk_until(edit trip, heading_for(2400.0, 500.0), now => is_allowed(now))
  loop {
    var next = copy trip
    next.advance(heading_for(1200.0, 500.0), longest_step)
    if not is_allowed(next) { return trip }
    trip = next
  }
}

test "a skip finishes the trip though Zuri's weight is carrying her out of the river" {
  trip = on_her_way_out()
  var waited = copy trip
  walk_for(edit waited, 30, Order {})
  expect not is_allowed(waited) and skipped(trip).count_at_water() == 7
}

test "a skip finishes a rushed trip from wherever she wanders in the river" {
  set_time_limit(3m)
  (chapter, seed) = (each(Chapter.all), each(2, 3))
  night = chapter.night(seed)
  var trip = led_to_the_river(night, hurrying(night)), rng = random.new(seed)
  for _ in 0..4 {
    if is_allowed(trip) {
      end = skipped(trip)
      expect end.count_at_water() == night.herd_size and end.seconds < trip.seconds + 60.0
    }

    walk_for(edit trip, 2, Order {
      aim: trip.leader().position + toward(rng.float() * tau) * 300.0,
    })
  }
}

// No night has such a pen.
test "a calf that can never get there doesn't make a skip hang, or end the trip without it" {
  pen: List<Vector> = [
    at(400.0, 470.0), at(465.0, 470.0), at(465.0, 530.0), at(400.0, 530.0), at(400.0, 470.0),
  ]
  var trip = trip_among([pen], 2)
  walk_until(edit trip, heading_for(2400.0, 500.0), now => is_allowed(now))
  expect to_the_end(trip) is none
}
