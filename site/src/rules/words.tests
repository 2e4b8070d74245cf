import ./trip { Order }
import ./vector { at }
import ./walks { follow, heading_for, trip_among, walk_for, walk_until }

test "the countdown rounds up, and ends with the sunrise" {
  var trip = trip_among([], 1)
  expect time_to_sunrise(trip, 61) == "1:01"
  trip.advance(Order {}, 1.5)
  expect time_to_sunrise(trip, 61) == "1:00" and time_to_sunrise(trip, 1) == "Risen"
}

test "the news follows a melon from the first sniff, and then goes quiet" {
  var trip =
    trip_among([[at(700.0, 590.0), at(1300.0, 590.0)]], 2, temptations: [at(1000.0, 500.0)])
  order = heading_for(1900.0, 500.0)
  walk_until(edit trip, order, now => news(now) is not none)
  expect news(trip) == "Tumbo smells a melon. Rumble!" and doing(trip, 1) == :tempted
  walk_until(edit trip, order, now => now.crops_eaten() == 1)
  expect news(trip) == "Tumbo made off with a melon."
  walk_for(edit trip, 5, order)
  expect news(trip) is none
}

test "the news names whoever nudged the wire, and not the calf who took fright" {
  var trip = trip_among([[at(900.0, 300.0), at(900.0, 700.0)]], 3)
  walk_until(edit trip, heading_for(1000.0, 500.0), now => doing(now, 1) == :startled)
  expect news(trip) == "Zuri nudged a wire, and the bees are out."
}

test "at the river, the news counts who's missing" {
  var trip = trip_among([], 5)
  walk_until(edit trip, heading_for(2400.0, 500.0), now => now.count_at_water() == 2)
  expect news(trip) == "Zuri is in the river, with 3 still to come."
}

test "the account of a trip names each thing that went wrong" {
  var trip =
    trip_among([[at(700.0, 590.0), at(1300.0, 590.0)]], 2, temptations: [at(1000.0, 500.0)])
  follow(edit trip, [])
  result = outcome.of(trip, 5) else panic("it never ended")
  expect verdict(result) == "Quiet, but sticky."
  expect account_of(:honest, result) == "1 melon taken"
  expect account_of(:quiet, result) == "No hives disturbed"
  prints = trip.trail.footprints.count(print => print.member == :tumbo)
  expect doings_of(:tumbo, trip.trail) == "{prints} footprints, 1 melon"
}
