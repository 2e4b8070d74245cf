import ./farms
import ./land { Field, Land }
import ./vector { Vector, at }
import ./walks { follow, guided, heading_for, hurrying, trip_among, trip_past_a_melon, walk_until }

test "there's no outcome while a calf is still on the bank, however late it is" {
  var trip = trip_among([], 4)
  walk_until(edit trip, heading_for(2400.0, 500.0), now => now.count_at_water() == 3)
  expect of(trip, 1) is none
}

test "a trip that ends on the stroke of sunrise is in time" {
  var trip = trip_among([], 4)
  follow(edit trip, [])
  seconds = trip.seconds.ceil().to_int_clamped()
  expect of(trip, seconds).map(outcome => outcome.stars()) == [:quiet, :honest, :early, :unseen]
  expect of(trip, seconds - 1).map(outcome => outcome.stars()) == [:quiet, :honest, :unseen]
}

test "a melon and a hive each cost their own star" {
  var greedy = trip_past_a_melon(4)
  follow(edit greedy, [])
  expect of(greedy, 99).map(outcome => outcome.stars()) == [:quiet, :early, :unseen]

  var clumsy = trip_among([[at(700.0, 520.0), at(790.0, 520.0)]], 4)
  follow(edit clumsy, [])
  expect of(clumsy, 99).map(outcome => outcome.stars()) == [:honest, :early, :unseen]
}

test "a quiet trip through The Wide Lane sets no dog barking, and earns four stars" {
  night = farms.wide_lane()
  trip = guided(night, night.old_path)
  expect trip.watch.alarm == :asleep
  expect of(trip, night.sunrise).map(outcome => outcome.score()) == Score { stars: 4, seconds: 41 }
}

test "a family that barges through Two Ways Round is seen, and all six arrive with two stars" {
  night = farms.two_ways()
  trip = guided(night, hurrying(night).path, steps_a_second: each(30, 60, 144))
  expect trip.count_at_water() == 6
  expect of(trip, night.sunrise).map(outcome => outcome.stars()) == [:honest, :early]
}

test "waking a farmer costs no star if his light falls on nobody" {
  corners: List<Vector> = [
    at(200.0, 1100.0), at(600.0, 1100.0), at(600.0, 1500.0), at(200.0, 1500.0),
  ]
  row: List<Vector> = [at(700.0, 520.0), at(1800.0, 520.0)]
  land = Land(at(2400.0, 1600.0), fields: [Field(:homestead, corners)], rows: [row])
  var trip = Trip(land, at(500.0, 500.0), 1)
  follow(edit trip, [])
  expect trip.watch.lanterns().size == 1
  expect of(trip, 99).map(outcome => outcome.stars()) == [:honest, :early, :unseen]
}
