import ./vector { at }
import ./walks { follow, heading_for, trip_among, walk_until }

test "there's no outcome while a calf is still on the bank, however late it is" {
  var trip = trip_among([], 4)
  walk_until(edit trip, heading_for(2400.0, 500.0), now => now.count_at_water() == 3)
  expect of(trip, 1) is none
}

test "a trip that ends on the stroke of sunrise is in time" {
  var trip = trip_among([], 4)
  follow(edit trip, [])
  seconds = trip.seconds.ceil().to_int_clamped()
  expect of(trip, seconds).map(outcome => outcome.marks()) == [:quiet, :honest, :early]
  expect of(trip, seconds - 1).map(outcome => outcome.marks()) == [:quiet, :honest]
}

test "a melon and a hive each cost their own mark" {
  row: List<List<vector.Vector>> = [[at(700.0, 590.0), at(1300.0, 590.0)]]
  var greedy = trip_among(row, 4, temptations: [at(1000.0, 500.0)])
  follow(edit greedy, [])
  expect of(greedy, 99).map(outcome => outcome.marks()) == [:quiet, :early]

  var clumsy = trip_among([[at(700.0, 520.0), at(790.0, 520.0)]], 4)
  follow(edit clumsy, [])
  expect of(clumsy, 99).map(outcome => outcome.marks()) == [:honest, :early]
}
