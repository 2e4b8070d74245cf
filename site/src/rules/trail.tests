import ./elephant { Intent, nimble }
import ./land { Land }
import ./trip { Order }
import ./vector { at }
import ./walks { heading_for, trip_among, walk_for }

test "there's a footprint for every stride, left and right in turn" {
  var trip = trip_among([], 2)
  walk_for(edit trip, 20, heading_for(1200.0, 500.0))

  // Zuri stops just short of 700 units, and her stride is 22.5.
  prints = trip.trail.footprints.filter(print => print.member == :zuri)
  expect prints.size == 30 and trip.trail.strides_by(:zuri) == 30
  for i, print in prints {
    expect print.foot.x.is_near(500.0 + F64(i + 1) * 22.5, 3.0)
    expect print.foot.y == if i % 2 == 0 { 491.0 } else { 509.0 }
  }

  expect trip.trail.strides_by(:tumbo) > 45
}

test "a step that covers several strides leaves a footprint for each" {
  var dogo = Elephant(:dogo, at(500.0, 500.0)), trail = Trail()
  intent = Intent { aim: at(900.0, 500.0), speed: 140.0 }
  dogo.walk(Land(at(2400.0, 1600.0)), intent, nimble, Vector {}, 0.5)

  // He gets up to 95 units a second, and his stride is 10.8.
  trail.track(dogo, 0.5)
  expect dogo.distance_walked == 47.5 and trail.footprints.size == 4
}

test "a family that stands still leaves no prints" {
  var trip = trip_among([], 7)
  walk_for(edit trip, 5, Order {})
  expect trip.trail.footprints.is_empty()
}
