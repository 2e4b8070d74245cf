import ./farms
import ./vector { at }
import ./walks { sample_night }

fn square_yard(is_listed_clockwise: Bool = true) -> Round {
  corners: List<Vector> = [at(0.0, 0.0), at(400.0, 0.0), at(400.0, 400.0), at(0.0, 400.0)]
  Round(Field(:homestead, if is_listed_clockwise { corners } else { corners.reversed() }))
}

test "a lap begins at the nearest point, and goes clockwise however the corners were listed" {
  lap = square_yard(is_listed_clockwise: each(true, false)).lap_from_nearest(at(200.0, 900.0))
  expect lap.map(stop => (stop.x.round(), stop.y.round()))
    == [(200.0, 370.0), (30.0, 370.0), (30.0, 30.0), (370.0, 30.0), (370.0, 370.0)]
}

test "the nearest point may be a corner" {
  expect square_yard().lap_from_nearest(at(900.0, -50.0))[0].distance_to(at(370.0, 30.0)) < 0.001
}

test "on every land, each round is 30 inside its fence, or a little more at an inward corner" {
  for homestead in sample_night(each(0..25)).land.homesteads() {
    for side in sides_of(Round(homestead).corners) {
      for share in 0..50 {
        place = side.from.blend(side.to, F64(share) / 50.0)
        gaps = sides_of(homestead.corners).map(fence => fence.distance_to(place))
        expect homestead.contains(place)
          and gaps.all(gap => gap > 29.99)
          and gaps.any(gap => gap < 34.0)
      }
    }
  }
}

test "on Melon Row, the way to the south tip turns at the inward corner" {
  homestead = farms.melon_row().land.homesteads()[0]
  round = Round(homestead)
  expect round.way_across(homestead.middle(), round.corners[4]) == round.corners[3..]
  expect round.way_across(homestead.middle(), round.corners[1]) == [round.corners[1]]
}
