import ./walks { heading_for, trip_among, walk_for }

test "a pixel and the ground under it agree" {
  camera = Camera { center: at(500.0, 300.0), zoom: 2.0, screen: at(800.0, 600.0) }
  expect camera.to_ground(at(600.0, 100.0)) == at(600.0, 200.0)
  expect camera.to_screen(at(600.0, 200.0)) == at(600.0, 100.0)
}

test "on any screen, the leader is in view and the land fills it" {
  screen = each(at(1280.0, 800.0), at(360.0, 780.0), at(780.0, 360.0), at(3400.0, 900.0))
  var trip = trip_among([], 7)
  for _ in 0..12 {
    walk_for(edit trip, 2, heading_for(2000.0, -300.0))
    camera = framing(trip, screen)
    expect camera.shows(trip.leader().position, -40.0)
    (first, last) = (camera.to_ground(Vector {}), camera.to_ground(screen))
    expect first.x > -0.01 and first.y > -0.01 and last.x < 2400.01 and last.y < 1600.01
  }
}
