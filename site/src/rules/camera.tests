import ./chapter { Chapter }
import ./night { Guide }
import ./trip { longest_step }
import ./walks { heading_for, trip_among, walk_for }

test "a pixel and the ground under it agree" {
  camera = Camera { center: at(500.0, 300.0), zoom: 2.0, screen: at(800.0, 600.0) }
  expect camera.to_ground(at(600.0, 100.0)) == at(600.0, 200.0)
  expect camera.to_screen(at(600.0, 200.0)) == at(600.0, 100.0)
}

test "on any screen, the leader is in view and the land fills it" {
  screen = each(at(1280.0, 800.0), at(360.0, 780.0), at(780.0, 360.0), at(3400.0, 900.0))
  var trip = trip_among([], 7)
  for _ in 0..12 {
    walk_for(edit trip, 2, heading_for(2000.0, -300.0))
    camera = framing(trip, screen)
    expect camera.shows(trip.leader().position, -40.0)
    (first, last) = (camera.to_ground(Vector {}), camera.to_ground(screen))
    expect first.x > -0.01 and first.y > -0.01 and last.x < 2400.01 and last.y < 1600.01
  }
}

test "an upright phone shows 400 ahead of Zuri whenever she walks east, if there's that much land" {
  screen =
    each(at(320.0, 568.0), at(390.0, 664.0), at(390.0, 844.0), at(344.0, 882.0), at(768.0, 1024.0))
  night = each(Chapter.all).night(0)
  var trip = night.begin(), guide = Guide { path: night.old_path }
  var camera = framing(trip, screen)
  while not trip.is_over() {
    trip.advance(guide.next_order(trip), longest_step)
    camera.drift_to(framing(trip, screen), longest_step)
    (zuri, first, last) = (trip.leader(), camera.to_ground(Vector {}), camera.to_ground(screen))
    if zuri.heading.cos() > 0.0 {
      expect last.x >= min(zuri.position.x + 400.0, night.land.size.x - 0.01)
    }

    expect camera.shows(zuri.position, -40.0)
    expect first.x > -0.01 and first.y > -0.01
    expect last.x < night.land.size.x + 0.01 and last.y < night.land.size.y + 0.01
  }
}

test "it still shows the two who are behind her, and what's ahead when she turns back" {
  screen = at(390.0, 844.0)
  var trip = trip_among([], 4)
  walk_for(edit trip, 14, heading_for(2000.0, 500.0))
  expect framing(trip, screen).shows(trip.herd[2].position, -40.0)
  walk_for(edit trip, 12, heading_for(100.0, 700.0))
  expect framing(trip, screen).shows(trip.leader().position - at(300.0, 0.0), 0.0)
}
