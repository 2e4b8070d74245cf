import ./vector { at }

fn walled_land() -> Land {
  Land(at(2000.0, 1000.0), rows: [[at(600.0, 20.0), at(600.0, 980.0)]])
}

// In steps of a tenth of a second.
fn head_for(edit elephant: Elephant, aim: Vector, agility: Agility, time: Duration) {
  land = walled_land()
  for _ in 0..time.ms() / 100 {
    elephant.walk(land, Intent { aim, speed: 70.0 }, agility, Vector {}, 0.1)
  }
}

test "a ponderous elephant takes over a second to get going, and three to turn round" {
  var zuri = Elephant(:zuri, at(200.0, 500.0))
  head_for(edit zuri, at(9000.0, 500.0), ponderous, 1s)
  expect zuri.speed.is_near(52.0, 0.01)
  head_for(edit zuri, at(-9000.0, 501.0), ponderous, 2s)
  expect zuri.heading.is_near(2.1, 0.01)
  head_for(edit zuri, at(-9000.0, 501.0), ponderous, 1100ms)
  expect zuri.heading.is_near(3.14, 0.02)
}

test "an elephant that walks into a wire slides along it, and never gets through" {
  var pili = Elephant(:pili, at(500.0, 300.0))
  expect pili.touched_wire(walled_land()) is none
  head_for(edit pili, at(900.0, 700.0), nimble, 6s)
  expect pili.position.x.is_near(600.0 - 14.0 * 0.8, 0.01) and pili.position.y > 500.0
  expect pili.touched_wire(walled_land()) is not none
}

test "one long stride doesn't jump a wire" {
  var dogo = Elephant(:dogo, at(500.0, 300.0))
  dogo.walk(walled_land(), Intent { aim: at(900.0, 300.0), speed: 90.0 }, nimble, Vector {}, 3.0)
  expect dogo.position == at(500.0, 300.0)
}
