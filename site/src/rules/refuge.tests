import ./land { Field }
import ./vector { at }

const size = at(2000.0, 1000.0)
const calf = at(500.0, 500.0)

// Zuri is 60 units east of the calf, Neema is 300 west, and the other calf is nearest of all.
fn herd() -> List<Elephant> {
  [
    Elephant(:zuri, at(560.0, 500.0)),
    Elephant(:tumbo, calf),
    Elephant(:neema, at(200.0, 500.0)),
    Elephant(:pili, at(480.0, 500.0)),
  ]
}

fn chosen_on(land: Land) -> Int? { nearest(land, herd(), calf).map(refuge => Int(refuge.adult)) }

test "in the open, a calf picks the nearest adult and not another calf" {
  expect chosen_on(Land(size)) == 0
}

test "an adult just across a long fence loses to one who's further off on this side" {
  expect chosen_on(Land(size, rows: [[at(530.0, 200.0), at(530.0, 800.0)]])) == 2
}

test "an adult round the end of a short fence is still the nearest" {
  land = Land(size, rows: [[at(530.0, 470.0), at(530.0, 800.0)]])
  refuge = nearest(land, herd(), calf) else panic("no refuge")
  expect refuge.adult == 0 and refuge.route.next_stop().y < 470.0
}

// Squeezing past the post, it would be a walk of about 65.
test "the way round a post is measured wide of it, so an adult in plain sight can win" {
  land = Land(size, rows: [[at(515.0, 475.0), at(515.0, 955.0)]])
  for (gap, chosen) in [(115.0, 0), (125.0, 1)] {
    adults = [Elephant(:zuri, calf - at(gap, 0.0)), Elephant(:neema, calf + at(40.0, 0.0))]
    expect nearest(land, adults, calf).map(refuge => Int(refuge.adult)) == chosen
  }
}

test "a calf that's fenced off from every adult has nowhere to run" {
  corners: List<Vector> = [at(450.0, 450.0), at(530.0, 450.0), at(530.0, 550.0), at(450.0, 550.0)]
  expect chosen_on(Land(size, fields: [Field(:beans, corners)])) is none
}

test "a tie goes to the adult who walks first" {
  expect nearest(Land(size), herd(), at(380.0, 500.0))?.adult == 0
}
