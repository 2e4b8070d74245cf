import ./vector { at }

fn route_in(fence: Fence, from: Vector, to: Vector) -> Route? {
  shortest(fence, turning_points(fence), from, to)
}

test "with nothing in the way, the route is straight" {
  route = route_in(Fence([]), at(0.0, 0.0), at(30.0, 40.0)) else panic("no route")
  expect route.length == 50.0 and route.next_stop() == at(30.0, 40.0)
}

test "a route goes round the nearer end of a fence" {
  fence = Fence([[at(0.0, 0.0), at(900.0, 0.0)]])
  route = route_in(fence, at(800.0, -50.0), at(800.0, 50.0)) else panic("no route")
  expect route.stops.size == 4 and route.next_stop().x > 900.0
  expect 280.0 < route.length < 320.0
}

test "there's no route into a closed field" {
  field = Fence([[at(0.0, 0.0), at(200.0, 0.0), at(200.0, 200.0), at(0.0, 200.0), at(0.0, 0.0)]])
  expect route_in(field, at(-50.0, 100.0), at(100.0, 100.0)) is none
  expect route_in(field, at(-50.0, 100.0), at(250.0, 100.0)) is not none
}

type Grid = Int where 0 <= it < 6
data Spot { column: Grid, row: Grid }

fn Spot.place(self) -> Vector { at(F64(@column) * 100.0, F64(@row) * 100.0) }

// Tries every leg again and again, until no distance gets any shorter.
fn plain_distance(fence: Fence, from: Vector, to: Vector) -> F64 {
  places = [from, to] + turning_points(fence)
  var distances = List.filled_by(places.size, i => if i == 0 { 0.0 } else { F64.infinity() })
  loop {
    before = copy distances
    for i, a in places {
      for j, b in places {
        through = distances[i] + a.distance_to(b)
        if through < distances[j] and fence.is_clear(a, b) { distances[j] = through }
      }
    }

    if distances == before { return distances[1] }
  }
}

test "the search finds as short a route as trying everything does" (
  sides: [(Spot, Spot); 6],
  start: Spot,
  goal: Spot,
) {
  fence = Fence(sides.map(side => [side.0.place(), side.1.place()]))
  (from, to) = (start.place() + at(31.0, 47.0), goal.place() + at(-43.0, 29.0))
  expected = plain_distance(fence, from, to)
  match route_in(fence, from, to) {
    some(route) => expect route.length.is_near(expected, 1e-6)
    none => expect expected == F64.infinity()
  }
}
