// Finding a way to walk from one place to another without crossing a fence.
import ./fence { Fence }
import ./vector { Vector, toward }

// A route passes this far from a corner post. That clears a calf, but only just clears an adult.
const berth = 34.0

// A walk in straight legs, from its first stop to its last.
pub type Route { pub readonly stops: List<Vector>, pub readonly length: F64 }
  claim @stops.size >= 1 and identical(@length, sum_of_legs(@stops))

spec fn sum_of_legs(stops: [Vector]) -> F64 {
  if stops.size < 2 { return 0.0 }
  last = stops.size - 1
  sum_of_legs(stops[..last]) + stops[last - 1].distance_to(stops[last])
}

pub fn Route.end(self) -> Vector { @stops[@stops.size - 1] }

fn Route.on_to(self, place: Vector, fence: Fence) -> Route {
  proved require is_open(self, fence) and fence.is_clear(@end(), place)
  claim is_open(result, fence) and identical(result.stops, @stops + [place])

  Route { stops: @stops + [place], length: @length + @end().distance_to(place) }
}

// Where to walk first.
pub fn Route.next_stop(self) -> Vector { @stops[1] }

pub spec fn is_open(route: Route, fence: Fence) -> Bool {
  every i in 1..route.stops.size { fence.is_clear(route.stops[i - 1], route.stops[i]) }
}

// The places to turn on the way round a fence: two beyond each corner, and each loose end.
pub fn turning_points(fence: Fence) -> List<Vector> {
  var points = List<Vector>()
  for index, post in fence.posts {
    var outward = Vector {}
    for wire in fence.wires {
      if wire.ends_at(index) { outward += (post - wire.hive()).with_length(1.0) }
    }

    // The wires of a straight run pull in opposite directions, and cancel.
    if outward.length() < 0.05 { continue }
    for swing in [-0.7, 0.7] { points.push(post + toward(outward.angle() + swing) * berth) }
  }

  points
}

// The shortest route that turns only at `points`, if there is one. This is an A* search.
pub fn shortest(fence: Fence, points: [Vector], from: Vector, to: Vector) -> Route? {
  claim if result is some(route) {
    route.stops.size >= 2
      and is_open(route, fence)
      and identical(route.stops[0], from)
      and identical(route.end(), to)
  }

  claim if fence.is_clear(from, to) { result is some(route) and identical(route.stops, [from, to]) }

  // It gives up only if there's no way at all, however many turns it would take.
  claim if result is none {
    every turns: List<Size> { not is_a_way(fence, points, from, turns, to) }
  }

  var route = Route { stops: [from], length: 0.0 }
  var best = List<Route?>.filled(points.size, none)
  var is_settled = List.filled(points.size, false)
  while not fence.is_clear(route.end(), to) {
    invariant is_open(route, fence) and identical(route.stops[0], from)
    invariant every known in best { sets_out(known, fence, from) }
    invariant best.size == points.size and is_settled.size == points.size
    invariant every i, known in best {
      if known is some(way) { identical(way.end(), points[i]) }
    }

    invariant identical(route.end(), from) or is_explored(from, fence, points, is_settled, best, to)
    invariant every i, point in points {
      if is_settled[i] {
        identical(route.end(), point) or is_explored(point, fence, points, is_settled, best, to)
      }
    }

    for index, point in points {
      length = route.length + route.end().distance_to(point)
      if is_settled[index] or (best[index] is some(known) and known.length <= length) { continue }
      if fence.is_clear(route.end(), point) { best[index] = route.on_to(point, fence) }
    }

    next = most_promising(best, to) else {
      prove every turns: List<Size> { not is_a_way(fence, points, from, turns, to) } by {
        stays_among_the_settled(fence, points, from, turns, is_settled, best, to)
      }

      return none
    }

    is_settled[next] = true
    route = try best[next].take()
  }

  route.on_to(to, fence)
}

spec fn sets_out(known: Route?, fence: Fence, from: Vector) -> Bool {
  if known is some(route) { is_open(route, fence) and identical(route.stops[0], from) }
}

// Whether one can walk straight from `from` to each of these points in turn, and then to `to`.
pub spec fn is_a_way(
  fence: Fence,
  points: [Vector],
  from: Vector,
  turns: [Size],
  to: Vector,
) -> Bool {
  turn = turns.first() else return fence.is_clear(from, to)
  turn < points.size
    and fence.is_clear(from, points[turn])
    and is_a_way(fence, points, points[turn], turns[1..], to)
}

// The goal can't be seen from here, and the search has a route to every point that can.
spec fn is_explored(
  place: Vector,
  fence: Fence,
  points: [Vector],
  is_settled: [Bool],
  best: [Route?],
  to: Vector,
) -> Bool {
  not fence.is_clear(place, to) and every i, point in points {
    if fence.is_clear(place, point) { is_settled[i] or best[i] is not none }
  }
}

// Once there are no routes left to try, each leg leads from one explored place to another.
proof fn stays_among_the_settled(
  fence: Fence,
  points: [Vector],
  from: Vector,
  turns: [Size],
  is_settled: [Bool],
  best: [Route?],
  to: Vector,
) {
  require best.size == points.size and is_settled.size == points.size
  require every known in best { known is none }
  require is_explored(from, fence, points, is_settled, best, to)
  require every i, point in points {
    if is_settled[i] { is_explored(point, fence, points, is_settled, best, to) }
  }

  claim not is_a_way(fence, points, from, turns, to)

  if turns.first() is some(turn) and turn < points.size and fence.is_clear(from, points[turn]) {
    stays_among_the_settled(fence, points, points[turn], turns[1..], is_settled, best, to)
  }
}

fn most_promising(routes: [Route?], to: Vector) -> Int? {
  claim if result is some(index) {
    routes[index] is not none
  } else {
    every known in routes { known is none }
  }

  var found: Int? = none, lowest = F64.infinity()
  for index, candidate in routes {
    route = candidate else continue
    estimate = route.length + route.end().distance_to(to)
    if found is none or estimate < lowest {
      found = index
      lowest = estimate
    }
  }

  found
}
