// Finding a way to walk from one place to another without crossing a fence.
import ./fence { Fence }
import ./vector { Vector, toward }

// A route passes this far from a corner post. That clears a calf, but only just clears an adult.
const berth = 34.0

// A walk in straight legs, from its first stop to its last.
pub type Route { pub readonly stops: List<Vector>, pub readonly length: F64 }
  claim @stops.size >= 1

pub fn Route.end(self) -> Vector { @stops[@stops.size - 1] }

fn Route.on_to(self, place: Vector, fence: Fence) -> Route {
  proved require is_open(self, fence) and fence.is_clear(@end(), place)
  claim is_open(result, fence) and identical(result.stops, @stops + [place])

  Route { stops: @stops + [place], length: @length + @end().distance_to(place) }
}

// Where to walk first.
pub fn Route.next_stop(self) -> Vector { @stops[min(1, @stops.size - 1)] }

pub spec fn is_open(route: Route, fence: Fence) -> Bool {
  every i in 1..route.stops.size { fence.is_clear(route.stops[i - 1], route.stops[i]) }
}

// The places to turn on the way round a fence: two beyond each corner, and each loose end.
pub fn turning_points(fence: Fence) -> List<Vector> {
  var points = List<Vector>()
  for index, post in fence.posts {
    var outward = Vector {}
    for wire in fence.wires {
      if wire.ends_at(index) { outward += (post - wire.hive()).with_length(1.0) }
    }

    // The wires of a straight run pull in opposite directions, and cancel.
    if outward.length() < 0.05 { continue }
    for swing in [-0.7, 0.7] { points.push(post + toward(outward.angle() + swing) * berth) }
  }

  points
}

// The shortest route that turns only at `points`, if there is one. This is an A* search.
pub fn shortest(fence: Fence, points: [Vector], from: Vector, to: Vector) -> Route? {
  claim if result is some(route) {
    route.stops.size >= 2
      and is_open(route, fence)
      and identical(route.stops[0], from)
      and identical(route.end(), to)
  }

  claim if fence.is_clear(from, to) { result is some(route) and identical(route.stops, [from, to]) }

  var route = Route { stops: [from], length: 0.0 }
  var best = List<Route?>.filled(points.size, none)
  var is_settled = List.filled(points.size, false)
  while not fence.is_clear(route.end(), to) {
    invariant is_open(route, fence) and identical(route.stops[0], from)
    invariant every known in best { sets_out(known, fence, from) }

    for index, point in points {
      length = route.length + route.end().distance_to(point)
      if is_settled[index] or (best[index] is some(known) and known.length <= length) { continue }
      if fence.is_clear(route.end(), point) { best[index] = route.on_to(point, fence) }
    }

    next = try most_promising(best, to)
    is_settled[next] = true
    route = try best[next].take()
  }

  route.on_to(to, fence)
}

spec fn sets_out(known: Route?, fence: Fence, from: Vector) -> Bool {
  if known is some(route) { is_open(route, fence) and identical(route.stops[0], from) }
}

fn most_promising(routes: [Route?], to: Vector) -> Int? {
  var found: Int? = none, lowest = F64.infinity()
  for index, candidate in routes {
    route = candidate else continue
    estimate = route.length + route.end().distance_to(to)
    if estimate < lowest {
      found = index
      lowest = estimate
    }
  }

  found
}
