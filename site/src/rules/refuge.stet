// Where a startled calf runs.
import ./elephant { Elephant }
import ./land { Land }
import ./route { Route, is_open }
import ./vector { Vector }

// `adult` is her rank in the line.
pub data Refuge { adult: Size, route: Route }

// The adult with the shortest walk from `from`. One who's close by, but behind a fence, is as far
// off as the way round. Of two that are equally near, it's the one who walks first.
pub fn nearest(land: Land, herd: [Elephant], from: Vector) -> Refuge? {
  // The calf runs to a grown elephant, and no leg of its way there crosses a wire.
  claim if result is some(refuge) { leads_to_adult(refuge, land, herd, from) }

  // No adult that it has a route to is nearer, and it stays put only if there's none.
  claim every other in herd { is_no_better(other, result, land, from) }

  // It's never left alone while an adult is in plain sight, or there's a way round to one.
  claim every other in herd {
    if not other.member.is_calf and land.can_reach(from, other.position) { result is not none }
  }

  var best: Refuge? = none
  for index, elephant in herd {
    if elephant.member.is_calf { continue }
    route = land.route(from, elephant.position) else continue
    if best is some(known) and not (route.length < known.route.length) { continue }
    best = Refuge { adult: index, route }
  }

  best
}

spec fn leads_to_adult(refuge: Refuge, land: Land, herd: [Elephant], from: Vector) -> Bool {
  refuge.adult < herd.size
    and not herd[refuge.adult].member.is_calf
    and refuge.route.stops.size >= 2
    and identical(refuge.route.stops[0], from)
    and identical(refuge.route.end(), herd[refuge.adult].position)
    and is_open(refuge.route, land.fence)
}

spec fn is_no_better(other: Elephant, chosen: Refuge?, land: Land, from: Vector) -> Bool {
  if not other.member.is_calf and land.route(from, other.position) is some(route) {
    chosen is some(refuge) and not (route.length < refuge.route.length)
  }
}
