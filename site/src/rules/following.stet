// How each elephant keeps in line. `hush` is how strongly the leader is rumbling,
// from 0 to 1.
import ./elephant { Elephant, Intent }
import ./land { Land }
import ./vector { Vector, at, toward }

pub const walking_speed = 76.0
const rumbling_speed = 36.0
const catching_up_speed = 112.0

// The leader stops when she's this close to her aim.
pub const arrival_range = 30.0

// Left to itself, a follower dawdles this much further back than it needs to.
const slack = 44.0

// There are no fences this near the river, so the line can break up.
const shore_width = 190.0
const drinking_space = 62.0

pub fn lead(leader: Elephant, aim: Vector?, hush: F64) -> Intent {
  goal = aim else return leader.stand_still()
  distance = leader.position.distance_to(goal)
  if distance < arrival_range { return leader.stand_still() }
  pace = walking_speed + (rumbling_speed - walking_speed) * hush
  Intent { aim: goal, speed: min(pace, distance) }
}

// A follower heads for where the one ahead is now, and not for where it has been. That's what takes
// it inside every turn, and the further back it hangs, the more it cuts off.
pub fn track(land: Land, follower: Elephant, ahead: Elephant, hush: F64) -> Intent {
  gap = follower.member.close_behind(ahead.member) + slack * (1.0 - hush)
  lag = follower.position.distance_to(ahead.position) - gap
  speed = (ahead.speed + lag * 2.2).clamp(0.0, catching_up_speed)
  if not land.fence.is_clear(follower.position, ahead.position) {
    return go_round(land, follower, ahead.position, max(speed, walking_speed))
  }

  shortcut = toward(ahead.heading) * (follower.member.cheek * (1.0 - hush))
  Intent { aim: ahead.position + shortcut, speed }
}

fn go_round(land: Land, follower: Elephant, goal: Vector, speed: F64) -> Intent {
  route = land.route(follower.position, goal) else return follower.stand_still()
  Intent { aim: route.next_stop(), speed }
}

// Once the leader is in the river, the others fan out on either side of her as they come down.
pub fn drink(land: Land, herd: [Elephant], rank: Size) -> Intent? {
  (leader, follower) = (herd[0].position, herd[rank].position)
  if not land.is_at_water(leader) or not land.is_at_water(follower + at(shore_width, 0.0)) {
    return none
  }

  side = if rank % 2 == 0 { 1.0 } else { -1.0 }
  y = land.confine(leader + at(0.0, side * F64((rank + 1) / 2) * drinking_space)).y
  spot = at(land.bank_at(y) + 60.0, y)
  if follower.distance_to(spot) < 14.0 { return herd[rank].stand_still() }
  Intent { aim: spot, speed: walking_speed }
}

// How the others push an elephant aside when they stand too close. Nobody pushes the leader.
pub fn jostle(herd: [Elephant], rank: Size) -> Vector {
  var shove = Vector {}
  if rank == 0 { return shove }
  for other in herd {
    away = herd[rank].position - other.position
    overlap = (herd[rank].member.radius + other.member.radius) * 1.1 - away.length()
    if overlap > 0.0 { shove += away.with_length(min(overlap * 5.0, 70.0)) }
  }

  shove
}
