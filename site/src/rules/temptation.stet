// The ripe melons that grow within a trunk's length of the lanes.
import ./elephant { Elephant, Intent }
import ./vector { Vector }

// A follower can't think about food while the leader's rumble is stronger than this.
pub const commanding_hush = 0.5

const sidling_speed = 58.0

pub data Melon { place: Vector, is_taken: Bool = false }

// A calf smells a melon from further off than an adult does.
fn lure_range(elephant: Elephant) -> F64 {
  if elephant.member.is_calf { 140.0 } else { 112.0 }
}

fn out_of_reach_by(elephant: Elephant, place: Vector) -> F64 {
  elephant.position.distance_to(place) - (elephant.member.radius * 1.5 + 36.0)
}

pub fn is_within_reach(elephant: Elephant, place: Vector) -> Bool {
  out_of_reach_by(elephant, place) < 0.0
}

// The nearest melon that's close enough to tempt it.
pub fn noticed(elephant: Elephant, melons: [Melon]) -> Int? {
  var found: Int? = none, nearest = lure_range(elephant)
  for index, melon in melons {
    distance = elephant.position.distance_to(melon.place)
    if not melon.is_taken and distance < nearest {
      found = index
      nearest = distance
    }
  }

  found
}

// It slows as it gets close, so that a careful thief needn't touch the wire.
pub fn sidle(elephant: Elephant, melon: Melon) -> Intent {
  speed = (out_of_reach_by(elephant, melon.place) * 3.0 + 12.0).clamp(0.0, sidling_speed)
  Intent { aim: melon.place, speed }
}
