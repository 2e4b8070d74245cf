// What a trip leaves behind it, from which the map is drawn.
import ./elephant { Elephant }
import ./family { Member }
import ./vector { Vector, toward }

pub table Mishap | noun: Str {
  nudged_a_wire  | "nudge"
  took_fright    | "fright"
  took_a_melon   | "melon"
  was_seen       | "sighting"
}

pub data Incident { mishap: Mishap, member: Member, place: Vector, seconds: F64 }

// `body` is where the middle of the elephant was, and `foot` is the mark on the ground beside that.
pub data Footprint { member: Member, body: Vector, foot: Vector, heading: F64, seconds: F64 }

// Everything is in the order that it happened, and nothing is ever removed.
pub type Trail {
  pub readonly footprints: List<Footprint> = [],
  pub readonly incidents: List<Incident> = [],
  strides: Map<Member, Int> = Map(),
}
  // Each stride that's counted has its footprint.
  claim every member: Member {
    (@strides.get(member) else 0) == @footprints.count(print => print.member == member)
  }

pub fn Trail.new() -> Trail { Trail {} }

pub fn stride_of(member: Member) -> F64 { member.radius * 0.9 }

pub fn Trail.strides_by(self, member: Member) -> Int { @strides.get(member) else 0 }

// The elephant hasn't finished a stride that has no footprint.
pub spec fn Trail.is_up_to_date_with(self, elephant: Elephant) -> Bool {
  not (elephant.distance_walked
    >= F64(@strides_by(elephant.member) + 1) * stride_of(elephant.member))
}

// No footprint has been lost or moved, and each new one is where one of the herd now stands.
pub spec fn Trail.goes_on_from(self, before: Trail, herd: [Elephant], seconds: F64) -> Bool {
  kept = before.footprints.size
  @footprints.size >= kept
    and (every i in 0..kept { identical(@footprints[i], before.footprints[i]) })
    and every i in kept..@footprints.size {
      any elephant in herd { is_left_by(@footprints[i], elephant, seconds) }
    }
}

// Only the incidents may differ.
pub spec fn Trail.has_the_tracks_of(self, other: Trail) -> Bool {
  identical(@footprints, other.footprints) and identical(@strides, other.strides)
}

spec fn is_left_by(print: Footprint, elephant: Elephant, seconds: F64) -> Bool {
  print.member == elephant.member
    and identical(print.body, elephant.position)
    and identical(print.seconds, seconds)
}

pub fn Trail.track_all(edit self, herd: [Elephant], seconds: F64) {
  proved require every i, elephant in herd { Int(elephant.member) == i }
  claim @goes_on_from(old self, herd, seconds)
  claim every elephant in herd { @is_up_to_date_with(elephant) }

  for elephant in herd { @track(elephant, seconds) }
}

// Adds a footprint for each stride that the elephant has finished, with its left and right in turn.
fn Trail.track(edit self, elephant: Elephant, seconds: F64) {
  claim identical(@footprints[..old @footprints.size], (old @footprints)[..])
  claim every i in (old @footprints.size)..@footprints.size {
    is_left_by(@footprints[i], elephant, seconds)
  }

  claim @is_up_to_date_with(elephant)
  claim every other: Member {
    other == elephant.member or @strides_by(other) == old @strides_by(other)
  }

  (member, body, heading) = (elephant.member, elephant.position, elephant.heading)
  while elephant.distance_walked >= F64(@strides_by(member) + 1) * stride_of(member) {
    strides = @strides_by(member)
    side = if strides % 2 == 0 { -1.0 } else { 1.0 }
    foot = body + toward(heading).right() * (side * member.radius * 0.36)
    @footprints.push(Footprint { member, body, foot, heading, seconds })
    @strides[member] = strides + 1
  }
}

pub fn Trail.note(edit self, mishap: Mishap, elephant: Elephant, seconds: F64) {
  @incidents.push(Incident { mishap, member: elephant.member, place: elephant.position, seconds })
}

pub fn Trail.count(self, mishap: Mishap, member: Member) -> Size {
  @incidents.count(incident => incident.mishap == mishap and incident.member == member)
}

pub fn Trail.sightings(self) -> Size { @incidents.count(incident => incident.mishap == :was_seen) }
