// What a trip leaves behind it, from which the map is drawn.
import ./elephant { Elephant }
import ./family { Member }
import ./vector { Vector, toward }

pub table Mishap | noun: Str {
  nudged_a_wire  | "nudge"
  took_fright    | "fright"
  took_a_crop    | "melon"
}

pub data Incident { mishap: Mishap, member: Member, place: Vector, seconds: F64 }

// `body` is where the middle of the elephant was, and `foot` is the mark on the ground beside that.
pub data Footprint { member: Member, body: Vector, foot: Vector, heading: F64, seconds: F64 }

// Everything is in the order that it happened, and nothing is ever removed.
pub type Trail {
  pub readonly footprints: List<Footprint> = [],
  pub readonly incidents: List<Incident> = [],
  strides: Map<Member, Int> = Map(),
}

pub fn Trail.new() -> Trail { Trail {} }

pub fn stride_of(member: Member) -> F64 { member.radius * 0.9 }

pub fn Trail.strides_by(self, member: Member) -> Int { @strides.get(member) else 0 }

// Adds a footprint if the elephant has finished another stride, with its left and right in turn.
pub fn Trail.track(edit self, elephant: Elephant, seconds: F64) {
  claim identical(@footprints[..old @footprints.size], (old @footprints)[..])

  (member, body, heading) = (elephant.member, elephant.position, elephant.heading)
  strides = @strides_by(member)
  if elephant.distance_walked < F64(strides + 1) * stride_of(member) { return }
  side = if strides % 2 == 0 { -1.0 } else { 1.0 }
  foot = body + toward(heading).right() * (side * member.radius * 0.36)
  @footprints.push(Footprint { member, body, foot, heading, seconds })
  @strides[member] = strides + 1
}

pub fn Trail.note(edit self, incident: Incident) { @incidents.push(incident) }

pub fn Trail.count(self, mishap: Mishap, member: Member) -> Size {
  @incidents.count(incident => incident.mishap == mishap and incident.member == member)
}
