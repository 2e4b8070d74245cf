// What a trip leaves behind it, from which the map is drawn.
import ./family { Member }
import ./vector { Vector }

pub type Mishap = nudged_a_wire | took_fright | took_a_crop

pub data Incident { mishap: Mishap, member: Member, place: Vector, seconds: F64 }

// Everything is in the order that it happened, and nothing is ever removed.
pub type Trail { pub readonly incidents: List<Incident> = [] }

pub fn Trail.new() -> Trail { Trail {} }

pub fn Trail.note(edit self, incident: Incident) { @incidents.push(incident) }

pub fn Trail.count(self, mishap: Mishap, member: Member) -> Size {
  @incidents.count(incident => incident.mishap == mishap and incident.member == member)
}
