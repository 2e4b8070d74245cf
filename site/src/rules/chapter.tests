import ./segment { Segment }
import ./vector { Vector }
import ./walks { by_hand }

fn has_a_wire_at(night: Night, place: Vector) -> Bool {
  night.land.fence.wires.any(wire => wire.line.distance_to(place) < 2.0)
}

// Wires that cross without a post would look joined, and yet pass no nudge. Wires that stop just
// short of each other would too.
fn check_the_joins(night: Night) {
  wires = night.land.fence.wires
  for i, wire in wires {
    for other in wires[..i] {
      expect wire.shares_a_post_with(other) == (gap_between(wire.line, other.line) < 12.0)
    }
  }
}

fn gap_between(a: Segment, b: Segment) -> F64 {
  if a.crosses(b) { return 0.0 }
  min(
    min(a.distance_to(b.from), a.distance_to(b.to)),
    min(b.distance_to(a.from), b.distance_to(a.to)),
  )
}

fn check_the_boundaries(night: Night) {
  for field in night.land.fields {
    for i, corner in field.corners {
      next = field.corners[(i + 1) % field.corners.size]
      for share in 0..40 {
        expect has_a_wire_at(night, corner.blend(next, F64(share) / 40.0))
      }
    }
  }
}

test "on every night, fields are wired all round, and wires share a post just where they meet" {
  night = each(by_hand).night(0)
  check_the_joins(night)
  check_the_boundaries(night)
}

test "so it is on uncharted farms" (seed: Int) {
  night = Chapter.uncharted.night(seed)
  check_the_joins(night)
  check_the_boundaries(night)
}
