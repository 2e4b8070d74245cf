import ./vector { Vector }

// A straight line between two points, such as a wire or a step.
pub data Segment { from: Vector, to: Vector }

// The sides of a closed outline, of which the last goes back to the first corner.
pub fn sides_of(corners: [Vector]) -> List<Segment> {
  List.filled_by(corners.size, i => Segment {
    from: corners[i],
    to: corners[(i + 1) % corners.size],
  })
}

pub fn Segment.middle(self) -> Vector { @from.blend(@to, 0.5) }

// Touching counts as crossing, so that nothing slips through the post where two wires meet.
pub fn Segment.crosses(self, other: Segment) -> Bool {
  spans_overlap(@from.x, @to.x, other.from.x, other.to.x)
    and spans_overlap(@from.y, @to.y, other.from.y, other.to.y)
    and @side_of(other.from) * @side_of(other.to) <= 0.0
    and other.side_of(@from) * other.side_of(@to) <= 0.0
}

fn spans_overlap(a: F64, b: F64, c: F64, d: F64) -> Bool {
  min(a, b) <= max(c, d) and min(c, d) <= max(a, b)
}

// This is positive on the segment's right, negative on its left, and zero in line with it.
pub fn Segment.side_of(self, point: Vector) -> F64 {
  (@to.x - @from.x) * (point.y - @from.y) - (@to.y - @from.y) * (point.x - @from.x)
}

pub fn Segment.nearest_to(self, point: Vector) -> Vector {
  along = @to - @from
  if along == Vector {} { return @from }
  @from + along * ((point - @from).dot(along) / along.dot(along)).clamp(0.0, 1.0)
}

pub fn Segment.distance_to(self, point: Vector) -> F64 { @nearest_to(point).distance_to(point) }

// A quick test, which is true of every segment within `range` of the point, and of a few others.
pub fn Segment.may_be_within(self, range: F64, point: Vector) -> Bool {
  spans_overlap(@from.x, @to.x, point.x - range, point.x + range)
    and spans_overlap(@from.y, @to.y, point.y - range, point.y + range)
}
