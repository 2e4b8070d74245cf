import ./vector { at }

// The points of a 4 by 4 grid are numbered in rows.
fn grid_segment(from: Int, to: Int) -> Segment {
  Segment { from: at(F64(from % 4), F64(from / 4)), to: at(F64(to % 4), F64(to / 4)) }
}

// Solves for the point where the two lines meet, in whole numbers, so nothing is rounded.
fn meet_exactly(a: Int, b: Int, c: Int, d: Int) -> Bool {
  (first_x, first_y) = (b % 4 - a % 4, b / 4 - a / 4)
  (second_x, second_y) = (d % 4 - c % 4, d / 4 - c / 4)
  (gap_x, gap_y) = (c % 4 - a % 4, c / 4 - a / 4)
  whole = first_x * second_y - first_y * second_x
  if whole == 0 {
    return lies_on(a, c, d) or lies_on(b, c, d) or lies_on(c, a, b) or lies_on(d, a, b)
  }

  shares = [gap_x * second_y - gap_y * second_x, gap_x * first_y - gap_y * first_x]
  shares.all(share => 0 <= share * whole <= whole * whole)
}

// No segment on the grid passes through a grid point except at a half or a third of its length.
fn lies_on(point: Int, from: Int, to: Int) -> Bool {
  [0, 2, 3, 4, 6].any(sixths => {
    6 * (point % 4) == (6 - sixths) * (from % 4) + sixths * (to % 4)
      and 6 * (point / 4) == (6 - sixths) * (from / 4) + sixths * (to / 4)
  })
}

test "every pair of segments on a grid crosses just when exact arithmetic says so" {
  for pair in 0..65536 {
    (a, b, c, d) = (pair % 16, pair / 16 % 16, pair / 256 % 16, pair / 4096)
    expect grid_segment(a, b).crosses(grid_segment(c, d)) == meet_exactly(a, b, c, d)
  }
}

type Coordinate = Int where 0 <= it <= 3000

// The grid is stretched and sheared, which changes no crossing, until it's as large as a land.
test "so does a pair that's as long as a route's legs, or far from the origin" (
  corner: (Coordinate, Coordinate),
  stretch: (Coordinate, Coordinate),
  shear: Coordinate,
) {
  for pair in 0..65536 by 37 {
    ends = [pair % 16, pair / 16 % 16, pair / 256 % 16, pair / 4096]
    places = ends.map(end => {
      x = corner.0 + end % 4 * (stretch.0 + 1) + end / 4 * shear
      at(F64(x), F64(corner.1 + end / 4 * (stretch.1 + 1))) / 4.0
    })

    (first, second) =
      (Segment { from: places[0], to: places[1] }, Segment { from: places[2], to: places[3] })
    expect first.crosses(second) == meet_exactly(ends[0], ends[1], ends[2], ends[3])
  }
}

test "the nearest point is beside the segment, or else one of its ends" {
  wire = Segment { from: at(0.0, 0.0), to: at(10.0, 0.0) }
  expect wire.nearest_to(at(5.0, 3.0)) == at(5.0, 0.0)
  expect wire.distance_to(at(13.0, 4.0)) == 5.0
  expect wire.nearest_to(at(-2.0, 1.0)) == at(0.0, 0.0)
  expect grid_segment(5, 5).nearest_to(at(9.0, 9.0)) == at(1.0, 1.0)
}

test "the quick test misses no segment that's in range" {
  (from, to) = (each(0..16), each(0..16))
  for point in 0..16 {
    (segment, place) = (grid_segment(from, to), grid_segment(point, point).from)
    if segment.distance_to(place) <= 1.5 { expect segment.may_be_within(1.5, place) }
  }
}
