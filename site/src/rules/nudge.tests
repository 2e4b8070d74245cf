import ./fence { Fence }
import ./segment { Segment }
import ./vector { Vector, at }

test "a nudge runs both ways along a row, and fades out" {
  row = Fence([[at(0.0, 0.0), at(720.0, 0.0)]])
  expect spread(row.wires, 2, 50) == [20, 35, 50, 35, 20, 5, 0, 0]
}

test "a nudge doesn't jump a gap, however narrow" {
  rows = Fence([[at(0.0, 0.0), at(180.0, 0.0)], [at(183.0, 0.0), at(363.0, 0.0)]])
  expect spread(rows.wires, 1, 100) == [85, 100, 0, 0]
}

test "a nudge takes the shorter way round a field, and every branch at a junction" {
  corners: List<Vector> = [at(0.0, 0.0), at(90.0, 0.0), at(90.0, 90.0), at(0.0, 90.0), at(0.0, 0.0)]
  farm = Fence([corners, [at(90.0, 0.0), at(270.0, 0.0)]])
  expect spread(farm.wires, 0, 60) == [60, 45, 30, 45, 45, 30]
}

type FewPosts = Int where 0 <= it < 12

test "any tangle of wires matches a count of the posts passed" (
  ends: List<(FewPosts, FewPosts)>,
  strength: Strength,
) {
  line = Segment { from: Vector {}, to: Vector {} }
  pairs = [(0, 1)] + ends.map(pair => (Int(pair.0), Int(pair.1)))
  wires = pairs.map(pair => Wire { first_post: pair.0, last_post: pair.1, line })

  // This is how many posts a nudge to the first wire has passed, once it's past each one.
  var passed = List.filled_by(12, post => if post <= 1 { 1 } else { 99 })
  for _ in 0..12 {
    for (a, b) in pairs {
      passed[a] = min(passed[a], passed[b] + 1)
      passed[b] = min(passed[b], passed[a] + 1)
    }
  }

  felt = spread(wires, 0, strength)
  expect felt[0] == strength
  for i in 1..pairs.size {
    expect felt[i] == max(0, strength - 15 * min(passed[pairs[i].0], passed[pairs[i].1]))
  }
}
