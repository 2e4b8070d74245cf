import ./walks { guided }

test "farms laid out by chance can be passed quietly, but rumbling all the way misses the sunrise" {
  set_time_limit(3m)
  chance = night(each(0..40))
  trip = guided(chance, chance.old_path)
  expect trip.is_over() and trip.trail.incidents.is_empty() and trip.seconds > F64(chance.sunrise)
}

test "hurrying beats the sunrise" {
  chance = night(each(0..5))
  trip = guided(chance, chance.old_path.map(leg => Leg { ..leg, is_rumbling: false }))
  expect trip.is_over() and trip.seconds < F64(chance.sunrise) - 10.0
}

test "any seed leaves the middle of the open lanes clear, and the shore free of fences" (
  seed: Int,
) {
  chance = night(seed)
  stops = [chance.start] + chance.old_path.map(leg => leg.to)
  for i in 1..stops.size { expect chance.land.fence.is_clear(stops[i - 1], stops[i]) }
  for post in chance.land.fence.posts { expect post.x < chance.land.bank_at(post.y) - 190.0 }
}
