import ./night { Guide }
import ./outcome
import ./trip { Order, longest_step }
import ./walks { guided, hurrying }

test "farms laid out by chance can be passed quietly, but rumbling all the way misses the sunrise" {
  set_time_limit(3m)
  chance = night(each(0..40))
  trip = guided(chance, chance.old_path)
  expect trip.is_over() and trip.trail.incidents.is_empty() and trip.seconds > F64(chance.sunrise)
}

test "hurrying beats the sunrise" {
  chance = night(each(0..5))
  trip = guided(chance, hurrying(chance).path)
  expect trip.is_over() and trip.seconds < F64(chance.sunrise) - 10.0
}

// Follows the old path, and rumbles only within `care` of a turn, or to call someone off a melon.
fn earns_four_stars(chance: Night, care: F64) -> Bool {
  var trip = chance.begin(), guide = Guide { path: chance.old_path }
  hazards = chance.old_path[..chance.old_path.size - 1].map(leg => leg.to)
  while not trip.is_over() and trip.seconds < F64(chance.sunrise) {
    is_rumbling = hazards.any(place => place.distance_to(trip.leader().position) < care)
      or trip.herd.any(elephant => elephant.mind.mood is :tempted(_))
    trip.advance(Order { ..guide.next_order(trip), is_rumbling }, longest_step)
  }

  outcome.of(trip, chance.sunrise).map(result => result.stars().size) == 4
}

test "rumbling only where it's needed earns four stars" {
  set_time_limit(3m)
  chance = night(each(0..40))
  expect [150.0, 220.0, 300.0, 100.0].any(care => earns_four_stars(chance, care))
}

test "any seed leaves the middle of the open lanes clear, and the shore free of fences" (
  seed: Int,
) {
  chance = night(seed)
  stops = [chance.start] + chance.old_path.map(leg => leg.to)
  for i in 1..stops.size { expect chance.land.fence.is_clear(stops[i - 1], stops[i]) }
  for post in chance.land.fence.posts { expect post.x < chance.land.bank_at(post.y) - 190.0 }
}

// A lane is 216 wide, so a field that's 150 to one side of the old path borders on it.
fn passes_a_homestead(chance: Night) -> Bool {
  stops = [chance.start] + chance.old_path.map(leg => leg.to)
  homesteads = chance.land.homesteads()
  for i in 1..stops.size {
    middle = stops[i - 1].blend(stops[i], 0.5)
    aside = (stops[i] - stops[i - 1]).right().with_length(150.0)
    if homesteads.any(field => field.contains(middle + aside) or field.contains(middle - aside)) {
      return true
    }
  }

  false
}

test "there's always a homestead beside the way through" {
  for seed in 0..500 { expect passes_a_homestead(night(seed)) }
}
