// Skipping to the map, by walking the rest of a trip at once.
import ./trip { Order, Trip, longest_step }
import ./vector { at }

// This is five minutes of the trip. No family is known to need even one, but if someone were ever
// stuck, waiting without end would freeze the page.
const most_steps = 9000

pub fn is_allowed(trip: Trip) -> Bool {
  claim result == is_zuri_at_the_water(trip)

  trip.land.is_at_water(trip.leader().position)
}

// The trip as it ends if the player lets go of everything now.
pub fn to_the_end(trip: Trip) -> Trip? {
  claim if result is not none { is_zuri_at_the_water(trip) }

  // Nobody is left behind.
  claim if result is some(end) {
    end.herd.size == trip.herd.size
      and every elephant in end.herd { trip.land.is_at_water(elephant.position) }
  }

  // A skip is no way to hide what has happened.
  claim if result is some(end) { forgets_nothing(trip, end) }

  if not is_allowed(trip) { return none }
  var rest = copy trip
  for _ in 0..most_steps {
    if rest.is_over() { return rest }
    rest.advance(wait_in_the_river(rest), longest_step)
  }

  none
}

// Zuri is slow to stop, and the trip would never end if she came to rest on the bank.
fn wait_in_the_river(trip: Trip) -> Order {
  leader = trip.leader().position
  if trip.land.is_at_water(leader) { Order {} } else { Order { aim: leader + at(200.0, 0.0) } }
}

spec fn is_zuri_at_the_water(trip: Trip) -> Bool {
  any elephant in trip.herd {
    elephant.member == :zuri and trip.land.is_at_water(elephant.position)
  }
}

spec fn forgets_nothing(before: Trip, after: Trip) -> Bool {
  after.hives.size == before.hives.size
    and after.melons.size == before.melons.size
    and after.trail.footprints.size >= before.trail.footprints.size
    and (every i, hive in before.hives {
      if hive.is_disturbed() { after.hives[i].is_disturbed() }
    })
    and (every i, melon in before.melons {
      if melon.is_taken { after.melons[i].is_taken }
    })
    and every i, print in before.trail.footprints { identical(after.trail.footprints[i], print) }
}
