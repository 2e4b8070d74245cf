// Skipping to the map, by walking the rest of a trip at once.
import ./trip { Order, Trip, longest_step }
import ./vector { at }

// This is five minutes of the trip. No family is known to need even one, but if someone were ever
// stuck, waiting without end would freeze the page.
const most_steps = 9000

pub fn is_allowed(trip: Trip) -> Bool { trip.land.is_at_water(trip.leader().position) }

// The trip as it ends if the player lets go of everything now.
pub fn to_the_end(trip: Trip) -> Trip? {
  if not is_allowed(trip) { return none }
  var rest = copy trip
  for _ in 0..most_steps {
    if rest.is_over() { return rest }
    rest.advance(wait_in_the_river(rest), longest_step)
  }

  none
}

// Zuri is slow to stop, and the trip would never end if she came to rest on the bank.
fn wait_in_the_river(trip: Trip) -> Order {
  leader = trip.leader().position
  if trip.land.is_at_water(leader) { Order {} } else { Order { aim: leader + at(200.0, 0.0) } }
}
