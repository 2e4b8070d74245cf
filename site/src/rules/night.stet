// What the player is up against on one night.
import ./land { Land }
import ./trip { HerdSize, Order, Trip }
import ./vector { Vector, at }

// The guide turns for the next leg when the leader is this close to the end of one.
const turning_range = 50.0

pub data Leg { to: Vector, is_rumbling: Bool }

// `sunrise` is in seconds after the first step. `old_path` is a good way through the farms.
pub data Night { land: Land, start: Vector, herd_size: HerdSize, sunrise: Int, old_path: List<Leg> }

pub fn Night.begin(self) -> Trip { Trip(@land, @start, @herd_size) }

// Leads a family along a path and on to the river, as a player might.
pub data Guide { path: List<Leg>, legs_done: Int = 0 }

pub fn Guide.next_order(edit self, trip: Trip) -> Order {
  leader = trip.leader().position
  leg = @path.get(@legs_done) else return Order { aim: at(trip.land.size.x, leader.y) }
  order = Order { aim: leg.to, is_rumbling: leg.is_rumbling }
  if leader.distance_to(leg.to) < turning_range { @legs_done += 1 }
  order
}
