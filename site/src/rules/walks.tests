// Helpers for tests that take a family for a walk.
import ./chapter { Chapter }
import ./land { Land }
import ./night { Guide, Leg, Night }
import ./trip { HerdSize, Order, Trip, longest_step }
import ./vector { Vector, at }

pub const by_hand: List<Chapter> = Chapter.all.filter(chapter => chapter != :uncharted)

// The first seeds give each of the nights that are laid out by hand, and the rest uncharted farms.
pub fn sample_night(seed: Int) -> Night { (by_hand.get(seed) else :uncharted).night(seed) }

// The family starts at (500, 500), and the river begins at about x = 2050.
pub fn trip_among(
  rows: List<List<Vector>>,
  size: HerdSize,
  temptations: List<Vector> = [],
) -> Trip {
  Trip(Land(at(2400.0, 1600.0), rows: rows, temptations: temptations), at(500.0, 500.0), size)
}

// The family will pass along a fence, with a melon behind it at (1000, `fence_y` + 24).
pub fn trip_past_a_melon(size: HerdSize, fence_y: F64 = 590.0) -> Trip {
  trip_among([[at(700.0, fence_y), at(1300.0, fence_y)]], size, temptations: [at(1000.0, 500.0)])
}

pub fn walk_for(edit trip: Trip, seconds: Int, order: Order) {
  for _ in 0..seconds * 30 { trip.advance(order, longest_step) }
}

// Walks until something is true, and panics if that takes over two minutes.
pub fn walk_until(edit trip: Trip, order: Order, is_done: fn(Trip) -> Bool) {
  for _ in 0..120 * 30 {
    if is_done(trip) { return }
    trip.advance(order, longest_step)
  }

  panic("it never happened")
}

pub fn heading_for(x: F64, y: F64, is_rumbling: Bool = false) -> Order {
  Order { aim: at(x, y), is_rumbling }
}

pub fn walk_to(edit trip: Trip, x: F64, y: F64, is_rumbling: Bool = false) {
  order = heading_for(x, y, is_rumbling: is_rumbling)
  walk_until(edit trip, order, now => now.leader().position.distance_to(at(x, y)) < 40.0)
}

// Follows a path to the river, or gives up after five minutes.
pub fn follow(edit trip: Trip, path: List<Leg>, steps_a_second: Int = 30) {
  var guide = Guide { path }
  for _ in 0..300 * steps_a_second {
    if trip.is_over() { return }
    trip.advance(guide.next_order(trip), 1.0 / F64(steps_a_second))
  }
}

pub fn guided(night: Night, path: List<Leg>, steps_a_second: Int = 30) -> Trip {
  var trip = night.begin()
  follow(edit trip, path, steps_a_second: steps_a_second)
  trip
}

// Takes the old path with no rumble and no waiting.
pub fn hurrying(night: Night) -> Guide {
  Guide { path: night.old_path.map(leg => Leg { ..leg, is_rumbling: false }) }
}

pub fn lead_until(edit trip: Trip, edit guide: Guide, is_done: fn(Trip) -> Bool) {
  while not is_done(trip) {
    if trip.is_over() or trip.seconds > 300.0 { panic("it never happened") }
    trip.advance(guide.next_order(trip), longest_step)
  }
}
