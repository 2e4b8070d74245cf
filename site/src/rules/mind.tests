import ./family { Member }
import ./trip { Order }
import ./vector { at }
import ./walks { heading_for, trip_among, walk_for, walk_until }

fn mood_after(mind: Mind, rows: List<List<Vector>>, swarms: [Vector], rank: Size) -> Mood {
  land = Land(at(2000.0, 1000.0), rows: rows)
  herd = [Elephant(:zuri, at(545.0, 500.0)), Elephant(:tumbo, at(500.0, 500.0))]
  mind.after(0.1, Scene { land, herd, swarms, lanterns: [], melons: [], hush: 0.0 }, rank).mood
}

test "bees startle a calf that's near them, but not an adult" {
  expect mood_after(Mind {}, [], [at(500.0, 630.0)], 1) == :startled
  expect mood_after(Mind {}, [], [at(500.0, 640.0)], 1) == :following
  expect mood_after(Mind {}, [], [at(545.0, 510.0)], 0) == :following
}

test "an adult is a comfort only on the same side of the wire" {
  startled = Mind { mood: :startled }
  expect mood_after(startled, [], [], 1) == :sheltering
  expect mood_after(startled, [[at(520.0, 400.0), at(520.0, 600.0)]], [], 1) == :startled
}

test "a startled calf runs to the nearer adult, and then goes back into line" {
  var trip = trip_among([[at(900.0, 300.0), at(900.0, 700.0)]], 3)
  walk_until(edit trip, heading_for(1000.0, 500.0), now => now.herd[1].mind.mood == :startled)

  // Neema, who's behind Tumbo, is a little nearer than Zuri is.
  gaps = trip.herd.map(other => other.position.distance_to(trip.herd[1].position))
  expect gaps[2] < gaps[0]
  walk_until(edit trip, Order {}, now => now.herd[1].mind.mood == :sheltering)
  expect trip.herd[1].position.distance_to(trip.herd[2].position) < 49.0
  walk_for(edit trip, 8, heading_for(300.0, 1000.0))
  expect trip.herd[1].mind.mood == :following and trip.trail.count(:took_fright, :tumbo) == 1
  expect trip.herd[1].position.distance_to(trip.herd[0].position) > 90.0
}

test "a comforted calf shelters, and then keeps its nerve for four seconds, among the same bees" {
  bees = [at(500.0, 520.0)]
  expect mood_after(Mind { mood: :sheltering, seconds: 1.5 }, [], bees, 1) == :sheltering
  expect mood_after(Mind { mood: :sheltering, seconds: 1.7 }, [], bees, 1) == :wary
  expect mood_after(Mind { mood: :wary, seconds: 3.9 }, [], bees, 1) == :wary
  expect mood_after(Mind { mood: :wary, seconds: 4.1 }, [], bees, 1) == :following
}

test "when the whole family files past the bees, the four calves take fright and no adult does" {
  var trip = trip_among([[at(700.0, 520.0), at(1300.0, 520.0)]], 7)
  walk_for(edit trip, 20, heading_for(1900.0, 500.0))
  frightened = Member.all.filter(member => trip.trail.count(:took_fright, member) > 0)
  expect frightened == [:tumbo, :pili, :kito, :dogo]
}
