import ./land { Field }
import ./mind { Mind, Mood }
import ./walks { heading_for, trip_among, walk_for, walk_to, walk_until }
import ./watch { is_lit_by }

fn line_length(trip: Trip) -> F64 {
  trip.leader().position.distance_to(trip.herd[trip.herd.size - 1].position)
}

// The leader turns south at (1000, 500). This is how near each comes to a spot inside that turn.
fn clearances(is_rumbling: Bool) -> List<F64> {
  var trip = trip_among([], 5), nearest = List.filled(5, F64.infinity())
  walk_until(edit trip, heading_for(2000.0, 500.0, is_rumbling: is_rumbling), now => {
    now.leader().position.x > 1000.0
  })

  for _ in 0..600 {
    trip.advance(heading_for(1050.0, 1500.0, is_rumbling: is_rumbling), longest_step)
    for i, elephant in trip.herd {
      nearest[i] = min(nearest[i], elephant.position.distance_to(at(850.0, 700.0)))
    }
  }

  nearest
}

test "the leader stops at her aim, and the family waits in line behind her" {
  var trip = trip_among([], 4)
  walk_for(edit trip, 15, heading_for(1000.0, 500.0))
  expect trip.leader().position.distance_to(at(1000.0, 500.0)) < 30.0
  expect trip.herd.all(elephant => elephant.speed < 0.5)
  for i in 1..4 {
    expect trip.herd[i].position.x < trip.herd[i - 1].position.x - 60.0
  }
}

test "each follower cuts further inside a turn than the one ahead" {
  nearest = clearances(false)
  for i in 1..5 { expect nearest[i] < nearest[i - 1] - 3.0 }
  expect nearest[0] - nearest[4] > 60.0
}

test "a rumble keeps the family closer to the leader's track" {
  (loose, tight) = (clearances(false), clearances(true))
  expect tight[0] - tight[4] < (loose[0] - loose[4]) * 0.7
}

test "a rumble bunches the family up at the cost of speed, and then wears off" {
  var trip = trip_among([], 5)
  walk_for(edit trip, 6, heading_for(1900.0, 500.0))
  expect trip.leader().speed.is_near(76.0, 0.1) and line_length(trip).is_near(395.0, 12.0)
  walk_for(edit trip, 6, heading_for(1900.0, 500.0, is_rumbling: true))
  expect trip.leader().speed.is_near(36.0, 0.1) and line_length(trip).is_near(220.0, 12.0)
  walk_for(edit trip, 6, heading_for(1900.0, 500.0))
  expect trip.leader().speed.is_near(76.0, 0.1) and line_length(trip).is_near(395.0, 12.0)
}

test "the trip goes on after the leader reaches the water, until the last one does" {
  var trip = trip_among([], 7)
  order = heading_for(2400.0, 500.0)
  for arrived in 1..7 {
    walk_until(edit trip, order, now => now.count_at_water() >= arrived)
    expect not trip.is_over()
  }

  walk_until(edit trip, order, now => now.count_at_water() == 7)
  expect trip.is_over()
}

test "a leader who leaves the water again isn't counted" {
  var trip = trip_among([], 7)
  walk_until(edit trip, heading_for(2400.0, 500.0, is_rumbling: true), now => {
    now.count_at_water() == 1
  })

  walk_for(edit trip, 20, heading_for(1200.0, 500.0))
  expect not trip.land.is_at_water(trip.leader().position) and not trip.is_over()
}

test "followers find their way round a fence that the leader has doubled back behind" {
  var trip = trip_among([[at(100.0, 560.0), at(900.0, 560.0)]], 7)
  for (x, y) in [(1000.0, 520.0), (960.0, 640.0), (300.0, 620.0)] { walk_to(edit trip, x, y) }
  walk_for(edit trip, 10, heading_for(300.0, 1200.0))
  expect trip.herd.all(elephant => elephant.position.y > 560.0)
}

// A field's corner is inside a right turn.
fn round_a_corner(is_rumbling: Bool) -> Trip {
  corner: List<Vector> = [at(700.0, 580.0), at(970.0, 580.0), at(970.0, 850.0)]
  var trip = trip_among([corner], 4)
  walk_to(edit trip, 1045.0, 500.0, is_rumbling: is_rumbling)
  walk_to(edit trip, 1050.0, 1300.0, is_rumbling: is_rumbling)
  trip
}

test "the last calf clips a corner that the leader cleared" {
  trip = round_a_corner(false)
  expect trip.trail.count(:nudged_a_wire, :zuri) == 0
  expect trip.trail.count(:nudged_a_wire, :pili) >= 1
  expect trip.hives[2].is_disturbed() and trip.hives[3].is_disturbed()
}

test "with a rumble, the same turn wakes nothing" {
  trip = round_a_corner(true)
  expect trip.hives_disturbed() == 0 and trip.trail.incidents.is_empty()
}

test "an elephant who stands against a wire doesn't go on nudging it" {
  var trip = trip_among([[at(700.0, 300.0), at(700.0, 700.0)]], 1)
  walk_until(edit trip, heading_for(900.0, 500.0), now => now.hives_disturbed() > 0)
  walk_for(edit trip, 20, Order {})
  expect trip.trail.count(:nudged_a_wire, :zuri) == 1
}

// It stands there facing east, with whatever it had on its mind.
fn put_down(edit trip: Trip, member: Member, place: Vector) {
  var moved = Elephant(member, place)
  moved.mind = trip.herd[Int(member)].mind
  moved.next_nudge = trip.herd[Int(member)].next_nudge
  trip.herd[Int(member)] = moved
}

// Tumbo stands between Zuri and a fence, and she walks on until he's pressed against it.
fn shove_tumbo(edit trip: Trip) {
  put_down(edit trip, :zuri, at(500.0, 500.0))
  put_down(edit trip, :tumbo, at(570.0, 500.0))
  walk_until(edit trip, heading_for(625.0, 500.0), now => now.herd[1].position.x > 625.0)
  expect not trip.herd[1].is_moving() and trip.leader().touched_wire(trip.land) is none
}

test "a calf who's shoved into a wire brings the bees out, and does again once they've gone in" {
  var trip = trip_among([[at(640.0, 455.0), at(640.0, 545.0)]], 2)
  for shoves in 1..=2 {
    shove_tumbo(edit trip)
    expect trip.hives[0].swarming > 4.9 and trip.trail.count(:nudged_a_wire, :tumbo) == shoves
    put_down(edit trip, :tumbo, at(500.0, 500.0))
    walk_for(edit trip, 8, Order {})
    expect trip.hives[0].swarming == 0.0
  }
}

test "an elephant who brushes two fences nudges both, at once or one just after the other" {
  x = 700.0 + each(0.0, 40.0)
  var trip = trip_among([[at(700.0, 400.0), at(700.0, 478.0)], [at(x, 522.0), at(x, 600.0)]], 1)
  walk_to(edit trip, 1000.0, 500.0)
  expect trip.hives.map(hive => hive.is_disturbed()) == [true, true]
  expect trip.trail.count(:nudged_a_wire, :zuri) == 2
}

test "a nudge leaves alone a fence that stands close behind, but isn't joined" {
  var trip =
    trip_among([[at(700.0, 300.0), at(700.0, 700.0)], [at(730.0, 300.0), at(730.0, 700.0)]], 1)
  walk_for(edit trip, 10, heading_for(900.0, 500.0))
  expect trip.hives[..5].all(hive => hive.is_disturbed())
  expect trip.hives[5..].all(hive => hive.hardest_shake == 0)
}

// The calf is at (1000, 800), facing east. `near` is 200 to its south, and one of the other adults
// is just 60 to its north, behind a long fence. The last adult is far off, and the other calves are
// nearer than `near` is.
fn startled_among_adults(calf: Member, near: Member, hidden: Member) -> Trip {
  var trip = trip_among([[at(300.0, 770.0), at(1700.0, 770.0)]], 7)
  for rank, member in Member.all {
    position = match member {
      _ if member == calf => at(1000.0, 800.0)
      _ if member == near => at(1000.0, 1000.0)
      _ if member == hidden => at(1000.0, 740.0)
      _ if member.is_calf => at(890.0 - F64(rank) * 10.0, 810.0)
      else => at(1500.0, 800.0)
    }

    put_down(edit trip, member, position)
  }

  trip.herd[Int(calf)].mind = Mind { mood: :startled }
  trip
}

test "each calf runs to whichever adult is nearest on its own side, and is comforted there" {
  calf = each(Member.tumbo, :pili, :kito, :dogo)
  (near, hidden) = each((Member.zuri, Member.neema), (:neema, :imara), (:imara, :zuri))
  var trip = startled_among_adults(calf, near, hidden)
  order = each(Order {}, Order { is_rumbling: true })
  walk_for(edit trip, 1, order)
  (runner, adult) = (trip.herd[Int(calf)], trip.herd[Int(near)])
  bearing = (adult.position - runner.position).angle()
  expect vector.turn_between(runner.heading, bearing).abs() < 0.1 and runner.speed > 120.0

  walk_until(edit trip, order, now => now.herd[Int(calf)].mind.mood != :startled)
  expect trip.herd[Int(calf)].mind.mood == :sheltering and trip.seconds < 4.0
  expect trip.herd[Int(calf)].position.distance_to(trip.herd[Int(near)].position) < 60.0
}

// A farmer sleeps at (1000, 500), in a yard that's 200 wide. There's a long row of hives far off.
fn beside_a_homestead(size: HerdSize) -> Trip {
  corners: List<Vector> = [at(900.0, 400.0), at(1100.0, 400.0), at(1100.0, 600.0), at(900.0, 600.0)]
  row: List<Vector> = [at(100.0, 1500.0), at(1900.0, 1500.0)]
  land = Land(at(2400.0, 1600.0), fields: [Field(:homestead, corners)], rows: [row])
  Trip(land, at(500.0, 500.0), size)
}

// The bees of that row come out at once, and the farmer hears them in the next step.
fn shake_the_far_row(edit trip: Trip) {
  for wire in 12..22 { hives.send_nudge(edit trip.hives, trip.land.fence, wire, 30) }
  hives.advance_all(edit trip.hives, 0.0)
}

// One of the family stands this far west of the lantern as it's lit, with his fence between them.
fn lit_up(member: Member, distance: F64, mood: Mood = :following) -> Trip {
  var trip = beside_a_homestead(3)
  put_down(edit trip, member, at(1000.0 - distance, 500.0))
  trip.herd[Int(member)].mind = Mind { mood }
  shake_the_far_row(edit trip)
  for _ in 0..2 { trip.advance(Order {}, 0.001) }
  trip
}

test "a calf is seen and startled at 149 from a lantern, through a wire, and at 151 it's neither" {
  (near, far) = (lit_up(:tumbo, 149.0), lit_up(:tumbo, 151.0))
  expect not near.land.fence.is_clear(near.herd[1].position, near.watch.lanterns()[0])
  expect near.trail.count(:was_seen, :tumbo) == 1 and near.herd[1].mind.mood == :startled
  expect far.watch.is_lit() and far.trail.sightings() == 0 and far.herd[1].mind.mood == :following
}

test "an adult at 149 is seen and walks on, and so does a calf that has just been comforted" {
  (member, mood) = each((Member.neema, Mood.following), (:tumbo, :sheltering), (:tumbo, :wary))
  var trip = lit_up(member, 149.0, mood: mood)
  walk_for(edit trip, 1, Order {})
  expect trip.trail.count(:was_seen, member) == 1 and trip.trail.count(:took_fright, member) == 0
  expect trip.herd[Int(member)].mind.mood == mood and trip.herd[Int(member)].is_moving()
}

test "a calf that's startled by the light runs to the nearest adult, though she's in it too" {
  var trip = lit_up(:tumbo, 149.0)
  put_down(edit trip, :neema, at(870.0, 560.0))
  walk_until(edit trip, Order {}, now => now.herd[1].mind.mood == :sheltering)
  expect trip.herd[1].position.distance_to(trip.herd[2].position) < 49.0
  expect is_lit_by(trip.watch.lanterns(), trip.herd[2].position)
}

test "three seconds in the light is one sighting, and the farmer's next lap brings another" {
  var trip = beside_a_homestead(1)
  put_down(edit trip, :zuri, at(851.0, 500.0))
  shake_the_far_row(edit trip)
  walk_for(edit trip, 3, Order {})
  expect trip.trail.sightings() == 1 and is_lit_by(trip.watch.lanterns(), trip.leader().position)
  walk_for(edit trip, 14, Order {})
  expect trip.trail.sightings() == 2 and trip.hives_disturbed() == 10
}

test "nobody is seen once the lanterns are out, until bees from a counted hive light them again" {
  var trip = beside_a_homestead(2)
  walk_for(edit trip, 35, Order {})
  shake_the_far_row(edit trip)
  walk_until(edit trip, Order {}, now => not now.noise().are_bees_out)
  expect trip.seconds.is_near(40.0, 0.04) and trip.watch.is_lit()
  walk_until(edit trip, Order {}, now => not now.watch.is_lit())
  expect trip.seconds.is_near(60.0, 0.07)

  walk_for(edit trip, 1, Order {})
  put_down(edit trip, :zuri, at(1000.0, 630.0))
  expect trip.watch.farmers[0].position.distance_to(trip.leader().position) < 150.0
  walk_for(edit trip, 4, Order {})
  expect trip.trail.sightings() == 0 and not trip.watch.is_lit()

  // Tumbo is put down against the far row, and nudges it as he sets off.
  put_down(edit trip, :tumbo, at(500.0, 1510.0))
  walk_until(edit trip, Order {}, now => now.noise().are_bees_out or now.watch.is_lit())
  expect trip.seconds.is_near(65.0, 0.4) and trip.hives_disturbed() == 10
  expect trip.noise().are_bees_out and trip.watch.is_lit()
  expect trip.trail.count(:was_seen, :zuri) == 1
}
