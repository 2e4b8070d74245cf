// Long and clumsy trips, each watched by an onlooker who keeps a separate account by README.md's
// rules. This covers what the claims leave out, such as timing, and the numbers in the rules.
import math
import random
import ./chapter { Chapter }
import ./elephant { Elephant }
import ./fence { Wire }
import ./night { Night }
import ./trail { Footprint }
import ./trip { Order, Trip }
import ./vector { Vector, at, toward }

// `shakes` and `are_roused` have an item for each wire, and `walkers` one for each elephant.
data Account {
  shakes: List<Int>,
  walkers: List<Walker>,
  are_roused: List<Bool> = [],
  seconds: F64 = 0.0,
  prints_seen: Int = 0,
  bees_last_out: F64 = 0.0,
}

data Walker {
  position: Vector,
  distance: F64 = 0.0,
  prints: Int = 0,
  nudges: Int = 0,
  sightings: Int = 0,
  is_lit: Bool = false,
  may_nudge_at: F64 = 0.0,
  startled_for: F64 = 0.0,
}

fn Account.new(trip: Trip) -> Account {
  Account {
    shakes: List.filled(trip.land.fence.wires.size, 0),
    walkers: trip.herd.map(elephant => Walker { position: elephant.position }),
  }
}

// Wires are joined where their ends are in the same spot, whatever numbers their posts have.
fn shake(edit felt: List<Int>, wires: [Wire], wire: Int, strength: Int) {
  if strength <= felt[wire] { return }
  felt[wire] = strength
  ends = [wires[wire].line.from, wires[wire].line.to]
  for index, other in wires {
    if ends.has(other.line.from) or ends.has(other.line.to) {
      shake(edit felt, wires, index, strength - 15)
    }
  }
}

fn Account.nudge(edit self, wires: [Wire], wire: Int, rank: Int, elephant: Elephant) {
  var felt = List.filled(wires.size, 0)
  strength = 20.0 + elephant.member.radius * 1.5 + elephant.speed * 0.4
  shake(edit felt, wires, wire, strength.to_int_clamped(0, 100))
  for index, share in felt {
    @shakes[index] = max(@shakes[index], share)
    if share >= 30 { @are_roused[index] = true }
  }

  @walkers[rank].nudges += 1
  @walkers[rank].may_nudge_at = @seconds + 1.5
}

fn Account.watch_for_rubbing(edit self, wires: [Wire], rank: Int, elephant: Elephant) {
  if elephant.speed <= 2.0 or @seconds < @walkers[rank].may_nudge_at { return }
  var touched: Int? = none, nearest = elephant.member.radius
  for index, wire in wires {
    gap = wire.line.distance_to(elephant.position)
    if gap < nearest { (touched, nearest) = (index, gap) }
  }

  if touched is some(wire) { @nudge(wires, wire, rank, elephant) }
}

fn Account.watch_for_bumps(edit self, wires: [Wire], rank: Int, elephant: Elephant) {
  for index, wire in wires {
    if wire.line.distance_to(elephant.position) >= elephant.member.radius { continue }
    was_clear = wire.line.distance_to(@walkers[rank].position) >= elephant.member.radius
    if was_clear and not @are_roused[index] { @nudge(wires, index, rank, elephant) }

    // Whatever the rules for nudging are, a wire that has been touched has a disturbed hive.
    expect @shakes[index] >= 30
  }
}

fn Account.watch_the_ground(edit self, rank: Int, elephant: Elephant, new_prints: [Footprint]) {
  edit walker = @walkers[rank]
  walker.distance += walker.position.distance_to(elephant.position)
  walker.position = elephant.position
  for print in new_prints.filter(print => print.member == elephant.member) {
    walker.prints += 1
    expect print.foot.distance_to(elephant.position) < elephant.member.radius * 0.5
  }

  expect F64(walker.prints) == (walker.distance / (elephant.member.radius * 0.9)).floor()
}

fn Account.watch_the_farmers(edit self, trip: Trip, seconds: F64) {
  if trip.hives.any(hive => hive.swarming > 0.0) { @bees_last_out = @seconds }
  (lanterns, quiet_for) = (trip.watch.lanterns(), @seconds - @bees_last_out)

  // The bees went in during one step, and the 20 seconds are up during another.
  if trip.hives_disturbed() < 10 or quiet_for > 20.0 + seconds * 1.5 {
    expect lanterns.is_empty()
  } else if quiet_for < 20.0 + seconds * 0.5 {
    expect lanterns.size == trip.land.fields.count(field => field.planting == :homestead)
  }

  for rank, elephant in trip.herd {
    edit walker = @walkers[rank]
    is_lit = lanterns.any(lantern => lantern.distance_to(elephant.position) < 150.0)
    if is_lit and not walker.is_lit { walker.sightings += 1 }
    walker.is_lit = is_lit
  }
}

fn Account.step(edit self, edit trip: Trip, order: Order, seconds: F64) {
  if trip.is_over() { return }

  // The onlooker doesn't time the bees, and only looks to see where they are.
  @are_roused = trip.hives.map(hive => hive.is_roused())
  trip.advance(order, seconds)
  @seconds += seconds
  @watch_the_farmers(trip, seconds)
  for rank, elephant in trip.herd { @watch_for_rubbing(trip.land.fence.wires, rank, elephant) }
  for rank, elephant in trip.herd {
    @watch_for_bumps(trip.land.fence.wires, rank, elephant)
    @watch_the_ground(rank, elephant, trip.trail.footprints[@prints_seen..])

    // No calf is left running for long.
    edit walker = @walkers[rank]
    is_startled = elephant.mind.mood == :startled
    walker.startled_for = if is_startled { walker.startled_for + seconds } else { 0.0 }
    expect walker.startled_for < 8.0
  }

  @prints_seen = trip.trail.footprints.size
}

// At each bend of the old path, the leader charges off at random for a while.
fn blunder_along(night: Night, seed: Int, steps_a_second: Int) -> (Trip, Account) {
  var trip = night.begin(), rng = random.new(seed)
  var account = Account(trip)
  for goal in night.old_path.map(leg => leg.to) + [at(night.land.size.x, 600.0)] {
    (way, is_rumbling) = (toward(rng.float() * math.tau) * 300.0, rng.chance(0.2))
    for _ in 0..5 * steps_a_second {
      order = Order { aim: trip.leader().position + way, is_rumbling }
      account.step(edit trip, order, 1.0 / F64(steps_a_second))
    }

    lead_to(edit trip, edit account, night.land.confine(goal), steps_a_second)
  }

  for _ in 0..60 * steps_a_second { account.step(edit trip, Order {}, 1.0 / F64(steps_a_second)) }
  (trip, account)
}

fn lead_to(edit trip: Trip, edit account: Account, goal: Vector, steps_a_second: Int) {
  for _ in 0..300 {
    leader = trip.leader().position
    if leader.distance_to(goal) < 50.0 { return }
    route = trip.land.route(leader, goal) else panic("the leader is trapped")
    order = Order { aim: leader + (route.next_stop() - leader).with_length(100.0) }
    for _ in 0..steps_a_second / 5 { account.step(edit trip, order, 1.0 / F64(steps_a_second)) }
  }
}

test "the hives, the footprints and the calves of a clumsy trip agree with an onlooker's account" {
  set_time_limit(3m)
  (chapter, seed) = (each(Chapter.all), each(0..4))
  (trip, account) = blunder_along(chapter.night(seed), seed, if seed == 0 { 60 } else { 30 })
  expect trip.is_over() and trip.seconds == account.seconds
  expect trip.hives.map(hive => Int(hive.hardest_shake)) == account.shakes
  expect trip.hives_disturbed() == account.shakes.count(shake => shake >= 30)

  // The trip has to be long and clumsy enough to show something.
  expect trip.hives_disturbed() > 0
  if chapter == :village {
    expect account.walkers[6].prints > 400 and trip.hives_disturbed() > 80
    expect trip.trail.sightings() > 0
  }

  for rank, walker in account.walkers {
    member = trip.herd[rank].member
    expect trip.trail.strides_by(member) == walker.prints
    expect trip.trail.count(:nudged_a_wire, member) == walker.nudges
    expect trip.trail.count(:was_seen, member) == walker.sightings
  }
}
