// What the claims about a step of a trip mean. None of this runs. It's kept apart from the code
// that it checks, even where the two look alike, or one slip would change both.
import ./elephant {
  Elephant, Intent, counted_the_step, crossed_no_wire, have_the_same_bodies, nimble,
}
import ./following
import ./hives { Hive }
import ./land { Land }
import ./mind
import ./nudge { Strength, spread }
import ./refuge
import ./temptation { Melon }
import ./trip { Trip }

pub spec fn stayed_together(land: Land, before: [Elephant], after: [Elephant]) -> Bool {
  after.size == before.size and every i in 0..after.size {
    after[i].member == before[i].member
      and crossed_no_wire(land, before[i].position, after[i].position)
      and counted_the_step(before[i], after[i])
  }
}

pub spec fn is_anyone_lit(trip: Trip) -> Bool {
  any elephant in trip.herd { trip.watch.shines_on(elephant.position) }
}

// This is true of a new trip, and each step keeps it true.
pub spec fn has_missed_nobody(trip: Trip) -> Bool {
  if is_anyone_lit(trip) { trip.trail.sightings() > 0 }
}

pub spec fn stay_taken(before: [Melon], after: [Melon]) -> Bool {
  after.size == before.size and every i, melon in before {
    if melon.is_taken { after[i].is_taken }
  }
}

pub spec fn took_fright_or_comfort(before: Trip, after: [Elephant]) -> Bool {
  swarms = hives.swarms(before.hives, before.land.fence)
  every rank in 1..before.herd.size {
    (after[rank].mind.mood == :startled) == mind.is_afraid(
      before.herd[rank].mind.mood,
      before.herd[rank],
      before.herd,
      before.land,
      swarms,
      before.watch.shines_on(before.herd[rank].position),
    )
  }
}

// The walk is the middle of a step. Minds change before it and wires are nudged after it, but
// neither of those moves anyone.
pub spec fn the_startled_ran(
  land: Land,
  before: [Elephant],
  after: [Elephant],
  seconds: F64,
) -> Bool {
  any standing: List<Elephant> {
    any walked: List<Elephant> {
      have_the_same_bodies(standing, before)
        and have_the_same_bodies(walked, after)
        and every rank in 1..after.size {
          if after[rank].mind.mood == :startled {
            ran_for_refuge(land, standing, walked, rank, seconds)
          }
        }
    }
  }
}

pub spec fn ran_for_refuge(
  land: Land,
  before: [Elephant],
  after: [Elephant],
  rank: Size,
  seconds: F64,
) -> Bool {
  if refuge.nearest(land, before, before[rank].position) is some(safety) {
    intent = Intent { aim: safety.route.stops[1], speed: mind.bolting_speed }
    took_a_step(land, before, after, rank, intent, seconds)
  }
}

// They walk in turn, so each is jostled by those ahead from where they've got to.
pub spec fn took_a_step(
  land: Land,
  before: [Elephant],
  after: [Elephant],
  rank: Size,
  intent: Intent,
  seconds: F64,
) -> Bool {
  shove = following.jostle(after[..rank] + before[rank..], rank)
  identical(after[rank], before[rank].walked(land, intent, nimble, shove, seconds))
}

pub spec fn shaken_only_by(herd: [Elephant], land: Land, before: [Hive], after: [Hive]) -> Bool {
  after.size == before.size and every i, hive in after {
    hive.hardest_shake >= before[i].hardest_shake
      and hive.hardest_sent() >= before[i].hardest_sent()
      and if hive.hardest_sent() > before[i].hardest_sent() {
        any elephant in herd { sends(elephant, land, i, hive.hardest_sent()) }
      }
  }
}

// The elephant is touching a wire, and its nudge has this strength when it gets to this hive.
spec fn sends(elephant: Elephant, land: Land, hive: Size, strength: Strength) -> Bool {
  wires = land.fence.wires
  any i, wire in wires {
    elephant.touches(wire) and strength == spread(wires, i, elephant.nudge_strength())[hive]
  }
}

pub spec fn has_nudged(elephant: Elephant, land: Land, hives: [Hive]) -> Bool {
  if elephant.touched_wire(land) is some(wire) {
    felt = spread(land.fence.wires, wire, elephant.nudge_strength())
    every i, hive in hives { hive.hardest_sent() >= felt[i] }
  }
}

// Each wire that the elephant has come to touch has its bees roused, unless they already were.
pub spec fn roused_what_it_met(
  was: Elephant,
  elephant: Elephant,
  land: Land,
  before: [Hive],
  after: [Hive],
) -> Bool {
  every i, wire in land.fence.wires {
    if elephant.touches(wire) and not was.touches(wire) {
      after[i].hardest_sent() >= hives.waking_strength
        and (before[i].is_roused() or after[i].is_roused())
    }
  }
}

// A farm that's joined to no other is left in peace for as long as nobody touches it, whatever
// happens to the fence next door. `Trip.advance` claims the first thing that this requires.
pub proof fn leaves_in_peace(
  herd: [Elephant],
  land: Land,
  before: [Hive],
  after: [Hive],
  farm: Set<Int>,
  hive: Size,
) {
  require shaken_only_by(herd, land, before, after) and after.size == land.fence.wires.size
  require nudge.stands_apart(land.fence.wires, farm) and farm.has(hive) and hive < after.size
  require every i, wire in land.fence.wires {
    if farm.has(i) {
      every elephant in herd { not elephant.touches(wire) }
    }
  }

  claim after[hive].hardest_sent() == before[hive].hardest_sent()

  prove every elephant in herd {
    if sends(elephant, land, hive, after[hive].hardest_sent()) { after[hive].hardest_sent() == 0 }
  } by {
    prove every i, wire in land.fence.wires {
      farm.has(i) or spread(land.fence.wires, i, elephant.nudge_strength())[hive] == 0
    } by {
      if not farm.has(i) {
        nudge.stays_out(land.fence.wires, i, elephant.nudge_strength(), farm, hive)
      }
    }
  }
}
