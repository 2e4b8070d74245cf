// One walk to the river, from its first step to its last.
import ./elephant {
  Elephant, Intent, counted_the_step, crossed_no_wire, have_the_same_bodies, nimble, ponderous,
}
import ./family { Member }
import ./following
import ./hives { Hive, were_only_sent_to }
import ./land { Land }
import ./mind { Scene }
import ./nudge { Strength, spread }
import ./refuge
import ./temptation { Melon }
import ./trail { Incident, Mishap, Trail }
import ./vector { Vector, approach, at }
import ./watch { Noise, Watch, answered, is_lit_by, kept_to_their_yards }

// A longer step would make the elephants clumsy, so split the time into steps of at most this.
pub const longest_step = 1.0 / 30.0

// A rumble takes hold quickly and wears off slowly. These are shares of its full effect, a second.
const hush_rising = 3.0
const hush_fading = 1.1

// An elephant that goes on rubbing along a fence nudges it again this often, in seconds.
const nudge_interval = 1.5

pub type HerdSize = Int where 1 <= it <= 7

// What the player asks of the leader. With no aim, she comes to a stop.
pub data Order { aim: Vector? = none, is_rumbling: Bool = false }

pub type Trip {
  pub readonly land: Land,
  pub readonly herd: List<Elephant>,
  pub readonly hives: List<Hive>,
  pub readonly melons: List<Melon>,
  pub readonly watch: Watch,
  pub readonly trail: Trail = Trail(),
  pub readonly hush: F64 = 0.0,
  pub readonly seconds: F64 = 0.0,
}
  claim 1 <= @herd.size <= Member.all.size
  claim every rank, elephant in @herd { elephant.member == Member.all[rank] }
  claim @hives.size == @land.fence.wires.size
  // However long the trip, every stride that anyone has taken has left a footprint.
  claim every elephant in @herd { @trail.is_up_to_date_with(elephant) }
  // The map draws the tracks of those in the herd, and there are no others.
  claim every print in @trail.footprints { Int(print.member) < @herd.size }
  // No lantern is ever lit before 10 hives are disturbed.
  claim if @watch.has_woken() { @hives.count(hive => hive.is_disturbed()) >= 10 }

// The family sets out in a line, facing east.
pub fn Trip.new(take land: Land, start: Vector, size: HerdSize) -> Trip {
  claim result.herd.size == size
  claim result.watch.alarm == :asleep
    and result.trail.sightings() == 0
    and result.has_missed_nobody()

  herd = List.filled_by(size, i => Elephant(Member.all[i], start - at(F64(i) * 66.0, 0.0)))
  Trip {
    herd,
    hives: List.filled(land.fence.wires.size, Hive()),
    melons: land.melons.map(place => Melon { place }),
    watch: Watch(land),
    land,
  }
}

pub fn Trip.leader(self) -> Elephant { @herd[0] }

// The clock waits for the player's first move.
pub fn Trip.is_before_first_move(self) -> Bool { @seconds == 0.0 }

pub fn Trip.count_at_water(self) -> Size {
  @herd.count(elephant => @land.is_at_water(elephant.position))
}

pub fn Trip.hives_disturbed(self) -> Size { @hives.count(hive => hive.is_disturbed()) }

pub fn Trip.melons_taken(self) -> Size { @melons.count(melon => melon.is_taken) }

fn Trip.noise(self) -> Noise {
  Noise {
    hives_disturbed: @hives_disturbed(),
    are_bees_out: @hives.any(hive => hive.are_bees_out()),
  }
}

pub fn Trip.is_over(self) -> Bool {
  claim result == every elephant in @herd { @land.is_at_water(elephant.position) }

  @count_at_water() == @herd.size
}

pub fn Trip.advance(edit self, order: Order, seconds: F64) {
  claim if old @is_over() { identical(self, old self) }

  // Nobody is ever dropped from the family, and nobody steps across a wire.
  claim identical(@land, old @land) and stayed_together(@land, old @herd, @herd)

  // The stars are judged by these: the clock counts every step, and a melon stays taken.
  claim if not old @is_over() { identical(@seconds, old @seconds + seconds) }
  claim stay_taken(old @melons, @melons)

  // Footprints are only ever added, and only where the family walks.
  claim @trail.goes_on_from(old @trail, @herd, @seconds)

  // Bees and lanterns startle every calf that's near them, and only reaching an adult calms it.
  claim if not old @is_over() { took_fright_or_comfort(old self, @herd) }

  // Whatever the player does, a startled calf's step is toward the nearest adult that it can reach.
  claim if not old @is_over() { the_startled_ran(@land, old @herd, @herd, seconds) }

  // A hive is shaken only by a nudge that has spread to it from a wire that an elephant is
  // touching.
  claim shaken_only_by(@herd, @land, old @hives, @hives)

  // Whoever moves against a wire does nudge it, unless it has only just nudged one.
  claim every rank, elephant in @herd {
    if not old @is_over() and elephant.is_moving() and @seconds >= (old @herd)[rank].next_nudge {
      has_nudged(elephant, @land, @hives)
    }
  }

  // Nobody gets away with coming up against a wire, however they got there.
  claim every rank, elephant in @herd {
    roused_what_it_met((old @herd)[rank], elephant, @land, old @hives, @hives)
  }

  // The farmers hear every step, and none leaves his homestead or crosses a wire.
  claim if not old @is_over() { answered(@noise(), @seconds, old @watch, @watch) }
  claim kept_to_their_yards(@land.fence, old @watch.farmers, @watch.farmers)

  // Someone has been seen exactly when someone has stood in a lit lantern's light.
  claim if old @has_missed_nobody() {
    @has_missed_nobody()
      and (@trail.sightings() > 0) == (old @trail.sightings() > 0 or @is_anyone_lit())
  }

  if @is_over() { return }
  @seconds += seconds
  @hush = if order.is_rumbling {
    approach(@hush, 1.0, hush_rising * seconds)
  } else {
    approach(@hush, 0.0, hush_fading * seconds)
  }

  @change_minds(seconds)
  intents = List.filled_by(@herd.size, rank => @intent_of(rank, order))
  before = copy @herd
  lanterns_before = @watch.lanterns()
  walk_all(@land, edit @herd, intents, seconds)

  // This is quicker to prove here than after the rest of the step.
  spec walked = @herd
  prove every rank in 1..@herd.size {
    if @herd[rank].mind.mood == :startled { ran_for_refuge(@land, before, walked, rank, seconds) }
  }

  @trail.track_all(@herd, @seconds)
  @brush_all_wires()
  @bump_all_wires(before)
  hives.advance_all(edit @hives, seconds)
  @watch.advance(@land.fence, @noise(), @leader().position, seconds, @seconds)
  @note_sightings(before, lanterns_before)
  prove have_the_same_bodies(before, old @herd) and have_the_same_bodies(walked, @herd)
}

fn walk_all(land: Land, edit herd: List<Elephant>, intents: [Intent], seconds: F64) {
  proved require herd.size == intents.size <= Member.all.size
  claim stayed_together(land, old herd, herd)
  claim every rank in 1..herd.size {
    took_a_step(land, old herd, herd, rank, intents[rank], seconds)
  }

  for rank in 0..herd.size {
    shove = following.jostle(herd, rank)
    agility = if rank == 0 { ponderous } else { nimble }
    herd[rank].walk(land, intents[rank], agility, shove, seconds)
  }
}

fn Trip.change_minds(edit self, seconds: F64) {
  claim @trail.sightings() == old @trail.sightings()
  claim took_fright_or_comfort(old self, @herd)
  claim stay_taken(old @melons, @melons)

  swarms = hives.swarms(@hives, @land.fence)
  lanterns = @watch.lanterns()
  for rank in 1..@herd.size {
    before = @herd[rank].mind.mood
    scene = Scene { land: @land, herd: @herd, swarms, lanterns, melons: @melons, hush: @hush }
    @herd[rank].mind = @herd[rank].mind.after(seconds, scene, rank)
    if before != :startled and @herd[rank].mind.mood == :startled { @note(:took_fright, rank) }
    if @herd[rank].mind.prize() is some(melon) {
      @melons[melon].is_taken = true
      @note(:took_a_melon, rank)
    }
  }
}

fn Trip.intent_of(self, rank: Size, order: Order) -> Intent {
  // Whatever the player does, a startled calf makes for the nearest adult that it can reach.
  claim if rank > 0 and @herd[rank].mind.mood == :startled {
    if refuge.nearest(@land, @herd, @herd[rank].position) is some(safety) {
      identical(result.aim, safety.route.stops[1]) and result.speed == mind.bolting_speed > 0.0
    }
  }

  elephant = @herd[rank]
  if rank == 0 { return following.lead(elephant, order.aim, @hush) }
  match @herd[rank].mind.mood {
    :startled => mind.bolt(@land, @herd, elephant)
    :sheltering => mind.shelter(@land, @herd, elephant)
    :tempted(melon) | :tugging(melon) => temptation.sidle(elephant, @melons[melon])
    :following | :wary => {
      following.drink(@land, @herd, rank)
        else following.track(@land, elephant, @herd[rank - 1], @hush)
    }
  }
}

fn Trip.brush_all_wires(edit self) {
  claim @trail.sightings() == old @trail.sightings()
  claim shaken_only_by(@herd, @land, old @hives, @hives) and were_only_sent_to(old @hives, @hives)
  claim every rank, elephant in @herd {
    if elephant.is_moving() and @seconds >= (old @herd)[rank].next_nudge {
      has_nudged(elephant, @land, @hives)
    }
  }

  for rank in 0..@herd.size {
    invariant every later in rank..@herd.size {
      identical(@herd[later].next_nudge, (old @herd)[later].next_nudge)
    }

    // A later elephant's nudge takes nothing away from an earlier one's.
    invariant every done in 0..rank {
      if @herd[done].is_moving() and @seconds >= (old @herd)[done].next_nudge {
        has_nudged(@herd[done], @land, @hives)
      }
    }

    @brush_wires(rank)
  }
}

// An elephant that walks along a fence nudges the nearest wire every so often.
fn Trip.brush_wires(edit self, rank: Size) {
  claim shaken_only_by(@herd, @land, old @hives, @hives) and were_only_sent_to(old @hives, @hives)

  if @seconds < @herd[rank].next_nudge or not @herd[rank].is_moving() { return }
  if @herd[rank].touched_wire(@land) is some(wire) { @nudge(rank, wire) }
}

fn Trip.bump_all_wires(edit self, before: [Elephant]) {
  proved require before.size == @herd.size
  claim @trail.sightings() == old @trail.sightings()
  claim shaken_only_by(@herd, @land, old @hives, @hives) and were_only_sent_to(old @hives, @hives)
  claim every rank, elephant in @herd {
    roused_what_it_met(before[rank], elephant, @land, old @hives, @hives)
  }

  for rank in 0..@herd.size {
    invariant every done in 0..rank {
      roused_what_it_met(before[done], @herd[done], @land, old @hives, @hives)
    }

    @bump_wires(rank, before[rank])
  }
}

// Coming up against a wire whose bees are in is always a nudge, even for one who was shoved there,
// or who has only just nudged another.
fn Trip.bump_wires(edit self, rank: Size, was: Elephant) {
  claim @trail.sightings() == old @trail.sightings()
  claim shaken_only_by(@herd, @land, old @hives, @hives) and were_only_sent_to(old @hives, @hives)
  claim roused_what_it_met(was, @herd[rank], @land, old @hives, @hives)

  touched = @herd[rank].touched_wires(@land)
  for done, wire in touched {
    invariant were_only_sent_to(old @hives, @hives)
    invariant every met in touched[..done] {
      was.touches(@land.fence.wires[met]) or @hives[met].is_roused()
    }

    if not @hives[wire].is_roused() and not was.touched_wires(@land).has(wire) {
      @nudge(rank, wire)
    }
  }
}

fn Trip.nudge(edit self, rank: Size, wire: Size) {
  hives.send_nudge(edit @hives, @land.fence, wire, @herd[rank].nudge_strength())
  @herd[rank].next_nudge = @seconds + nudge_interval
  @note(:nudged_a_wire, rank)
}

// It's one sighting, however long an elephant stays in the light.
fn Trip.note_sightings(edit self, before: [Elephant], lanterns_before: [Vector]) {
  proved require before.size == @herd.size
  claim (@trail.sightings() > 0)
    == (old @trail.sightings() > 0 or any rank in 0..@herd.size {
      @watch.shines_on(@herd[rank].position)
        and not is_lit_by(lanterns_before, before[rank].position)
    })

  lanterns = @watch.lanterns()
  for rank in 0..@herd.size {
    was_lit = is_lit_by(lanterns_before, before[rank].position)
    if is_lit_by(lanterns, @herd[rank].position) and not was_lit { @note(:was_seen, rank) }
  }
}

fn Trip.note(edit self, mishap: Mishap, rank: Size) {
  elephant = @herd[rank]
  @trail.note(Incident {
    mishap,
    member: elephant.member,
    place: elephant.position,
    seconds: @seconds,
  })
}

// The rest of this file says what the claims above mean, and none of it runs.

spec fn stayed_together(land: Land, before: [Elephant], after: [Elephant]) -> Bool {
  after.size == before.size and every i in 0..after.size {
    after[i].member == before[i].member
      and crossed_no_wire(land, before[i].position, after[i].position)
      and counted_the_step(before[i], after[i])
  }
}

spec fn Trip.is_anyone_lit(self) -> Bool {
  any elephant in @herd { @watch.shines_on(elephant.position) }
}

// This is true of a new trip, and each step keeps it true.
spec fn Trip.has_missed_nobody(self) -> Bool {
  if @is_anyone_lit() { @trail.sightings() > 0 }
}

spec fn stay_taken(before: [Melon], after: [Melon]) -> Bool {
  after.size == before.size and every i, melon in before {
    if melon.is_taken { after[i].is_taken }
  }
}

spec fn took_fright_or_comfort(before: Trip, after: [Elephant]) -> Bool {
  swarms = hives.swarms(before.hives, before.land.fence)
  every rank in 1..before.herd.size {
    (after[rank].mind.mood == :startled) == mind.is_afraid(
      before.herd[rank].mind.mood,
      before.herd[rank],
      before.herd,
      before.land,
      swarms,
      before.watch.shines_on(before.herd[rank].position),
    )
  }
}

// The walk is the middle of a step. Minds change before it and wires are nudged after it, but
// neither of those moves anyone.
spec fn the_startled_ran(land: Land, before: [Elephant], after: [Elephant], seconds: F64) -> Bool {
  any standing: List<Elephant> {
    any walked: List<Elephant> {
      have_the_same_bodies(standing, before)
        and have_the_same_bodies(walked, after)
        and every rank in 1..after.size {
          if after[rank].mind.mood == :startled {
            ran_for_refuge(land, standing, walked, rank, seconds)
          }
        }
    }
  }
}

spec fn ran_for_refuge(
  land: Land,
  before: [Elephant],
  after: [Elephant],
  rank: Size,
  seconds: F64,
) -> Bool {
  if refuge.nearest(land, before, before[rank].position) is some(safety) {
    intent = Intent { aim: safety.route.stops[1], speed: mind.bolting_speed }
    took_a_step(land, before, after, rank, intent, seconds)
  }
}

// They walk in turn, so each is jostled by those ahead from where they've got to.
spec fn took_a_step(
  land: Land,
  before: [Elephant],
  after: [Elephant],
  rank: Size,
  intent: Intent,
  seconds: F64,
) -> Bool {
  shove = following.jostle(after[..rank] + before[rank..], rank)
  identical(after[rank], before[rank].walked(land, intent, nimble, shove, seconds))
}

spec fn shaken_only_by(herd: [Elephant], land: Land, before: [Hive], after: [Hive]) -> Bool {
  after.size == before.size and every i, hive in after {
    hive.hardest_shake >= before[i].hardest_shake
      and hive.hardest_sent() >= before[i].hardest_sent()
      and if hive.hardest_sent() > before[i].hardest_sent() {
        any elephant in herd { sends(elephant, land, i, hive.hardest_sent()) }
      }
  }
}

// The elephant is touching a wire, and its nudge has this strength when it gets to this hive.
spec fn sends(elephant: Elephant, land: Land, hive: Size, strength: Strength) -> Bool {
  wires = land.fence.wires
  any i, wire in wires {
    elephant.touches(wire) and strength == spread(wires, i, elephant.nudge_strength())[hive]
  }
}

spec fn has_nudged(elephant: Elephant, land: Land, hives: [Hive]) -> Bool {
  if elephant.touched_wire(land) is some(wire) {
    felt = spread(land.fence.wires, wire, elephant.nudge_strength())
    every i, hive in hives { hive.hardest_sent() >= felt[i] }
  }
}

// Each wire that the elephant has come to touch has its bees roused, unless they already were.
spec fn roused_what_it_met(
  was: Elephant,
  elephant: Elephant,
  land: Land,
  before: [Hive],
  after: [Hive],
) -> Bool {
  every i, wire in land.fence.wires {
    if elephant.touches(wire) and not was.touches(wire) {
      after[i].hardest_sent() >= hives.waking_strength
        and (before[i].is_roused() or after[i].is_roused())
    }
  }
}

// A farm that's joined to no other is left in peace for as long as nobody touches it, whatever
// happens to the fence next door. `Trip.advance` claims the first thing that this requires.
pub proof fn leaves_in_peace(
  herd: [Elephant],
  land: Land,
  before: [Hive],
  after: [Hive],
  farm: Set<Int>,
  hive: Size,
) {
  require shaken_only_by(herd, land, before, after) and after.size == land.fence.wires.size
  require nudge.stands_apart(land.fence.wires, farm) and farm.has(hive) and hive < after.size
  require every i, wire in land.fence.wires {
    if farm.has(i) {
      every elephant in herd { not elephant.touches(wire) }
    }
  }

  claim after[hive].hardest_sent() == before[hive].hardest_sent()

  prove every elephant in herd {
    if sends(elephant, land, hive, after[hive].hardest_sent()) { after[hive].hardest_sent() == 0 }
  } by {
    prove every i, wire in land.fence.wires {
      farm.has(i) or spread(land.fence.wires, i, elephant.nudge_strength())[hive] == 0
    } by {
      if not farm.has(i) {
        nudge.stays_out(land.fence.wires, i, elephant.nudge_strength(), farm, hive)
      }
    }
  }
}
