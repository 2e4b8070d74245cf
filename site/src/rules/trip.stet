// One walk to the river, from its first step to its last.
import ./elephant { Elephant, Intent, have_the_same_bodies, nimble, ponderous }
import ./family { Member }
import ./following
import ./hives { Hive }
import ./land { Land }
import ./mind { Scene }
import ./promises {
  has_missed_nobody, has_nudged, is_anyone_lit, ran_for_refuge, roused_what_it_met, shaken_only_by,
  stay_taken, stayed_together, the_startled_ran, took_a_step, took_fright_or_comfort,
}
import ./refuge
import ./sightings
import ./temptation { Melon }
import ./touching
import ./trail { Trail }
import ./vector { Vector, approach, at }
import ./watch { Noise, Watch, answered, kept_to_their_yards }

// A longer step would make the elephants clumsy, so split the time into steps of at most this.
pub const longest_step = 1.0 / 30.0

// A rumble takes hold quickly and wears off slowly. These are shares of its full effect, a second.
const hush_rising = 3.0
const hush_fading = 1.1

pub type HerdSize = Int where 1 <= it <= 7

// What the player asks of the leader. With no aim, she comes to a stop.
pub data Order { aim: Vector? = none, is_rumbling: Bool = false }

pub type Trip {
  pub readonly land: Land,
  pub readonly herd: List<Elephant>,
  pub readonly hives: List<Hive>,
  pub readonly melons: List<Melon>,
  pub readonly watch: Watch,
  pub readonly trail: Trail = Trail(),
  pub readonly hush: F64 = 0.0,
  pub readonly seconds: F64 = 0.0,
}
  claim 1 <= @herd.size <= Member.all.size
  claim every rank, elephant in @herd { elephant.member == Member.all[rank] }
  claim @hives.size == @land.fence.wires.size
  // However long the trip, every stride that anyone has taken has left a footprint.
  claim every elephant in @herd { @trail.is_up_to_date_with(elephant) }
  // The map draws the tracks of those in the herd, and there are no others.
  claim every print in @trail.footprints { Int(print.member) < @herd.size }
  // No lantern is ever lit before 10 hives are disturbed.
  claim if @watch.has_woken() { @hives.count(hive => hive.is_disturbed()) >= 10 }

// The family sets out in a line, facing east.
pub fn Trip.new(take land: Land, start: Vector, size: HerdSize) -> Trip {
  claim result.herd.size == size
  claim result.watch.alarm == :asleep
    and result.trail.sightings() == 0
    and has_missed_nobody(result)

  herd = List.filled_by(size, i => Elephant(Member.all[i], start - at(F64(i) * 66.0, 0.0)))
  Trip {
    herd,
    hives: List.filled(land.fence.wires.size, Hive()),
    melons: land.melons.map(place => Melon { place }),
    watch: Watch(land),
    land,
  }
}

pub fn Trip.leader(self) -> Elephant { @herd[0] }

// The clock waits for the player's first move.
pub fn Trip.is_before_first_move(self) -> Bool { @seconds == 0.0 }

pub fn Trip.count_at_water(self) -> Size {
  @herd.count(elephant => @land.is_at_water(elephant.position))
}

pub fn Trip.hives_disturbed(self) -> Size { @hives.count(hive => hive.is_disturbed()) }

pub fn Trip.melons_taken(self) -> Size { @melons.count(melon => melon.is_taken) }

fn Trip.noise(self) -> Noise {
  Noise {
    hives_disturbed: @hives_disturbed(),
    are_bees_out: @hives.any(hive => hive.are_bees_out()),
  }
}

pub fn Trip.is_over(self) -> Bool {
  claim result == every elephant in @herd { @land.is_at_water(elephant.position) }

  @count_at_water() == @herd.size
}

pub fn Trip.advance(edit self, order: Order, seconds: F64) {
  claim if old @is_over() { identical(self, old self) }

  // Nobody is ever dropped from the family, and nobody steps across a wire.
  claim identical(@land, old @land) and stayed_together(@land, old @herd, @herd)

  // The stars are judged by these: the clock counts every step, and a melon stays taken.
  claim if not old @is_over() { identical(@seconds, old @seconds + seconds) }
  claim stay_taken(old @melons, @melons)

  // Footprints are only ever added, and only where the family walks.
  claim @trail.goes_on_from(old @trail, @herd, @seconds)

  // Bees and lanterns startle every calf that's near them, and only reaching an adult calms it.
  claim if not old @is_over() { took_fright_or_comfort(old self, @herd) }

  // Whatever the player does, a startled calf's step is toward the nearest adult that it can reach.
  claim if not old @is_over() { the_startled_ran(@land, old @herd, @herd, seconds) }

  // A hive is shaken only by a nudge that has spread to it from a wire that an elephant is
  // touching.
  claim shaken_only_by(@herd, @land, old @hives, @hives)

  // Whoever moves against a wire does nudge it, unless it has only just nudged one.
  claim every rank, elephant in @herd {
    if not old @is_over() and elephant.is_moving() and @seconds >= (old @herd)[rank].next_nudge {
      has_nudged(elephant, @land, @hives)
    }
  }

  // Nobody gets away with coming up against a wire, however they got there.
  claim every rank, elephant in @herd {
    roused_what_it_met((old @herd)[rank], elephant, @land, old @hives, @hives)
  }

  // The farmers hear every step, and none leaves his homestead or crosses a wire.
  claim if not old @is_over() { answered(@noise(), @seconds, old @watch, @watch) }
  claim kept_to_their_yards(@land.fence, old @watch.farmers, @watch.farmers)

  // Someone has been seen exactly when someone has stood in a lit lantern's light.
  claim if has_missed_nobody(old self) {
    has_missed_nobody(self)
      and (@trail.sightings() > 0) == (old @trail.sightings() > 0 or is_anyone_lit(self))
  }

  if @is_over() { return }
  @seconds += seconds
  @hush = if order.is_rumbling {
    approach(@hush, 1.0, hush_rising * seconds)
  } else {
    approach(@hush, 0.0, hush_fading * seconds)
  }

  @change_minds(seconds)
  intents = List.filled_by(@herd.size, rank => @intent_of(rank, order))
  before = copy @herd
  lanterns_before = @watch.lanterns()
  walk_all(@land, edit @herd, intents, seconds)

  // This is quicker to prove here than after the rest of the step.
  spec walked = @herd
  prove every rank in 1..@herd.size {
    if @herd[rank].mind.mood == :startled { ran_for_refuge(@land, before, walked, rank, seconds) }
  }

  @trail.track_all(@herd, @seconds)
  touching.nudge_wires(before, edit @herd, @land, edit @hives, edit @trail, @seconds)
  hives.advance_all(edit @hives, seconds)

  // No hive stops being counted, so lanterns that were lit at 10 hives still have their 10.
  prove every i, hive in @hives {
    if (old @hives)[i].is_disturbed() { hive.is_disturbed() }
  }

  prove @hives.count(hive => hive.is_disturbed()) >= (old @hives).count(hive => hive.is_disturbed())
  @watch.advance(@land.fence, @noise(), @leader().position, seconds, @seconds)
  sightings.note_new(before, lanterns_before, @herd, @watch, edit @trail, @seconds)
  prove have_the_same_bodies(before, old @herd) and have_the_same_bodies(walked, @herd)
}

fn walk_all(land: Land, edit herd: List<Elephant>, intents: [Intent], seconds: F64) {
  proved require herd.size == intents.size <= Member.all.size
  claim stayed_together(land, old herd, herd)
  claim every rank in 1..herd.size {
    took_a_step(land, old herd, herd, rank, intents[rank], seconds)
  }

  for rank in 0..herd.size {
    shove = following.jostle(herd, rank)
    agility = if rank == 0 { ponderous } else { nimble }
    herd[rank].walk(land, intents[rank], agility, shove, seconds)
  }
}

fn Trip.change_minds(edit self, seconds: F64) {
  claim @trail.sightings() == old @trail.sightings()
  claim took_fright_or_comfort(old self, @herd)
  claim stay_taken(old @melons, @melons)

  swarms = hives.swarms(@hives, @land.fence)
  lanterns = @watch.lanterns()
  for rank in 1..@herd.size {
    invariant have_the_same_bodies(@herd, old @herd)
    invariant every later in rank..@herd.size { identical(@herd[later], (old @herd)[later]) }

    before = @herd[rank].mind.mood
    scene = Scene { land: @land, herd: @herd, swarms, lanterns, melons: @melons, hush: @hush }
    @herd[rank].mind = @herd[rank].mind.after(seconds, scene, rank)
    if before != :startled and @herd[rank].mind.mood == :startled {
      @trail.note(:took_fright, @herd[rank], @seconds)
    }

    if @herd[rank].mind.prize() is some(melon) {
      @melons[melon].is_taken = true
      @trail.note(:took_a_melon, @herd[rank], @seconds)
    }
  }
}

fn Trip.intent_of(self, rank: Size, order: Order) -> Intent {
  // Whatever the player does, a startled calf makes for the nearest adult that it can reach.
  claim if rank > 0 and @herd[rank].mind.mood == :startled {
    if refuge.nearest(@land, @herd, @herd[rank].position) is some(safety) {
      identical(result.aim, safety.route.stops[1]) and result.speed == mind.bolting_speed > 0.0
    }
  }

  elephant = @herd[rank]
  if rank == 0 { return following.lead(elephant, order.aim, @hush) }
  match @herd[rank].mind.mood {
    :startled => mind.bolt(@land, @herd, elephant)
    :sheltering => mind.shelter(@land, @herd, elephant)
    :tempted(melon) | :tugging(melon) => temptation.sidle(elephant, @melons[melon])
    :following | :wary => {
      following.drink(@land, @herd, rank)
        else following.track(@land, elephant, @herd[rank - 1], @hush)
    }
  }
}
