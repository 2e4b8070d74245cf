// One walk to the river, from its first step to its last.
import ./elephant { Elephant, Intent, crossed_no_wire, nimble, ponderous }
import ./family { Member }
import ./following
import ./land { Land }
import ./vector { Vector, approach, at }

// A longer step would make the elephants clumsy, so split the time into steps of at most this.
pub const longest_step = 1.0 / 30.0

// A rumble takes hold quickly and wears off slowly. These are shares of its full effect, a second.
const hush_rising = 3.0
const hush_fading = 1.1

pub type HerdSize = Int where 1 <= it <= 7

// What the player asks of the leader. With no aim, she comes to a stop.
pub data Order { aim: Vector? = none, is_rumbling: Bool = false }

pub type Trip {
  pub readonly land: Land,
  pub readonly herd: List<Elephant>,
  pub readonly hush: F64 = 0.0,
  pub readonly seconds: F64 = 0.0,
}
  claim @herd.size >= 1

// The family sets out in a line, facing east.
pub fn Trip.new(take land: Land, start: Vector, size: HerdSize) -> Trip {
  claim result.herd.size == size

  herd = List.filled_by(size, i => Elephant(Member.all[i], start - at(F64(i) * 66.0, 0.0)))
  Trip { land, herd }
}

pub fn Trip.leader(self) -> Elephant { @herd[0] }

pub fn Trip.count_at_water(self) -> Size {
  @herd.count(elephant => @land.is_at_water(elephant.position))
}

pub fn Trip.is_over(self) -> Bool {
  claim result == every elephant in @herd { @land.is_at_water(elephant.position) }

  @count_at_water() == @herd.size
}

pub fn Trip.advance(edit self, order: Order, seconds: F64) {
  claim if old @is_over() { identical(self, old self) }

  // Nobody is ever dropped from the family, and nobody steps across a wire.
  claim identical(@land, old @land) and stayed_together(@land, old @herd, @herd)

  if @is_over() { return }
  @seconds += seconds
  @hush = if order.is_rumbling {
    approach(@hush, 1.0, hush_rising * seconds)
  } else {
    approach(@hush, 0.0, hush_fading * seconds)
  }

  intents = List.filled_by(@herd.size, place => @intent_of(place, order))
  walk_all(@land, edit @herd, intents, seconds)
}

spec fn stayed_together(land: Land, before: [Elephant], after: [Elephant]) -> Bool {
  after.size == before.size and every i in 0..after.size {
    after[i].member == before[i].member
      and crossed_no_wire(land, before[i].position, after[i].position)
  }
}

fn walk_all(land: Land, edit herd: List<Elephant>, intents: [Intent], seconds: F64) {
  claim stayed_together(land, old herd, herd)

  for place in 0..herd.size {
    shove = following.jostle(herd, place)
    agility = if place == 0 { ponderous } else { nimble }
    herd[place].walk(land, intents[place], agility, shove, seconds)
  }
}

fn Trip.intent_of(self, place: Size, order: Order) -> Intent {
  if place == 0 { return following.lead(@herd[0], order.aim, @hush) }
  following.drink(@land, @herd, place)
    else following.track(@land, @herd[place], @herd[place - 1], @hush)
}
