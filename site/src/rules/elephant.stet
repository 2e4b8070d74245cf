// One elephant, and how it moves. Speeds are in units a second, and a grown elephant is
// about 75 units long.
import ./family { Member }
import ./fence { Wire }
import ./hives
import ./land { Land }
import ./mind { Mind }
import ./nudge { Strength }
import ./vector { Vector, approach, toward, turn_between }

// A wire gives a little, so a body can press this close to it, as a share of its radius.
const closest_press = 0.8

// How quickly an elephant can change its heading and its speed.
pub data Agility { turning: F64, quickening: F64 }

pub const ponderous = Agility { turning: 1.05, quickening: 52.0 }
pub const nimble = Agility { turning: 3.4, quickening: 190.0 }

// Where an elephant wants to go, and how fast.
pub data Intent { aim: Vector, speed: F64 }

// Only `walk` can move an elephant. `next_nudge` is the time, by the trip's clock, from which
// rubbing along a wire is a nudge again.
pub type Elephant {
  pub readonly member: Member,
  pub readonly position: Vector,
  pub readonly heading: F64 = 0.0,
  pub readonly speed: F64 = 0.0,
  pub readonly distance_walked: F64 = 0.0,
  pub mind: Mind = Mind {},
  pub next_nudge: F64 = 0.0,
}

pub fn Elephant.new(member: Member, position: Vector) -> Elephant { Elephant { member, position } }

pub fn Elephant.stand_still(self) -> Intent {
  Intent { aim: @position + toward(@heading), speed: 0.0 }
}

// They're the same, apart from what's on their minds and when they may next nudge a wire.
pub spec fn have_the_same_bodies(these: [Elephant], those: [Elephant]) -> Bool {
  these.size == those.size and every rank, this in these {
    identical(this, Elephant { ..those[rank], mind: this.mind, next_nudge: this.next_nudge })
  }
}

pub spec fn crossed_no_wire(land: Land, from: Vector, to: Vector) -> Bool {
  identical(from, to) or land.fence.is_clear(from, to)
}

// Footprints are left by distance, so all of it has to be counted.
pub spec fn counted_the_step(before: Elephant, after: Elephant) -> Bool {
  step = before.position.distance_to(after.position)
  identical(after.distance_walked, before.distance_walked + step)
    or identical((after.position, after.distance_walked), (before.position, before.distance_walked))
}

// `shove` is the speed at which others are pushing it aside.
pub fn Elephant.walk(
  edit self,
  land: Land,
  intent: Intent,
  agility: Agility,
  shove: Vector,
  seconds: F64,
) {
  claim crossed_no_wire(land, old @position, @position) and @member == old @member
  claim counted_the_step(old self, self)

  @steer(intent, agility, seconds)
  wanted = @position + (toward(@heading) * @speed + shove) * seconds
  next = land.confine(@pushed_off_wires(land, wanted))
  if land.fence.is_clear(@position, next) {
    @distance_walked += @position.distance_to(next)
    @position = next
  }
}

// `walk`, in a form that a claim can call.
pub fn Elephant.walked(
  self,
  land: Land,
  intent: Intent,
  agility: Agility,
  shove: Vector,
  seconds: F64,
) -> Elephant {
  var elephant = copy self
  elephant.walk(land, intent, agility, shove, seconds)
  elephant
}

// An elephant slows for a sharp turn. Otherwise it would circle an aim that's close beside it.
fn Elephant.steer(edit self, intent: Intent, agility: Agility, seconds: F64) {
  turn = turn_between(@heading, (intent.aim - @position).angle())
  @heading += approach(0.0, turn, agility.turning * seconds)
  effort = max(0.15, 0.35 + 0.65 * turn.cos())
  @speed = approach(@speed, intent.speed * effort, agility.quickening * seconds)
}

fn Elephant.pushed_off_wires(self, land: Land, wanted: Vector) -> Vector {
  room = @member.radius * closest_press
  var place = wanted
  for index in land.fence.wires_within(room, wanted) {
    foot = land.fence.wires[index].line.nearest_to(place)
    if foot.distance_to(place) < room { place = foot + (place - foot).with_length(room) }
  }

  place
}

pub spec fn Elephant.touches(self, wire: Wire) -> Bool { wire.is_within(@member.radius, @position) }

pub fn Elephant.touched_wires(self, land: Land) -> List<Int> {
  land.fence.wires_within(@member.radius, @position)
}

// The nearest of the wires that its body is against.
pub fn Elephant.touched_wire(self, land: Land) -> Int? {
  claim if result is some(wire) {
    0 <= wire < land.fence.wires.size and @touches(land.fence.wires[wire])
  }

  claim if result is none {
    every wire in land.fence.wires { not @touches(wire) }
  }

  land.fence.nearest_wire_within(@member.radius, @position)
}

pub fn Elephant.is_moving(self) -> Bool { @speed > 2.0 }

// Weight and speed both count, and the lightest touch is enough to wake the nearest hive.
pub fn Elephant.nudge_strength(self) -> Strength {
  claim result >= hives.waking_strength

  (20.0 + @member.radius * 1.5 + @speed * 0.4).to_int_clamped(hives.waking_strength, 100)
}
