// The farmers of the whole land: what wakes them, and what sends them back to bed.
import ./farmer { Farmer, kept_to_his_yard }
import ./fence { Fence }
import ./land { Land }
import ./vector { Vector }

// These are counts of disturbed hives.
const barking_count = 6
pub const waking_count = 10

const seconds_to_settle = 20.0

pub const light_range = 150.0

// Only `awake` has lit lanterns.
pub type Alarm = asleep | warned | awake | back_to_bed

// What can be heard from the homesteads.
pub data Noise { hives_disturbed: Size, are_bees_out: Bool }

// By the trip's clock, `since` is when the alarm last changed, and `quiet_since` is when the last
// bees went in. That's none while any are out.
pub type Watch {
  pub readonly farmers: List<Farmer>,
  pub readonly alarm: Alarm = :asleep,
  pub readonly since: F64 = 0.0,
  pub readonly quiet_since: F64? = 0.0,
}

pub fn Watch.new(land: Land) -> Watch {
  Watch { farmers: land.homesteads().map(homestead => Farmer(homestead)) }
}

pub fn Watch.is_lit(self) -> Bool { @alarm == :awake }

// Where the lit lanterns are.
pub fn Watch.lanterns(self) -> List<Vector> {
  claim every place: Vector { is_lit_by(result, place) == @shines_on(place) }

  if @is_lit() { @farmers.map(farmer => farmer.position) } else { [] }
}

// Wires don't block the light.
pub fn is_lit_by(lanterns: [Vector], place: Vector) -> Bool {
  lanterns.any(lantern => lantern.distance_to(place) < light_range)
}

// `noise`, `leader` and `now` are as they stand at the end of the step.
pub fn Watch.advance(
  edit self,
  fence: Fence,
  noise: Noise,
  leader: Vector,
  seconds: F64,
  now: F64,
) {
  claim kept_to_their_yards(fence, old @farmers, @farmers)
  claim answered(noise, now, old self, self)

  for edit farmer in @farmers { farmer.walk(fence, seconds, now) }
  @quiet_since = if noise.are_bees_out { none } else { @quiet_since else now }
  alarm = @next_alarm(noise, now)
  if alarm == @alarm { return }
  @alarm = alarm
  @since = now
  for edit farmer in @farmers {
    if alarm == :awake { farmer.set_out(leader) }
    if alarm == :back_to_bed { farmer.send_to_bed() }
  }
}

fn Watch.next_alarm(self, noise: Noise, now: F64) -> Alarm {
  match @alarm {
    :asleep | :warned if noise.hives_disturbed >= waking_count => :awake
    :asleep if noise.hives_disturbed >= barking_count => :warned
    :awake if @quiet_since is some(then) and now - then >= seconds_to_settle => :back_to_bed
    :back_to_bed if noise.are_bees_out => :awake
    else => @alarm
  }
}

// The rest of this file says what the claims mean, and none of it runs.

pub spec fn Watch.has_woken(self) -> Bool { @alarm == :awake or @alarm == :back_to_bed }

pub spec fn Watch.shines_on(self, place: Vector) -> Bool {
  @is_lit() and any farmer in @farmers { farmer.position.distance_to(place) < 150.0 }
}

pub spec fn kept_to_their_yards(fence: Fence, before: [Farmer], after: [Farmer]) -> Bool {
  after.size == before.size
    and every i in 0..after.size { kept_to_his_yard(fence, before[i], after[i]) }
}

// The dog warns at 6 hives and the lanterns are lit at 10. After that they're lit by any bees, and
// put out by 20 seconds with none.
pub spec fn answered(noise: Noise, now: F64, before: Watch, after: Watch) -> Bool {
  quiet_since = before.quiet_since else now
  (if noise.are_bees_out {
    after.quiet_since is none
  } else {
    identical(after.quiet_since, some(quiet_since))
  })
    and if before.has_woken() {
      after.has_woken()
        and after.is_lit()
          == (noise.are_bees_out or (before.is_lit() and not (now - quiet_since >= 20.0)))
    } else if noise.hives_disturbed >= 10 {
      after.is_lit()
    } else {
      after.alarm == if noise.hives_disturbed >= 6 { :warned } else { before.alarm }
    }
}
