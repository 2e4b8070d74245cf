// The hives that hang on the wires, and the bees in them.
import ./fence { Fence }
import ./nudge { Strength, loss_at_a_post, spread }
import ./vector { Vector }

// A hive that's shaken less than this swings, but its bees sleep on.
pub const waking_strength = 30

pub const swarm_seconds = 5.0
const seconds_at_a_post = 0.16
const settling_seconds = 3.5

// `incoming` is a nudge that's on its way along the wires, and will arrive after `delay`. `swing`
// runs from 0 to 1, and `swarming` is how many more seconds the bees will be out. `awake_for` is
// how long ago it was first disturbed.
pub type Hive {
  pub readonly hardest_shake: Strength = 0,
  pub readonly swing: F64 = 0.0,
  pub readonly swarming: F64 = 0.0,
  pub readonly awake_for: F64 = 0.0,
  incoming: Strength = 0,
  delay: F64 = 0.0,
}
  // The bees are never out of a hive that isn't counted.
  claim if @swarming > 0.0 { @hardest_shake >= waking_strength }

pub fn Hive.new() -> Hive { Hive {} }

pub fn Hive.is_disturbed(self) -> Bool { @hardest_shake >= waking_strength }

pub fn Hive.are_bees_out(self) -> Bool { @swarming > 0.0 }

// Its bees are out, or a nudge is on its way that will bring them out.
pub fn Hive.is_roused(self) -> Bool { @are_bees_out() or @incoming >= waking_strength }

// The hardest nudge that it has been sent, whether or not that has arrived yet.
pub spec fn Hive.hardest_sent(self) -> Strength { max(@hardest_shake, @incoming) }

// Nudges may have been sent, but no time has passed.
pub spec fn were_only_sent_to(before: [Hive], after: [Hive]) -> Bool {
  after.size == before.size and every i, hive in after {
    identical(hive.swarming, before[i].swarming) and hive.incoming >= before[i].incoming
  }
}

// Sends a nudge along the fence from the wire at `touched`.
pub fn send_nudge(edit hives: List<Hive>, fence: Fence, touched: Size, strength: Strength) {
  require hives.size == fence.wires.size and touched < hives.size
  claim were_only_sent_to(old hives, hives)

  // Each hive gets what its own wire feels, and one whose wire feels nothing is left alone.
  spec expected = spread(fence.wires, touched, strength)
  claim every i in 0..hives.size {
    hives[i].incoming == max((old hives)[i].incoming, expected[i])
      and hives[i].hardest_shake == (old hives)[i].hardest_shake
      and if expected[i] == 0 { identical(hives[i], (old hives)[i]) }
  }

  felt = spread(fence.wires, touched, strength)
  for index in 0..hives.size {
    if felt[index] <= hives[index].incoming { continue }
    posts_passed = (strength - felt[index]) / loss_at_a_post
    hives[index].incoming = felt[index]
    hives[index].delay = F64(posts_passed) * seconds_at_a_post
  }
}

pub fn Hive.advance(edit self, seconds: F64) {
  require seconds >= 0.0

  // Only a nudge can disturb a hive, and once it's disturbed, that's never forgotten.
  claim old @hardest_shake <= @hardest_shake <= max(old @hardest_shake, old @incoming)

  // No nudge is lost on the way. When its delay is up, it shakes the hive, and may wake the bees.
  claim @hardest_sent() == old @hardest_sent()
  claim if old @delay <= seconds <= 1.0 {
    @hardest_shake == old @hardest_sent()
      and if old @incoming >= waking_strength { @swarming == swarm_seconds }
  }

  if @is_disturbed() { @awake_for += seconds }
  @swing = max(0.0, @swing - seconds / settling_seconds)
  @swarming = max(0.0, @swarming - seconds)
  @delay = max(0.0, @delay - seconds)
  if @incoming == 0 or @delay > 0.0 { return }

  @swing = max(@swing, F64(@incoming) / 100.0)
  @hardest_shake = max(@hardest_shake, @incoming)
  if @incoming >= waking_strength { @swarming = swarm_seconds }
  @incoming = 0
}

pub fn advance_all(edit hives: List<Hive>, seconds: F64) {
  claim hives.size == old hives.size
  claim every i, hive in hives {
    hive.hardest_sent() == (old hives)[i].hardest_sent()
      and hive.hardest_shake >= (old hives)[i].hardest_shake
      and if (old hives)[i].incoming >= waking_strength { hive.is_roused() }
  }

  // No hive is passed over: each nudge whose delay is up arrives.
  claim every i, hive in hives {
    if (old hives)[i].delay <= seconds <= 1.0 { hive.hardest_shake == hive.hardest_sent() }
  }

  for edit hive in hives { hive.advance(seconds) }
}

// Where the bees are out.
pub fn swarms(hives: [Hive], fence: Fence) -> List<Vector> {
  proved require hives.size == fence.wires.size
  claim every i, hive in hives {
    if hive.swarming > 0.0 {
      any place in result { identical(place, fence.wires[i].hive()) }
    }
  }

  claim every place in result {
    any i, hive in hives {
      hive.swarming > 0.0 and identical(place, fence.wires[i].hive())
    }
  }

  var places = List<Vector>()
  for index, hive in hives {
    if hive.are_bees_out() { places.push(fence.wires[index].hive()) }
  }

  places
}
