// One farmer, and how he walks.
import ./fence { Fence }
import ./land { Field }
import ./round { Round }
import ./segment { Segment }
import ./vector { Vector }

const walking_speed = 40.0

// His walk is recorded in pieces of about this length, however short the steps are.
const stretch_length = 8.0

// A piece of a walk, and when he got to the end of it.
pub data Stretch { line: Segment, seconds: F64 }

// `stops` are where he's going next. `lap` is what he walks after those, again and again, and is
// empty once he has been sent to bed. `patrolled` is all that he has walked with his lantern lit.
pub type Farmer {
  pub readonly homestead: Field,
  pub readonly position: Vector,
  pub readonly heading: F64 = 0.0,
  pub readonly patrolled: List<Stretch> = [],
  round: Round,
  stops: List<Vector> = [],
  lap: List<Vector> = [],
}
  claim identical(@position, @homestead.middle()) or @homestead.contains(@position)

pub fn Farmer.new(homestead: Field) -> Farmer {
  Farmer { homestead, position: homestead.middle(), round: Round(homestead) }
}

pub spec fn kept_to_his_yard(fence: Fence, before: Farmer, after: Farmer) -> Bool {
  identical(after.homestead, before.homestead)
    and (identical(after.position, before.position)
      or (after.homestead.contains(after.position)
        and fence.is_clear(before.position, after.position)))
}

pub fn Farmer.is_asleep(self) -> Bool { @stops.is_empty() }

pub fn Farmer.set_out(edit self, leader: Vector) {
  @lap = @round.lap_from_nearest(leader)
  @stops = @round.way_across(@position, @lap[0])
}

pub fn Farmer.send_to_bed(edit self) {
  @lap = []
  @stops = @round.way_across(@position, @homestead.middle())
}

// `now` is the trip's clock at the end of the step.
pub fn Farmer.walk(edit self, fence: Fence, seconds: F64, now: F64) {
  claim kept_to_his_yard(fence, old self, self)

  if @is_asleep() { return }
  next = @pass_stops(walking_speed * seconds)
  if not @homestead.contains(next) or not fence.is_clear(@position, next) { return }
  if not @lap.is_empty() { @record(Segment { from: @position, to: next }, now) }
  @position = next
}

// Crosses off the stops that are within a distance, and returns where that distance takes him.
fn Farmer.pass_stops(edit self, distance: F64) -> Vector {
  var place = @position, left = distance
  while @stops.first() is some(stop) {
    gap = place.distance_to(stop)
    if gap > left {
      @heading = (stop - place).angle()
      return place.blend(stop, left / gap)
    }

    place = stop
    left -= gap
    @stops.remove(0)
    if @stops.is_empty() { @stops = @lap }
  }

  place
}

fn Farmer.record(edit self, step: Segment, now: F64) {
  var line = step
  if @patrolled.last()?.line is some(last)
      and last.to == step.from
      and last.from.distance_to(last.to) < stretch_length {
    line.from = last.from
    _ = @patrolled.pop()
  }

  @patrolled.push(Stretch { line, seconds: now })
}
