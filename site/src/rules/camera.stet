// Which part of the land is on the screen.
import ./following { walking_speed }
import ./trip { Trip }
import ./vector { Vector, at, toward }

// Any screen shows about as much land as a square of this side would.
const field_of_view = 960.0

// An upright screen shows this much to the leader's east, which leaves 400 when the camera lags
// in a turn. To keep the family in view too, it shows this width if the land is tall enough.
const upright_lead = 425.0
const upright_width = 800.0

// However narrow the screen is, the leader stays this far from its edge.
const leader_margin = 50.0

// `screen` is the canvas's size in CSS pixels, and `zoom` is pixels to a unit of ground.
pub data Camera { center: Vector, zoom: F64, screen: Vector }

pub fn Camera.to_ground(self, pixel: Vector) -> Vector { @center + (pixel - @screen / 2.0) / @zoom }
pub fn Camera.to_screen(self, place: Vector) -> Vector { (place - @center) * @zoom + @screen / 2.0 }

pub fn Camera.shows(self, place: Vector, margin: F64) -> Bool {
  half = @screen / (2.0 * @zoom) + margin
  (place.x - @center.x).abs() < half.x and (place.y - @center.y).abs() < half.y
}

pub table Shot | closeness: F64 {
  for_steering | 1.0
  close_up     | 1.35
}

// Looks a little ahead of the leader and back along the line, but never so far that she's lost, and
// never past the edge of the land.
pub fn framing(trip: Trip, screen: Vector, shot: Shot = :for_steering) -> Camera {
  size = trip.land.size
  least_zoom = max(screen.x / size.x, screen.y / size.y)
  usual_zoom = (screen.x * screen.y).sqrt() / field_of_view * shot.closeness

  // Nobody steers by a close-up, so that needn't look ahead.
  is_narrow = screen.x < screen.y and shot == :for_steering
  zoom =
    max(if is_narrow { min(usual_zoom, screen.x / upright_width) } else { usual_zoom }, least_zoom)
  half = screen / (2.0 * zoom)
  leader = trip.leader()
  back = trip.herd[trip.herd.size - 1].position - leader.position
  var lean = within(toward(leader.heading) * 50.0 + back * 0.3, half * 0.4)
  if is_narrow {
    // This gives way only as she turns west. If the view swung sooner, it would drag the aim of a
    // finger that's held still.
    share = min(1.0, 1.0 + leader.heading.cos())
    lean.x += max(0.0, min(upright_lead - half.x, half.x - leader_margin) - lean.x) * share
  }

  wanted = leader.position + lean
  Camera { center: size / 2.0 + within(wanted - size / 2.0, size / 2.0 - half), zoom, screen }
}

fn within(offset: Vector, most: Vector) -> Vector {
  at(max(-most.x, min(offset.x, most.x)), max(-most.y, min(offset.y, most.y)))
}

pub fn Camera.drift_to(edit self, goal: Camera, seconds: F64) {
  // A screen that has changed its size needs its new picture at once.
  share = if goal.screen == @screen { min(1.0, seconds * 3.0) } else { 1.0 }
  var center = @center.blend(goal.center, share)

  // An upright screen has no room to fall behind as she walks east.
  if goal.screen.x < goal.screen.y {
    center.x = max(center.x, min(goal.center.x, @center.x + walking_speed * seconds))
  }

  self = Camera { ..goal, center }
}
