// An elephant from above. It's drawn facing along x, with its radius as the unit.
import browser
import math { pi }
import ./pen { Pen, curve, disc, fill, line, oval, placed, stroke }
import ../rules/elephant { Elephant }
import ../rules/mind { Mood }
import ../rules/trail { stride_of }
import ../rules/trip { Trip }
import ../rules/vector { Vector, at, toward }

data Hide { dark: Literal, skin: Literal, light: Literal, ear: Literal }

const adult_hide = Hide { dark: "#3d3f63", skin: "#a3abc6", light: "#bcc4da", ear: "#9198b8" }
const calf_hide = Hide { dark: "#4a4468", skin: "#c6c2d8", light: "#dedaea", ear: "#cbb0c6" }

// `gait` swings between -1 and 1 with its strides, and `flare` is how far its ears stand out.
data Pose { gait: F64, flare: F64, trunk_tip: Vector, tail_swing: F64 }

// `time` is for the small movements that go on while the trip's own clock is stopped.
pub fn draw_herd(pen: Pen, trip: Trip, time: F64) {
  for elephant in trip.herd {
    radius = elephant.member.radius
    shadow = elephant.position + radius * 0.28
    oval(pen, shadow, radius * 1.45, radius * 1.02, elephant.heading, "rgb(18 16 48 / 0.32)")
  }

  // The calves are drawn last, so that one who's pressed against an adult isn't hidden.
  for is_calf in [false, true] {
    for rank, elephant in trip.herd {
      if elephant.member.is_calf != is_calf { continue }
      draw_elephant(pen, elephant, pose_of(trip, rank, time + F64(rank) * 1.7))
    }
  }
}

fn draw_elephant(pen: Pen, elephant: Elephant, pose: Pose) {
  member = elephant.member
  hide = if member.is_calf { calf_hide } else { adult_hide }
  placed(pen, elephant.position, elephant.heading + pose.gait * 0.03, member.radius, () => {
    draw_body(pen, hide, pose)
    draw_head(pen, hide, pose, not member.is_calf)
  })
}

fn pose_of(trip: Trip, rank: Size, time: F64) -> Pose {
  elephant = trip.herd[rank]
  mood = elephant.mind.mood
  gait = (elephant.distance_walked / stride_of(elephant.member) * pi * 0.7).sin()
  alarm = if mood == :startled { 1.0 } else if rank == 0 { trip.hush } else { 0.0 }
  flare = 0.35 + 0.2 * (time * 1.9).sin() + alarm * (0.55 + 0.1 * (time * 22.0).sin())
  trunk_tip = match mood {
    :tempted(melon) | :tugging(melon) => reaching_for(elephant, trip.melons[melon].place)
    else => at(2.15, 0.3 * (time * 1.3).sin() + gait * 0.12)
  }

  Pose { gait, flare, trunk_tip, tail_swing: (time * 3.1).sin() }
}

fn reaching_for(elephant: Elephant, melon: Vector) -> Vector {
  offset = (melon - elephant.position) / elephant.member.radius
  turn = vector.turn_between(elephant.heading, offset.angle()).clamp(-0.9, 0.9)
  toward(turn) * offset.length().clamp(2.0, 3.5)
}

fn draw_body(pen: Pen, hide: Hide, pose: Pose) {
  for side in [-1.0, 1.0] {
    swing = pose.gait * side * 0.24
    for foot in [at(0.3 + swing, side * 0.66), at(-0.82 - swing, side * 0.64)] {
      disc(pen, foot, 0.27, hide.ear)
      stroke(pen, 0.06, hide.dark)
    }
  }

  tail_tip = at(-1.78, pose.tail_swing * 0.24)
  curve(pen, at(-1.3, 0.0), at(-1.58, 0.0), tail_tip, 0.09, hide.skin)
  oval(pen, tail_tip, 0.14, 0.08, -pose.tail_swing * 0.7, hide.dark)
  oval(pen, at(-0.3, 0.0), 1.08, 0.8, 0.0, hide.skin)
  stroke(pen, 0.07, hide.dark)
  oval(pen, at(-0.34, 0.0), 0.84, 0.48, 0.0, hide.light)
  line(pen, [at(-1.1, 0.0), at(0.3, 0.0)], 0.05, hide.skin)
  for x in [-0.85, -0.55] {
    curve(pen, at(x, -0.4), at(x - 0.2, 0.0), at(x, 0.4), 0.04, hide.skin)
  }
}

fn draw_head(pen: Pen, hide: Hide, pose: Pose, has_tusks: Bool) {
  for side in [-1.0, 1.0] {
    draw_ear(pen, hide, side, pose.flare)
    if has_tusks {
      curve(pen, at(1.15, side * 0.3), at(1.6, side * 0.48), at(1.82, side * 0.3), 0.12, "#fff6dd")
    }
  }

  draw_trunk(pen, pose.trunk_tip, 0.13, hide.dark)
  oval(pen, at(0.86, 0.0), 0.54, 0.5, 0.0, hide.skin)
  stroke(pen, 0.07, hide.dark)
  draw_trunk(pen, pose.trunk_tip, 0.0, hide.skin)
  oval(pen, at(0.82, 0.0), 0.34, 0.3, 0.0, hide.light)
  for side in [-1.0, 1.0] { disc(pen, at(1.12, side * 0.33), 0.065, "#20203c") }
}

fn draw_ear(pen: Pen, hide: Hide, side: F64, flare: F64) {
  placed(pen, at(0.78, side * 0.36), side * (flare - 0.75) * -0.9, 1.0, () => {
    pen.begin_path()
    pen.move_to(0.14, 0)
    pen.bezier_curve_to(0.46, side * 0.5, 0.3, side * 1.12, -0.24, side * 1.04)
    pen.bezier_curve_to(-0.9, side * 1.0, -0.95, side * 0.25, -0.3, side * -0.06)
    fill(pen, hide.ear)
    stroke(pen, 0.06, hide.dark)
  })
}

// The trunk tapers, so it's drawn in short pieces. `extra` widens it for its outline.
fn draw_trunk(pen: Pen, tip: Vector, extra: F64, color: Str) {
  (root, bend) = (at(1.15, 0.0), at(1.8, tip.y * -0.2))
  var previous = root
  for piece in 1..=6 {
    share = F64(piece) / 6.0
    next = root.blend(bend, share).blend(bend.blend(tip, share), share)
    line(pen, [previous, next], 0.42 - share * 0.24 + extra, color)
    previous = next
  }
}
