// The wires, the hives and their bees, and the ripe melons behind them.
import browser
import ./pen { Pen, curve, disc, fill, glow, line, outline, oval, placed, ring, scatter, stroke }
import ../rules/camera { Camera }
import ../rules/fence { Wire }
import ../rules/hives { Hive, swarm_seconds }
import ../rules/mind { fright_range }
import ../rules/trip { Trip }
import ../rules/vector { Vector, at, toward }

// A wire starts to shine as a warning when an elephant is this far from touching it.
const warning_range = 34.0

pub fn draw(pen: Pen, trip: Trip, camera: Camera, time: F64) {
  for index, wire in trip.land.fence.wires {
    if not camera.shows(wire.hive(), 70.0) { continue }
    hive = trip.hives[index]
    across = (wire.line.to - wire.line.from).right().with_length(1.0)
    sway = (time * 8.0 + F64(index)).sin() * hive.swing * 17.0
    place = wire.hive() + across * (sway + (time * 1.3 + F64(index)).sin() * 0.7)
    draw_wire(pen, wire, place, danger_to(wire, trip))
    draw_hive(pen, hive, place, across.right().angle() + sway * 0.03)
  }

  for post in trip.land.fence.posts {
    if not camera.shows(post, 20.0) { continue }
    line(pen, [post, post + at(8.0, 8.0)], 6.0, "rgb(14 14 40 / 0.3)")
    disc(pen, post, 4.4, "#b9a08c")
    stroke(pen, 1.8, "#382c3c")
  }
}

// This runs from 0, while everyone is well clear, to 1 at a touch.
fn danger_to(wire: Wire, trip: Trip) -> F64 {
  var danger = 0.0
  for elephant in trip.herd {
    room = wire.line.distance_to(elephant.position) - elephant.member.radius
    danger = max(danger, 1.0 - room / warning_range)
  }

  min(danger, 1.0)
}

fn draw_wire(pen: Pen, wire: Wire, hive: Vector, danger: F64) {
  points = [wire.line.from, hive, wire.line.to]
  if danger > 0.0 { line(pen, points, 9.0, "rgb(255 110 70 / {danger * 0.75})") }
  line(pen, points, 1.5, "#d9dcef")
}

fn draw_hive(pen: Pen, hive: Hive, place: Vector, angle: F64) {
  oval(pen, place + at(6.0, 7.0), 14.0, 9.0, angle, "rgb(14 14 40 / 0.3)")
  placed(pen, place, angle, 1.0, () => {
    pen.begin_path()
    pen.round_rect(-13, -8, 26, 16, 4)
    fill(pen, if hive.is_disturbed() { "#f0623c" } else { "#f6bd3f" })
    stroke(pen, 1.6, "#4d2f2a")
    for x in [-6.0, 0.0, 6.0] {
      line(pen, [at(x, -6.0), at(x, 6.0)], 1.5, "rgb(110 56 24 / 0.55)")
    }

    line(pen, [at(-9.5, -4.5), at(9.5, -4.5)], 1.8, "rgb(255 250 220 / 0.5)")
  })
}

// The haze round a swarm shows how far off it can startle a calf.
pub fn draw_bees(pen: Pen, trip: Trip, camera: Camera, time: F64) {
  for index, hive in trip.hives {
    home = trip.land.fence.wires[index].hive()
    if not hive.are_bees_out() or not camera.shows(home, fright_range) { continue }
    spread = min(1.0, min(hive.swarming, (swarm_seconds - hive.swarming) * 3.0 + 0.1))
    glow(pen, home, fright_range, "255 140 50", 0.26 * spread)
    for bee in index * 16..index * 16 + 16 {
      angle = time * (scatter(bee, 1.0) - 0.5) * 9.0 + F64(bee)
      radius = (20.0 + scatter(bee, 2.0) * 62.0 + 10.0 * (time * 6.0 + F64(bee)).sin()) * spread
      disc(pen, home + toward(angle) * radius, 2.3, "#ffd84d")
      stroke(pen, 1.1, "#2a1c1c")
    }
  }
}

pub fn draw_melons(pen: Pen, trip: Trip, time: F64) {
  for index, melon in trip.melons {
    if melon.is_taken {
      draw_rinds(pen, melon.place)
    } else {
      glow(pen, melon.place, 52.0, "190 255 140", 0.36 + 0.1 * (time * 2.5 + F64(index)).sin())
      draw_melon(pen, melon.place, F64(index) + 0.5, 14.0)
    }
  }
}

pub fn draw_melon(pen: Pen, place: Vector, angle: F64, size: F64) {
  placed(pen, place, angle, size, () => {
    oval(pen, Vector {}, 1.0, 0.8, 0.0, "#9fe06a")
    stroke(pen, 0.12, "#1d4a34")
    for bulge in [-1.0, -0.35, 0.35, 1.0] {
      curve(pen, at(-0.92, 0.0), at(0.0, bulge * 1.1), at(0.92, 0.0), 0.13, "#35894a")
    }
  })
}

fn draw_rinds(pen: Pen, place: Vector) {
  for piece in 0..3 {
    angle = F64(piece) * 2.2
    oval(pen, place + toward(angle) * 8.0, 3.0, 6.0, angle, "#e2687a")
    stroke(pen, 1.5, "#5fae58")
  }
}
