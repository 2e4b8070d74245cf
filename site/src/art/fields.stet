// What the farmers grow, and where they live.
import browser
import math { tau }
import random { Rng }
import ./ground { paint_bush }
import ./pen { Pen, curve, disc, fill, glow, line, outline, oval, ring }
import ../rules/land { Field, Planting }
import ../rules/vector { Vector, at, toward }

table soil_of(planting: Planting) -> Literal {
  :maize      => "#2e3f47"
  :melons     => "#3a394e"
  :beans      => "#38344a"
  :sunflowers => "#30404a"
  :homestead  => "#54485f"
}

// Between rows, and between the plants of a row. A homestead has no rows.
table spacings_of(planting: Planting) -> (F64, F64)? {
  :maize      => (34.0, 23.0)
  :melons     => (46.0, 34.0)
  :beans      => (30.0, 15.0)
  :sunflowers => (40.0, 33.0)
  :homestead  => none
}

pub fn paint(pen: Pen, field: Field, edit rng: Rng) {
  outline(pen, field.corners)
  fill(pen, soil_of(field.planting))
  (row_spacing, plant_spacing) =
    spacings_of(field.planting) else return paint_homestead(pen, field, edit rng)

  rows = rows_of(field, row_spacing, plant_spacing, rng.chance(0.5))
  for row in rows { line(pen, row, row_spacing * 0.5, "rgb(14 16 36 / 0.26)") }
  for row in rows {
    for place in row {
      if rng.chance(0.04) { continue }
      paint_plant(pen, field.planting, place + toward(rng.float() * tau) * 2.0, edit rng)
    }
  }
}

// Runs of planting places, along the field's first side or across it, clear of the wires.
fn rows_of(
  field: Field,
  row_spacing: F64,
  plant_spacing: F64,
  is_across: Bool,
) -> List<List<Vector>> {
  side = (field.corners[1] - field.corners[0]).with_length(1.0)
  along = if is_across { side.right() } else { side }
  var rows = List<List<Vector>>()
  for row in -36..36 {
    var run = List<Vector>()
    for plant in -80..=80 {
      place = field.corners[0]
        + along.right() * (F64(row) * row_spacing)
        + along * (F64(plant) * plant_spacing)
      if is_well_inside(field, place, 26.0) {
        run.push(place)
      } else if not run.is_empty() {
        rows.push(replace(edit run, []))
      }
    }
  }

  rows
}

fn is_well_inside(field: Field, place: Vector, margin: F64) -> Bool {
  field.contains(place) and not field.sides.any(side => side.distance_to(place) < margin)
}

fn paint_plant(pen: Pen, planting: Planting, place: Vector, edit rng: Rng) {
  turn = rng.float() * tau
  match planting {
    :maize => {
      for leaf in 0..6 {
        angle = turn + F64(leaf) * 1.1
        tip = place + toward(angle + 0.5) * (11.0 + rng.float() * 6.0)
        curve(
          pen,
          place,
          place + toward(angle) * 10.0,
          tip,
          2.6,
          if leaf % 2 == 0 { "#3f7566" } else { "#5c9577" },
        )
      }

      disc(pen, place, 1.8, "#a9bd8a")
    }
    :melons => paint_leaves(pen, place, turn, 5, 10.0, "#2f6158", "#417a66")
    :beans => paint_leaves(pen, place, turn, 3, 5.5, "#356a68", "#4f8b7c")
    :sunflowers => {
      paint_leaves(pen, place, turn, 4, 9.0, "#2c5755", "#38695d")
      for petal in 0..8 {
        disc(pen, place + toward(turn + F64(petal) * tau / 8.0) * 5.5, 2.6, "#97925e")
      }

      disc(pen, place, 4.0, "#3a3040")
    }
    :homestead => {}
  }
}

fn paint_leaves(pen: Pen, place: Vector, turn: F64, count: Int, size: F64, dark: Str, light: Str) {
  for leaf in 0..count {
    angle = turn + F64(leaf) * tau / F64(count)
    oval(
      pen,
      place + toward(angle) * size,
      size * 0.8,
      size * 0.58,
      angle,
      if leaf % 2 == 0 { light } else { dark },
    )
  }
}

// The first free spot gets the fire, the next few get huts, and the rest get trees. The middle
// is left clear for the farmer to sleep in.
fn paint_homestead(pen: Pen, field: Field, edit rng: Rng) {
  middle = field.middle()
  var spots = List<Vector>()
  for attempt in 76..400 {
    spot = middle + toward(rng.float() * tau) * F64(attempt)
    if is_well_inside(field, spot, 62.0) and spots.all(other => other.distance_to(spot) > 98.0) {
      spots.push(spot)
    }
  }

  fire = spots.first() else return
  glow(pen, fire, 170.0, "255 150 70", 0.5)
  paint_fire(pen, fire)
  for index, spot in spots[1..] {
    if index < 3 {
      paint_hut(pen, spot, fire)
    } else {
      paint_bush(pen, spot, 30.0 + rng.float() * 20.0, edit rng)
    }
  }
}

fn paint_fire(pen: Pen, place: Vector) {
  for stone in 0..9 {
    disc(pen, place + toward(F64(stone) * tau / 9.0) * 13.0, 3.6, "#4b3a44")
  }

  glow(pen, place, 24.0, "255 190 90", 0.9)
  disc(pen, place, 6.5, "#ff8a3c")
  disc(pen, place, 3.5, "#ffe9a8")
}

// A round thatched roof, which is lit on the side that faces the fire.
fn paint_hut(pen: Pen, place: Vector, fire: Vector) {
  to_fire = (fire - place).with_length(1.0)
  disc(pen, place - to_fire * 10.0, 41.0, "rgb(14 14 40 / 0.35)")
  disc(pen, place, 39.0, "#5b4a4e")
  for straw in 0..64 {
    direction = toward(F64(straw) * tau / 64.0)
    lightness = 40.0 + direction.dot(to_fire) * 15.0 + F64(straw % 3) * 3.0
    line(
      pen,
      [place, place + direction * (38.0 + F64(straw % 2) * 3.0)],
      2.6,
      "hsl(28 {lightness - 12.0}% {lightness}%)",
    )
  }

  for radius in [14.0, 28.0] { ring(pen, place, radius, 1.4, "rgb(40 28 44 / 0.4)") }
  disc(pen, place, 4.5, "#43343f")
}
