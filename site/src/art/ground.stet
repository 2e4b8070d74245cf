// Everything that never moves. It's painted once for each night, and copied to every frame.
import browser
import math { tau }
import random { Rng }
import ./fields
import ./pen { Pen, curve, disc, fill, glow, line, outline, oval }
import ../rules/land { Land, river_width, scrub_depth }
import ../rules/vector { Vector, at, toward }

// This keeps the largest land within the 16 million pixels that a phone allows a canvas.
pub const pixels_a_unit = 1.6

const earth = "#75657a"

pub fn paint(land: Land) -> HTMLCanvasElement {
  canvas = document.create_element("canvas")
  canvas.width = land.size.x * pixels_a_unit
  canvas.height = land.size.y * pixels_a_unit
  pen = canvas.get_context("2d") else return canvas
  pen.scale(pixels_a_unit, pixels_a_unit)

  var rng = random.new(land.fence.wires.size)
  paint_earth(pen, land.size, edit rng)
  paint_river(pen, land, edit rng)
  for field in land.fields { fields.paint(pen, field, edit rng) }
  paint_scrub(pen, land, edit rng)
  canvas
}

fn anywhere(size: Vector, edit rng: Rng) -> Vector {
  at(rng.float() * size.x, rng.float() * size.y)
}

fn paint_earth(pen: Pen, size: Vector, edit rng: Rng) {
  pen.fill_style = earth
  pen.fill_rect(0, 0, size.x, size.y)
  for i in 0..120 {
    tint = if i % 2 == 0 { "150 128 134" } else { "72 82 104" }
    glow(pen, anywhere(size, edit rng), 90.0 + rng.float() * 170.0, tint, 0.32)
  }

  for i in 0..2600 {
    color = if i % 2 == 0 { "rgb(220 200 200 / 0.16)" } else { "rgb(30 26 56 / 0.16)" }
    disc(pen, anywhere(size, edit rng), 0.8 + rng.float() * 1.6, color)
  }

  for _ in 0..700 {
    paint_tuft(pen, anywhere(size, edit rng), 8.0, "rgb(176 170 146 / 0.4)", edit rng)
  }
}

fn paint_tuft(pen: Pen, root: Vector, height: F64, color: Str, edit rng: Rng) {
  for blade in -2..=2 {
    tip = root + toward(-1.57 + F64(blade) * 0.4) * (height * (0.6 + rng.float() * 0.7))
    curve(pen, root + at(F64(blade), 0.0), at(root.x, tip.y + 2.0), tip, 1.1, color)
  }
}

// A line that runs the length of the river, `offset` to the east of its near bank.
pub fn along_bank(land: Land, offset: F64) -> List<Vector> {
  List.filled_by(81, i => {
    y = land.size.y * F64(i) / 80.0
    at(land.bank_at(y) + offset, y)
  })
}

pub fn fill_river_between(pen: Pen, land: Land, west: F64, east: F64, color: Str) {
  outline(pen, along_bank(land, west) + along_bank(land, east).reversed())
  fill(pen, color)
}

fn paint_river(pen: Pen, land: Land, edit rng: Rng) {
  for step in 1..=8 {
    fill_river_between(pen, land, F64(step) * -14.0, 500.0, "rgb(186 166 160 / 0.07)")
  }

  fill_river_between(pen, land, -10.0, river_width + 10.0, "#5f5c7c")
  fill_river_between(pen, land, 0.0, river_width, "#4f84ab")
  for step in 1..=9 {
    inset = F64(step) * 12.0
    fill_river_between(pen, land, inset, river_width - inset, "rgb(20 48 108 / 0.14)")
  }

  line(pen, along_bank(land, 0.0), 2.0, "rgb(215 235 255 / 0.55)")
  for _ in 0..60 {
    y = rng.float() * land.size.y
    side = if rng.chance(0.4) { -8.0 } else { river_width }
    paint_tuft(pen, at(land.bank_at(y) + side, y), 19.0, "#35615c", edit rng)
  }
}

// Thorn scrub closes the land on every side.
fn paint_scrub(pen: Pen, land: Land, edit rng: Rng) {
  var places = List<Vector>()
  for x in 0..land.size.x.to_int_clamped() by 34 {
    for y in [0.0, land.size.y] {
      if F64(x) < land.bank_at(y) - 50.0 { places.push(at(F64(x), y)) }
    }
  }

  for y in 0..land.size.y.to_int_clamped() by 34 {
    places.extend([at(0.0, F64(y)), at(land.size.x + 6.0, F64(y))])
  }

  rng.shuffle(edit places)
  for place in places {
    paint_bush(pen, place + anywhere(at(24.0, 24.0), edit rng) - 12.0, scrub_depth * 0.75, edit rng)
  }
}

// The moon is in the northwest, so each layer of leaves is lighter and further that way.
pub fn paint_bush(pen: Pen, center: Vector, radius: F64, edit rng: Rng) {
  oval(pen, center + radius * 0.22, radius, radius * 0.9, 0.0, "rgb(14 14 40 / 0.3)")
  for layer, color in ["#1b3340", "#234650", "#305d5e", "#44786e"] {
    reach = radius * (0.72 - F64(layer) * 0.09)
    for _ in 0..9 {
      offset = toward(rng.float() * tau) * (rng.float().sqrt() * reach) - F64(layer) * radius * 0.05
      disc(pen, center + offset, radius * (0.42 - F64(layer) * 0.1), color)
    }
  }
}
