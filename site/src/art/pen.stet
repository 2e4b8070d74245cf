// The few shapes that everything is drawn from.
import browser
import math { tau }
import ../rules/vector { Vector }

pub type Pen = CanvasRenderingContext2D

pub fn disc(pen: Pen, center: Vector, radius: F64, color: Str) {
  oval(pen, center, radius, radius, 0.0, color)
}

pub fn oval(pen: Pen, center: Vector, long: F64, wide: F64, angle: F64, color: Str) {
  pen.begin_path()
  pen.ellipse(center.x, center.y, long, wide, angle, 0, tau)
  fill(pen, color)
}

pub fn ring(pen: Pen, center: Vector, radius: F64, width: F64, color: Str) {
  pen.begin_path()
  pen.arc(center.x, center.y, radius, 0, tau)
  stroke(pen, width, color)
}

// A disc that fades to nothing at its edge. `rgb` is three numbers, such as "255 200 90".
pub fn glow(pen: Pen, center: Vector, radius: F64, rgb: Str, strength: F64) {
  fade = pen.create_radial_gradient(center.x, center.y, 0, center.x, center.y, radius)
  fade.add_color_stop(0, "rgb({rgb} / {strength})")
  fade.add_color_stop(1, "rgb({rgb} / 0)")
  pen.fill_style = fade
  pen.fill_rect(center.x - radius, center.y - radius, radius * 2.0, radius * 2.0)
}

// Begins a path through the points, for `fill` or `stroke`.
pub fn outline(pen: Pen, points: [Vector]) {
  pen.begin_path()
  for point in points { pen.line_to(point.x, point.y) }
}

pub fn line(pen: Pen, points: [Vector], width: F64, color: Str) {
  outline(pen, points)
  stroke(pen, width, color)
}

pub fn dashes(pen: Pen, points: [Vector], width: F64, color: Str) {
  pen.set_line_dash([width, width * 3.0])
  line(pen, points, width, color)
  pen.set_line_dash(List<F64>())
}

pub fn curve(pen: Pen, from: Vector, pull: Vector, to: Vector, width: F64, color: Str) {
  pen.begin_path()
  pen.move_to(from.x, from.y)
  pen.quadratic_curve_to(pull.x, pull.y, to.x, to.y)
  stroke(pen, width, color)
}

pub fn fill(pen: Pen, color: Str) {
  pen.fill_style = color
  pen.fill()
}

pub fn stroke(pen: Pen, width: F64, color: Str) {
  pen.line_width = width
  pen.line_cap = :round
  pen.line_join = :round
  pen.stroke_style = color
  pen.stroke()
}

// Draws with the origin at `place`, and x pointing along `angle`.
pub fn placed(pen: Pen, place: Vector, angle: F64, scale: F64, draw: fn()) {
  pen.save()
  pen.translate(place.x, place.y)
  pen.rotate(angle)
  pen.scale(scale, scale)
  draw()
  pen.restore()
}

// A number from 0 to 1 that looks random, but is always the same for the same arguments.
pub fn scatter(index: Int, salt: F64) -> F64 {
  ((F64(index) * 12.9898 + salt * 78.233).sin() * 43758.5453).floor_mod(1.0)
}
