// One frame of the game.
import browser
import ./elephants
import ./farmers
import ./fences
import ./light
import ./pen { Pen, disc, oval, ring }
import ./signs
import ../rules/camera { Camera }
import ../rules/trip { Trip }
import ../rules/vector { Vector }

// Prints fade from the ground, though the map keeps them all.
const footprint_seconds = 14.0

// `time` is in seconds, and never stops.
pub data Frame { trip: read Trip, camera: Camera, destination: Vector?, dawn: F64, time: F64 }

pub fn draw(pen: Pen, scenery: HTMLCanvasElement, frame: Frame) {
  (trip, camera, time) = (frame.trip, frame.camera, frame.time)
  scale = camera.zoom * F64(pen.canvas.width) / camera.screen.x
  corner = camera.to_ground(Vector {})
  pen.set_transform(scale, 0, 0, scale, -corner.x * scale, -corner.y * scale)
  draw_ground(pen, scenery, trip.land.size, camera)

  draw_footprints(pen, trip, camera)
  light.draw_water(pen, trip, camera, time)
  if frame.destination is some(place) { draw_destination(pen, place, time) }
  draw_rumble(pen, trip, time)
  light.draw_dawn(pen, frame.dawn)
  farmers.draw_pools(pen, trip.watch)
  fences.draw_melons(pen, trip, time)
  fences.draw(pen, trip, camera, time)
  farmers.draw(pen, trip.watch, trip.seconds)
  elephants.draw_herd(pen, trip, time)
  light.draw_spray(pen, trip, time)
  light.draw_fireflies(pen, trip.land, camera, frame.dawn, time)
  fences.draw_bees(pen, trip, camera, time)
  signs.draw(pen, trip)
}

// The view goes past the north or south edge to keep Zuri clear of a panel. The scrub and the river
// are mirrored there, and fade into the dark.
fn draw_ground(pen: Pen, scenery: HTMLCanvasElement, size: Vector, camera: Camera) {
  pen.draw_image(scenery, 0, 0, size.x, size.y)
  (first, last) = (camera.to_ground(Vector {}), camera.to_ground(camera.screen))
  if first.y < -0.01 { draw_beyond(pen, scenery, size, 0.0, first.y) }
  if last.y > size.y + 0.01 { draw_beyond(pen, scenery, size, size.y, last.y) }
}

fn draw_beyond(pen: Pen, scenery: HTMLCanvasElement, size: Vector, edge: F64, end: F64) {
  outward = if end < edge { -1.0 } else { 1.0 }

  // The two overlap a little, so that there's no seam.
  pen.save()
  pen.translate(0, 2.0 * edge - outward * 4.0)
  pen.scale(1, -1)
  pen.draw_image(scenery, 0, 0, size.x, size.y)
  pen.restore()
  fade = pen.create_linear_gradient(0, edge, 0, edge + outward * 44.0)
  fade.add_color_stop(0, "rgb(19 33 48 / 0)")
  fade.add_color_stop(1, "rgb(19 33 48)")
  pen.fill_style = fade
  pen.fill_rect(0, edge, size.x, end - edge + outward * 4.0)
}

fn draw_footprints(pen: Pen, trip: Trip, camera: Camera) {
  for _, print in reverse trip.trail.footprints {
    freshness = 1.0 - (trip.seconds - print.seconds) / footprint_seconds
    if freshness <= 0.0 { break }
    if not camera.shows(print.foot, 10.0) or trip.land.is_at_water(print.foot) { continue }
    size = print.member.radius * 0.22
    pen.global_alpha = freshness * 0.42
    oval(pen, print.foot, size * 1.15, size, print.heading, "#2c2646")
  }

  pen.global_alpha = 1
}

fn draw_destination(pen: Pen, place: Vector, time: F64) {
  ring(pen, place, 13.0 + 2.0 * (time * 4.0).sin(), 2.0, "rgb(255 246 221 / 0.8)")
  disc(pen, place, 3.0, "rgb(255 246 221 / 0.8)")
}

fn draw_rumble(pen: Pen, trip: Trip, time: F64) {
  if trip.hush == 0.0 { return }
  for wave in 0..4 {
    age = (time * 0.7 + F64(wave) / 4.0).floor_mod(1.0)
    color = "rgb(190 225 255 / {trip.hush * (1.0 - age) * 0.45})"
    ring(pen, trip.leader().position, 30.0 + age * 250.0, 7.0 - age * 5.0, color)
  }
}
