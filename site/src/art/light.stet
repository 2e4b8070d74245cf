// The moon on the water, the fireflies, and the dawn.
import browser
import ./pen { Pen, disc, line, ring, scatter }
import ../rules/camera { Camera }
import ../rules/land { Land, river_width }
import ../rules/trip { Trip }
import ../rules/vector { at, toward }

pub fn draw_water(pen: Pen, trip: Trip, camera: Camera, time: F64) {
  land = trip.land
  for glint in 0..130 {
    y = (scatter(glint, 1.0) * land.size.y + time * 16.0).floor_mod(land.size.y)
    place = at(land.bank_at(y) + 22.0 + scatter(glint, 2.0) * (river_width - 44.0), y)
    if not camera.shows(place, 20.0) { continue }
    shine = 0.3 + 0.3 * (time * 1.6 + F64(glint)).sin()
    line(pen, [place, place + at(0.0, 6.0 + shine * 26.0)], 1.8, "rgb(220 238 255 / {shine})")
  }

  for index, elephant in trip.herd {
    if not land.is_at_water(elephant.position) { continue }
    for wave in [0.0, 0.5] {
      age = (time * 0.5 + wave + scatter(index, 3.0)).floor_mod(1.0)
      radius = elephant.member.radius * (1.1 + age * 1.3)
      ring(pen, elephant.position, radius, 2.0, "rgb(220 238 255 / {0.55 * (1.0 - age)})")
    }
  }
}

// Everyone who has reached the river sprays water over their back.
pub fn draw_spray(pen: Pen, trip: Trip, time: F64) {
  for index, elephant in trip.herd {
    if not trip.land.is_at_water(elephant.position) { continue }
    radius = elephant.member.radius
    spout = elephant.position + toward(elephant.heading) * (radius * 2.1)
    for drop in index * 14..index * 14 + 14 {
      age = (time * 0.9 + scatter(drop, 1.0)).floor_mod(1.0)
      direction = toward(elephant.heading + 2.5 + scatter(drop, 2.0) * 1.3)
      size = 1.0 + age * (1.0 - age) * 9.0
      disc(pen, spout + direction * (age * radius * 3.0), size, "rgb(200 236 255 / {1.0 - age})")
    }
  }
}

// `dawn` runs from 0, at the first step, to 1 at sunrise.
pub fn draw_fireflies(pen: Pen, land: Land, camera: Camera, dawn: F64, time: F64) {
  for fly in 0..110 {
    home = at(scatter(fly, 4.0) * land.size.x, scatter(fly, 5.0) * land.size.y)
    place = home + at((time * 0.31 + F64(fly)).sin(), (time * 0.23 + F64(fly * 3)).cos()) * 40.0
    shine = (time * 1.1 + F64(fly) * 2.3).sin() * (1.0 - dawn)
    if shine <= 0.0 or not camera.shows(place, 10.0) { continue }
    disc(pen, place, 5.0, "rgb(200 255 220 / {shine * 0.14})")
    disc(pen, place, 1.4, "rgb(230 255 235 / {shine})")
  }
}

// The light comes from the east, and most of it comes late.
pub fn draw_dawn(pen: Pen, dawn: F64) {
  strength = dawn * dawn * dawn
  if strength < 0.01 { return }
  pen.save()
  pen.reset_transform()
  sky = pen.create_linear_gradient(0, 0, pen.canvas.width, 0)
  sky.add_color_stop(0, "rgb(255 176 120 / {strength * 0.5})")
  sky.add_color_stop(1, "rgb(255 214 130 / {strength * 0.7})")
  pen.global_composite_operation = :overlay
  pen.fill_style = sky
  pen.fill_rect(0, 0, pen.canvas.width, pen.canvas.height)
  pen.restore()
}
