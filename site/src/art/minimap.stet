// The whole land at a glance, for choosing a way.
import browser
import ./ground { fill_river_between }
import ./pen { Pen, disc, fill, outline, stroke }
import ../rules/camera { Camera }
import ../rules/land { river_width }
import ../rules/trip { Trip }
import ../rules/vector { Vector }
import ../rules/watch { light_range }

pub fn draw(pen: Pen, trip: Trip, camera: Camera) {
  land = trip.land
  scale = F64(pen.canvas.width) / land.size.x
  pen.set_transform(scale, 0, 0, scale, 0, 0)
  pen.fill_style = "#5d5372"
  pen.fill_rect(0, 0, land.size.x, land.size.y)
  fill_river_between(pen, land, 0.0, river_width, "#4f9ad4")
  for field in land.fields {
    outline(pen, field.corners)
    fill(pen, "#223743")
  }

  for lantern in trip.watch.lanterns() {
    disc(pen, lantern, light_range, "rgb(255 206 84 / 0.7)")
    disc(pen, lantern, 36.0, "#ffe94a")
  }

  draw_wires(pen, trip, false, 12.0, "#c9a250")
  draw_wires(pen, trip, true, 30.0, "#ff5c33")
  for melon in trip.melons {
    if not melon.is_taken { disc(pen, melon.place, 24.0, "#9fe06a") }
  }

  for elephant in trip.herd {
    disc(pen, elephant.position, elephant.member.radius * 1.6, "#ffffff")
  }

  draw_view(pen, camera)
}

fn draw_wires(pen: Pen, trip: Trip, is_disturbed: Bool, width: F64, color: Str) {
  pen.begin_path()
  for index, wire in trip.land.fence.wires {
    if trip.hives[index].is_disturbed() != is_disturbed { continue }
    pen.move_to(wire.line.from.x, wire.line.from.y)
    pen.line_to(wire.line.to.x, wire.line.to.y)
  }

  stroke(pen, width, color)
}

fn draw_view(pen: Pen, camera: Camera) {
  (corner, size) = (camera.to_ground(Vector {}), camera.screen / camera.zoom)
  pen.begin_path()
  pen.rect(corner.x, corner.y, size.x, size.y)
  fill(pen, "rgb(255 255 255 / 0.12)")
}
