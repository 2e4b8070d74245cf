// Keeps the family out from under the panels that lie over the stage.
import ./camera { Camera }
import ./trip { Trip }
import ./vector { at }

// This much ground round an elephant's middle has its trunk, its tail and its name.
const room = 64.0

// A part of the screen, in CSS pixels from its top left corner.
pub data Area { left: F64, top: F64, right: F64, bottom: F64 }

pub fn Area.overlaps(self, other: Area) -> Bool {
  @left < other.right and other.left < @right and @top < other.bottom and other.top < @bottom
}

// Slides the view up or down, past the edge of the land if need be, until no panel hides Zuri.
// Before the first move, that goes for the whole family.
pub fn clear_view(camera: Camera, trip: Trip, panels: [Area]) -> Camera {
  (zuri, reach) = (camera.to_screen(trip.leader().position), room * camera.zoom)

  // The family sets out in a line to her west.
  last = if trip.is_before_first_move() { trip.herd[trip.herd.size - 1] } else { trip.leader() }
  column = Area {
    left: camera.to_screen(last.position).x - reach,
    top: 0.0,
    right: zuri.x + reach,
    bottom: camera.screen.y,
  }

  gap = gap_in(column, panels)
  (highest, lowest) = (gap.top + reach, gap.bottom - reach)
  y = if highest <= lowest { zuri.y.clamp(highest, lowest) } else { (highest + lowest) / 2.0 }
  Camera { ..camera, center: camera.center + at(0.0, (zuri.y - y) / camera.zoom) }
}

// The part of a column that's between the panels at the top of the screen and those at the bottom.
fn gap_in(column: Area, panels: [Area]) -> Area {
  claim every panel in panels { not panel.overlaps(result) }
  claim identical((result.left, result.right), (column.left, column.right))

  var gap = column
  for panel in panels {
    // A panel that's off to one side counts for less and less, so the view slides and never jumps.
    aside = if panel.right <= column.left {
      column.left - panel.right
    } else if column.right <= panel.left {
      panel.left - column.right
    } else {
      0.0
    }

    if panel.top + panel.bottom < column.bottom {
      gap.top = max(gap.top, panel.bottom - aside)
    } else {
      gap.bottom = min(gap.bottom, panel.top + aside)
    }
  }

  gap
}
