import ./camera { framing }
import ./chapter { Chapter }
import ./night { Guide }
import ./trip { longest_step }
import ./vector { Vector }
import ./walks { trip_among, walk_to }

const phone = at(390.0, 800.0)

// The tally, the family, the buttons, the news, the small map and Rumble.
const phone_panels: List<Area> = [
  Area { left: 8.0, top: 8.0, right: 236.0, bottom: 58.0 },
  Area { left: 8.0, top: 66.0, right: 177.0, bottom: 93.0 },
  Area { left: 288.0, top: 8.0, right: 382.0, bottom: 52.0 },
  Area { left: 8.0, top: 600.0, right: 382.0, bottom: 696.0 },
  Area { left: 8.0, top: 704.0, right: 160.0, bottom: 792.0 },
  Area { left: 294.0, top: 704.0, right: 382.0, bottom: 792.0 },
]

// That's as far as her trunk goes.
fn is_hidden(camera: Camera, place: Vector, panels: [Area]) -> Bool {
  (from, to) = (camera.to_screen(place - 56.0), camera.to_screen(place + 56.0))
  body = Area { left: from.x, top: from.y, right: to.x, bottom: to.y }
  not camera.shows(place, -56.0) or panels.any(panel => panel.overlaps(body))
}

// A panel against the top or the bottom of a screen, which leaves its middle free.
data Sketch { left: u8, width: u8, height: u8, is_at_top: Bool }

fn Sketch.area(self) -> Area {
  (left, height) = (F64(@left) * 5.0, F64(@height))
  top = if @is_at_top { 0.0 } else { 720.0 - height }
  Area { left, top, right: left + F64(@width) * 2.0, bottom: top + height }
}

test "wherever the panels are, none hides the family as it sets out" (
  sketches: List<Sketch>,
  across: u8,
  down: u8,
) {
  trip = trip_among([], 7)
  panels = sketches.map(sketch => sketch.area())
  center = at(F64(across) * 2.0, 130.0 + F64(down) * 2.9)
  camera = clear_view(Camera { center, zoom: 1.0, screen: at(1280.0, 720.0) }, trip, panels)
  expect camera.center.x == center.x and camera.zoom == 1.0
  expect not trip.herd.any(elephant => is_hidden(camera, elephant.position, panels))
}

test "all the way to the river, Zuri is clear, the view never jumps, and it shows as far ahead" {
  night = each(Chapter.all).night(0)
  var trip = night.begin(), guide = Guide { path: night.old_path }
  var bare = framing(trip, phone)
  var camera = clear_view(bare, trip, phone_panels)
  while not trip.is_over() {
    before = camera.center.y
    trip.advance(guide.next_order(trip), longest_step)
    bare.drift_to(framing(trip, phone), longest_step)
    camera.drift_to(framing(trip, phone), longest_step)
    camera = clear_view(camera, trip, phone_panels)
    expect not is_hidden(camera, trip.leader().position, phone_panels)
    expect (camera.center.y - before).abs() < 6.0
    expect camera.center.x == bare.center.x and camera.zoom == bare.zoom
  }
}

test "the view is left alone while Zuri is clear, even if a panel is over one who follows her" {
  var trip = trip_among([], 7)
  walk_to(edit trip, 900.0, 500.0)
  camera = Camera { center: at(640.0, 760.0), zoom: 1.0, screen: at(1280.0, 720.0) }
  panels = [Area { left: 0.0, top: 0.0, right: 500.0, bottom: 200.0 }]
  expect is_hidden(camera, trip.herd[6].position, panels)
  expect clear_view(camera, trip, panels) == camera
}
