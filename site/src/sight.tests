// What the player can see of the family, past the panels that lie over the stage.
import test_tabs { BoundingBox, BrowserTab, css, wait }
import ./playing { perform, set_out_on }
import ./rules/camera { Camera, framing }
import ./rules/chapter { Chapter }
import ./rules/elephant { Elephant }
import ./rules/trip { Order, Trip }
import ./rules/vector { Vector, at }

with test_tabs

const east = at(1.0, 0.0)
const west = at(-1.0, 0.0)
const south = at(0.0, 1.0)

// The page's trip, played through the rules too. Its camera only tells how far across the screen
// each elephant is. How far down is read from the canvas.
data Outing { tab: BrowserTab, trip: Trip, camera: Camera }

fn Outing.new(chapter: Chapter, width: Int, height: Int) -> Outing {
  trip = chapter.night(0).begin()
  Outing {
    tab: set_out_on(chapter.title, width: width, height: height),
    camera: framing(trip, at(F64(width), F64(height))),
    trip,
  }
}

fn Outing.hold(edit self, arrows: Vector, time: Duration) {
  frames = List.filled(time.ms() / 250, arrows)
  perform(@tab, frames)
  for _ in frames {
    for _ in 0..8 {
      @trip.advance(Order { aim: @trip.leader().position + arrows * 200.0 }, 0.03125)
    }

    @camera.drift_to(framing(@trip, @camera.screen), 0.25)
  }
}

fn Outing.has_adult_hide_at(self, x: F64, y: F64) -> Bool {
  color = @tab.color_at(css("#stage"), x, y)
  162 <= color.r <= 189 and 7 <= color.g - color.r <= 9 and 21 <= color.b - color.g <= 28
}

// Where her middle is drawn.
fn Outing.find_zuri(self) -> Vector {
  zuri = @trip.leader().position
  others = @trip.herd[1..].filter(other => not other.member.is_calf)
  expect others.all(other => (other.position.x - zuri.x).abs() > 50.0)
  (x, gap) = (@camera.to_screen(zuri).x, 7.0 * @camera.zoom)
  column = List.filled_by((@camera.screen.y / gap).to_int_clamped(), row => F64(row) * gap)
  found = column.filter(y => @has_adult_hide_at(x, y))
  expect not found.is_empty()
  at(x, (found[0] + found[found.size - 1]) / 2.0)
}

fn Outing.expect_in_plain_view(self, elephants: [Elephant]) {
  panels = @tab.bounding_boxes(css(".hud .panel, .hud button, .hud canvas"))
  zuri = @find_zuri()
  for elephant in elephants {
    middle = zuri + (elephant.position - @trip.leader().position) * @camera.zoom

    // That's from her middle to the tip of her tail.
    reach = 1.8 * elephant.member.radius * @camera.zoom
    body = BoundingBox {
      x: middle.x - reach,
      y: middle.y - reach,
      width: 2.0 * reach,
      height: 2.0 * reach,
    }

    expect body.y >= 0.0 and body.y + body.height <= @camera.screen.y
    expect panels.filter(panel => panel.overlaps(body)) == []
  }
}

fn Outing.expect_to_read(self, words: Str) {
  expect @tab.has_text(css(".news .panel"), words)
  news = @tab.bounding_box(css(".news .panel"))
  expect news.x >= 0.0 and news.x + news.width <= @camera.screen.x
  expect news.y >= 0.0 and news.y + news.height <= @camera.screen.y
  others = @tab.bounding_boxes(css(".family, .tally, .hud button, .minimap"))
  expect not others.any(other => other.overlaps(news))
}

test "on a phone, The Hairpins begins with the family in view, and Zuri is seen at the first wire" {
  set_time_limit(4m)
  (width, height) = each((390, 800), (340, 640), (740, 360))
  var outing = Outing(:hairpins, width, height)
  outing.expect_in_plain_view(outing.trip.herd)
  outing.expect_to_read("Start rumbling before the turn.")
  outing.hold(east, 9500ms)
  expect outing.tab.texts(css(".tally dd"))[0] == "11"
  outing.expect_to_read("The farmers are awake!")
  outing.expect_to_read("Zuri nudged a wire")
  outing.expect_in_plain_view([outing.trip.leader()])
}

test "on a phone, the small map doesn't hide Zuri in the southwest of The Hairpins" {
  set_time_limit(4m)
  (width, height) = each((390, 800), (340, 640), (740, 360))
  var outing = Outing(:hairpins, width, height)
  outing.hold(south, 6s)
  outing.hold(west, 5s)
  outing.expect_in_plain_view([outing.trip.leader()])
}
