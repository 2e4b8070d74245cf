// What the player can see of the family, past the panels that lie over the stage.
import test_tabs { BoundingBox, BrowserTab, TestColor, css }
import ./playing { set_out_on, tight_turn, uncharted_seed }
import ./reading { tally }
import ./rehearsal { Rehearsal, frame, perform }
import ./rules/camera { Camera, framing }
import ./rules/chapter { Chapter }
import ./rules/elephant { Elephant }
import ./rules/trip { Trip }
import ./rules/vector { Vector, at }

with test_tabs

const east = at(1.0, 0.0)
const west = at(-1.0, 0.0)
const north = at(0.0, -1.0)
const still = Vector {}
const south = at(0.0, 1.0)

// The page's trip, played through the rules too. Its camera only tells how far across the screen
// each elephant is. How far down is read from the canvas.
data Outing { tab: BrowserTab, rehearsal: Rehearsal }

fn Outing.new(chapter: Chapter, width: Int, height: Int) -> Outing {
  Outing {
    tab: set_out_on(chapter.title, width: width, height: height),
    rehearsal: Rehearsal(chapter.night(uncharted_seed), at(F64(width), F64(height))),
  }
}

fn Outing.hold(edit self, arrows: Vector, time: Duration) {
  frames = List.filled(time.ms() / frame.ms(), arrows)
  perform(@tab, frames)
  for _ in frames { @rehearsal.play_a_frame(arrows) }
}

fn Outing.walk_until(edit self, arrows: Vector, is_there: fn(Vector) -> Bool) {
  while not is_there(@rehearsal.trip.leader().position) { @hold(arrows, 1s) }
}

fn is_adult_hide(color: TestColor) -> Bool {
  162 <= color.r <= 189 and 7 <= color.g - color.r <= 9 and 21 <= color.b - color.g <= 28
}

fn is_hide_in_the_glow_of_bees(color: TestColor) -> Bool {
  color.r > 165 and color.g > 150 and color.b > 140
}

// Where her middle is drawn.
fn Outing.find_zuri(self) -> Vector {
  zuri = @rehearsal.trip.leader().position
  others = @rehearsal.trip.herd[1..].filter(other => not other.member.is_calf)
  expect others.all(other => (other.position.x - zuri.x).abs() > 50.0)
  (x, gap) = (@rehearsal.camera.to_screen(zuri).x, 7.0 * @rehearsal.camera.zoom)
  column =
    List.filled_by((@rehearsal.camera.screen.y / gap).to_int_clamped(), row => F64(row) * gap)
  has_bees = @rehearsal.trip.hives.any(hive => hive.swarming > 0.0)
  found = column.filter(y => {
    color = @tab.color_at(css("#stage"), x, y)
    is_adult_hide(color) or (has_bees and is_hide_in_the_glow_of_bees(color))
  })

  expect not found.is_empty()
  at(x, (found[0] + found[found.size - 1]) / 2.0)
}

fn Outing.expect_in_plain_view(self, elephants: [Elephant]) {
  panels = @tab.bounding_boxes(css(".hud .panel, .hud button, .hud canvas"))
  zuri = @find_zuri()
  for elephant in elephants {
    middle = zuri + (elephant.position - @rehearsal.trip.leader().position) * @rehearsal.camera.zoom

    // That's from her middle to the tip of her tail.
    reach = 1.8 * elephant.member.radius * @rehearsal.camera.zoom
    body = BoundingBox {
      x: middle.x - reach,
      y: middle.y - reach,
      width: 2.0 * reach,
      height: 2.0 * reach,
    }

    expect body.y >= 0.0 and body.y + body.height <= @rehearsal.camera.screen.y
    expect panels.filter(panel => panel.overlaps(body)) == []
  }
}

fn Outing.expect_to_read(self, words: Str) {
  expect @tab.has_text(css(".news .panel"), words)
  news = @tab.bounding_box(css(".news .panel"))
  expect news.x >= 0.0 and news.x + news.width <= @rehearsal.camera.screen.x
  expect news.y >= 0.0 and news.y + news.height <= @rehearsal.camera.screen.y
  others = @tab.bounding_boxes(css(".family, .tally, .hud button, .minimap"))
  expect not others.any(other => other.overlaps(news))
}

test "on a phone, The Hairpins begins with the family in view, and Zuri is seen at the first wire" {
  set_time_limit(4m)
  (width, height) = each((390, 800), (340, 640), (740, 360))
  var outing = Outing(:hairpins, width, height)
  outing.expect_in_plain_view(outing.rehearsal.trip.herd)
  outing.expect_to_read("Start rumbling before the turn.")
  outing.hold(east, 9500ms)
  expect tally(outing.tab).hives == "11"
  outing.expect_to_read("The farmers are awake!")
  outing.expect_to_read("Zuri nudged a wire")
  outing.expect_in_plain_view([outing.rehearsal.trip.leader()])
}

test "on a phone, the small map doesn't hide Zuri in the southwest of The Hairpins" {
  set_time_limit(4m)
  (width, height) = each((390, 800), (340, 640), (740, 360))
  var outing = Outing(:hairpins, width, height)
  outing.hold(south, 6s)
  outing.hold(west, 5s)
  outing.expect_in_plain_view([outing.rehearsal.trip.leader()])
}

// Until the first move that's the whole family, and after it Zuri.
fn Outing.look_on_every_screen(edit self) {
  for (width, height) in [
    (320, 568), (390, 800), (568, 260), (568, 320), (740, 360), (768, 1024), (1280, 720),
    (320, 240),
  ] {
    @tab.resize(width, height)
    @hold(still, frame)
    @rehearsal.camera = framing(@rehearsal.trip, at(F64(width), F64(height)))
    @expect_in_plain_view(
      if @rehearsal.trip.seconds == 0.0 {
        @rehearsal.trip.herd[..]
      } else {
        @rehearsal.trip.herd[..1]
      }
    )
  }
}

test "on every night and screen, no panel hides the family at the start, or Zuri in a corner" {
  set_time_limit(10m)
  var outing = Outing(each(Chapter.all), 320, 240)
  outing.look_on_every_screen()
  southern_edge = outing.rehearsal.trip.land.size.y - 65.0
  outing.walk_until(south, place => place.y > southern_edge)
  outing.walk_until(west, place => place.x < 65.0)
  outing.look_on_every_screen()
  outing.walk_until(north, place => place.y < 65.0)
  outing.hold(east, 4s)
  outing.look_on_every_screen()
}

test "nor does one hide her at either end of the river, with the button that skips in view" {
  set_time_limit(10m)
  way = each(north, south)
  var outing = Outing(:wide_lane, 320, 240)
  outing.hold(east, tight_turn)
  outing.hold(north, 6s)
  outing.walk_until(east, place => place.x > 1740.0)
  outing.walk_until(way, place => place.y < 65.0 or place.y > 1235.0)
  outing.hold(east, 4s)
  expect outing.tab.is_visible("Skip to the map")
  outing.look_on_every_screen()
}
