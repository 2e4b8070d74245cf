import test_tabs { BrowserTab, TestColor, css, wait }
import ../playing { set_out, set_out_on }
import ../reading { minimap_at }
import ../rehearsal { perform, rehearse }
import ../rules/camera { Camera }
import ../rules/farms
import ../rules/night { Night }
import ../rules/trip { Trip }
import ../rules/vector { toward }

with test_tabs

// Hurries along the old path for a while, and returns what the page's trip and camera should be.
fn hurry(tab: BrowserTab, night: Night, seconds: F64) -> (Trip, Camera) {
  rehearsal = rehearse(night, now => now.seconds >= seconds)
  perform(tab, rehearsal.frames)
  (rehearsal.trip, rehearsal.camera)
}

fn stage_at(tab: BrowserTab, camera: Camera, place: Vector) -> TestColor {
  pixel = camera.to_screen(place)
  tab.color_at(css("#stage"), pixel.x, pixel.y)
}

fn is_a_cloak(color: TestColor) -> Bool { color.r > 170 and color.g < 100 and color.b < 80 }

fn has_a_lantern_on_the_minimap(tab: BrowserTab, place: Vector) -> Bool {
  color = minimap_at(tab, 2900.0, place)
  color.r > 240 and color.g > 215 and color.b < 120
}

test "a farmer is drawn asleep at the middle of his homestead" {
  set_time_limit(3m)
  tab = set_out()
  (trip, camera) = hurry(tab, farms.wide_lane(), 21.0)
  expect is_a_cloak(stage_at(tab, camera, trip.land.homesteads()[0].middle()))
}

test "each farmer is drawn in a pool of light that ends 150 from him" {
  set_time_limit(3m)
  tab = set_out_on("Two Ways Round")
  (trip, camera) = hurry(tab, farms.two_ways(), 18.25)
  for farmer in trip.watch.farmers {
    shoulder = farmer.position - toward(farmer.heading).right() * 9.5
    expect is_a_cloak(stage_at(tab, camera, shoulder))
    for way in [toward(-1.0), toward(0.1)] {
      inside = stage_at(tab, camera, farmer.position + way * 148.0)
      outside = stage_at(tab, camera, farmer.position + way * 152.0)
      expect inside.r > outside.r + 25 and inside.g > outside.g + 25 and inside.r > inside.b + 30
    }
  }
}

test "lanterns show on the minimap, stand still in a pause, and are out when a new try begins" {
  set_time_limit(3m)
  tab = set_out_on("Two Ways Round")
  lanterns = hurry(tab, farms.two_ways(), 18.25).0.watch.lanterns()
  expect lanterns.count(place => has_a_lantern_on_the_minimap(tab, place)) == 2
  tab.press("escape")
  wait(3s)
  tab.click("Walk on")
  wait(250ms)
  expect lanterns.count(place => has_a_lantern_on_the_minimap(tab, place)) == 2
  tab.press("r")
  wait(250ms)
  beds = farms.two_ways().land.homesteads().map(homestead => homestead.middle())
  expect not (lanterns + beds).any(place => has_a_lantern_on_the_minimap(tab, place))
}
