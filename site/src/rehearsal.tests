// Plays a trip through the rules alone, so that a test knows what the page should show for the same
// keys. This is the tests' own account of a frame. It must share nothing with the page's, or one
// slip would change both.
import math { tau }
import test_tabs { BrowserTab, wait }
import ./rules/camera { Camera, framing }
import ./rules/night { Guide, Night }
import ./rules/trip { Order, Trip }
import ./rules/vector { Vector, at, toward }

// The arrows are held for a frame at a time, and the page takes eight steps in each.
pub const frame = 250ms
const frame_seconds = 0.25
const steps_in_a_frame = 8

// `frames` has the arrows that were held in each. The camera takes no notice of the panels.
pub data Rehearsal { trip: Trip, camera: Camera, frames: List<Vector> = [] }

pub fn Rehearsal.new(night: Night, screen: Vector) -> Rehearsal {
  trip = night.begin()
  Rehearsal { camera: framing(trip, screen), trip }
}

pub fn Rehearsal.play_a_frame(edit self, arrows: Vector) {
  @frames.push(arrows)
  is_still = arrows == Vector {}
  for _ in 0..steps_in_a_frame {
    if is_still and @trip.seconds == 0.0 { break }
    aim = if is_still { none } else { some(@trip.leader().position + arrows * 200.0) }
    @trip.advance(Order { aim }, frame_seconds / F64(steps_in_a_frame))
  }

  @camera.drift_to(framing(@trip, @camera.screen), frame_seconds)
}

// Follows the old path without a rumble, on a screen of 1280 by 720.
pub fn rehearse(night: Night, is_done: fn(Trip) -> Bool) -> Rehearsal {
  var rehearsal = Rehearsal(night, at(1280.0, 720.0)), guide = Guide { path: night.old_path }
  while not is_done(rehearsal.trip) {
    aim = guide.next_order(rehearsal.trip).aim else panic("the guide always has an aim")
    rehearsal.play_a_frame(arrows_toward(aim - rehearsal.trip.leader().position))
  }

  rehearsal
}

fn arrows_toward(way: Vector) -> Vector {
  eighth = toward((way.angle() / (tau / 8.0)).round() * (tau / 8.0))
  at(eighth.x.round(), eighth.y.round())
}

fn keys_for(arrows: Vector) -> List<Text> {
  var keys = List<Text>()
  if arrows.x != 0.0 {
    keys.push(if arrows.x < 0.0 { "left" } else { "right" })
  }

  if arrows.y != 0.0 {
    keys.push(if arrows.y < 0.0 { "up" } else { "down" })
  }

  keys
}

// Holds the same arrows on the page.
pub fn perform(tab: BrowserTab, frames: [Vector]) {
  var held = List<Text>(), waited = 0
  for index, arrows in frames {
    if frames.get(index + 1) == arrows { continue }
    keys = keys_for(arrows)
    for key in held.filter(key => not keys.has(key)) { tab.key_up(key) }
    for key in keys.filter(key => not held.has(key)) { tab.key_down(key) }
    held = keys
    wait(frame * (index + 1 - waited))
    waited = index + 1
  }

  for key in held { tab.key_up(key) }
}
