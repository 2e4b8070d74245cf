// The canvas that the game is drawn on, and the loop that keeps it moving.
import browser
import ./art/ground
import ./art/scene { Frame }
import ./game
import ./hud
import ./rules/vector { Vector, at }
import ./steering

// A longer gap between frames counts as this one, so that a stall doesn't walk anyone into a fence.
const longest_frame = 0.25

// Painting the ground takes a moment, so it's kept for as long as the land stays the same.
data Scenery { land_version: Int, picture: HTMLCanvasElement }

var scenery: Scenery? = none

// A browser that resets its graphics gives each canvas back empty, even while the map is showing.
task forget_wiped_scenery {
  restart on @scenery

  kept = @scenery else return
  _ = await kept.picture.next_contextrestored()
  @scenery = none
}

pub view Stage() {
  <canvas
    id="stage"
    role="img"
    aria-label="The elephant family among the farms"
    data-holdable=""
    on.mount={await animate(element)}
    on.pointerdown={steering.press_ground(event, game.camera)}
    on.pointermove={steering.move_pointer(event, game.camera)}
    on.pointerup={steering.release_pointer(event)}
    on.pointercancel={steering.release_pointer(event)}
  ></canvas>
}

fn animate(canvas: HTMLCanvasElement) {
  pen = canvas.get_context("2d", alpha: false) else return
  var last_frame = await Window.next_frame()
  loop {
    now = await Window.next_frame()
    game.advance(min((now - last_frame) / 1000.0, longest_frame), fit_to_its_box(canvas))
    last_frame = now

    // That may have brought news or a button, which this very frame has to keep clear of.
    await next_draw()
    game.look_past(hud.panels())
    frame = Frame {
      trip: game.trip,
      camera: game.camera,
      destination: steering.controls.destination,
      dawn: min(1.0, game.trip.seconds / F64(game.night.sunrise)),
      time: now / 1000.0,
    }

    scene.draw(pen, current_scenery(), frame)
  }
}

fn current_scenery() -> HTMLCanvasElement {
  if @scenery is some(kept) and kept.land_version == game.land_version { return kept.picture }
  picture = ground.paint(game.night.land)
  @scenery = Scenery { land_version: game.land_version, picture }
  picture
}

// Returns the canvas's size in CSS pixels.
fn fit_to_its_box(canvas: HTMLCanvasElement) -> Vector {
  screen = at(F64(max(canvas.client_width, 1)), F64(max(canvas.client_height, 1)))
  pixels = screen * window.device_pixel_ratio.clamp(1.0, 2.0)
  (width, height) = (pixels.x.to_int_clamped(), pixels.y.to_int_clamped())
  if canvas.width != width or canvas.height != height {
    canvas.width = width
    canvas.height = height
  }

  screen
}
