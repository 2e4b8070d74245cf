// The farmers from above, and the light of their lanterns.
import browser
import ./pen { Pen, disc, glow, line, oval, placed, stroke }
import ../rules/vector { Vector, at }
import ../rules/watch { Watch, light_range }

const outline_color = "#2a1c24"
const cloak = "#c2402f"
const skin = "#5a3826"

// A pool has a hard edge, and ends just where being seen does.
pub fn draw_pools(pen: Pen, watch: Watch) {
  for lantern in watch.lanterns() {
    glow(pen, lantern, light_range, "255 224 140", 0.55)
    disc(pen, lantern, light_range - 1.0, "rgb(255 196 84 / 0.34)")
    stroke(pen, 2.0, "rgb(255 222 140 / 0.85)")
  }
}

pub fn draw(pen: Pen, watch: Watch, seconds: F64) {
  for farmer in watch.farmers {
    if farmer.is_asleep() {
      placed(pen, farmer.position, 0.0, 1.0, () => draw_sleeper(pen))
    } else {
      placed(
        pen,
        farmer.position,
        farmer.heading,
        1.0,
        () => draw_walker(pen, watch.is_lit(), seconds),
      )
    }
  }
}

fn draw_sleeper(pen: Pen) {
  pen.fill_style = "#a08a62"
  pen.fill_rect(-25, -13, 50, 26)
  oval(pen, at(4.0, 0.0), 17.0, 9.0, 0.0, cloak)
  stroke(pen, 1.2, outline_color)
  disc(pen, at(-16.0, 0.0), 6.0, skin)
  stroke(pen, 1.2, outline_color)
  for (place, size) in [(at(-14.0, -22.0), 3.0), (at(-3.0, -31.0), 4.5)] {
    zigzag = [at(-1.0, -1.0), at(1.0, -1.0), at(-1.0, 1.0), at(1.0, 1.0)]
    line(pen, zigzag.map(corner => place + corner * size), 1.6, "#fff6dd")
  }
}

// He faces along x.
fn draw_walker(pen: Pen, is_lit: Bool, seconds: F64) {
  for side in [-1.0, 1.0] {
    oval(pen, at((seconds * 7.0).sin() * 8.0, 5.0) * side, 5.0, 3.0, 0.0, outline_color)
  }

  oval(pen, at(-2.0, 0.0), 8.0, 14.0, 0.0, cloak)
  stroke(pen, 1.2, outline_color)
  disc(pen, at(-2.0, 0.0), 6.0, skin)
  stroke(pen, 1.2, outline_color)
  disc(pen, at(8.0, 7.0), 5.0, if is_lit { "#fffbe0" } else { "#55506a" })
  stroke(pen, 1.2, outline_color)
}
