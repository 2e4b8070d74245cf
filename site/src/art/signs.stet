// The small signs that tell the player what each elephant is about to do.
import browser
import ./fences { draw_melon }
import ./pen { Pen, dashes, disc, line, stroke }
import ../rules/elephant { Elephant }
import ../rules/refuge
import ../rules/trip { Trip }
import ../rules/vector { Vector, at }

pub fn draw(pen: Pen, trip: Trip) {
  for elephant in trip.herd {
    match elephant.mind.mood {
      :startled => draw_fright(pen, trip, elephant)
      :tempted(_) | :tugging(_) => draw_melon(pen, draw_thought(pen, elephant), 0.4, 9.0)
      else => if trip.is_before_first_move() { draw_name(pen, elephant) }
    }
  }
}

fn draw_fright(pen: Pen, trip: Trip, calf: Elephant) {
  if refuge.nearest(trip.land, trip.herd, calf.position) is some(safety) {
    dashes(pen, safety.route.stops, 2.5, "#fff6dd")
  }

  middle = draw_thought(pen, calf)
  line(pen, [middle + at(0.0, -7.0), middle + at(0.0, 1.5)], 3.6, "#d63a20")
  disc(pen, middle + at(0.0, 7.0), 2.1, "#d63a20")
}

// Draws an empty bubble, and returns its middle.
fn draw_thought(pen: Pen, elephant: Elephant) -> Vector {
  middle = elephant.position + at(12.0, -elephant.member.radius - 30.0)
  for (offset, radius) in [(at(-8.0, 18.0), 3.5), (Vector {}, 14.0)] {
    disc(pen, middle + offset, radius, "#fff6dd")
    stroke(pen, 1.4, "#3d3f63")
  }

  middle
}

fn draw_name(pen: Pen, elephant: Elephant) {
  pen.font = "italic 16px Georgia, serif"
  pen.text_align = :center
  pen.fill_style = "#fff6dd"
  pen.fill_text(elephant.member.called, elephant.position.x, elephant.position.y + 58.0)
}
