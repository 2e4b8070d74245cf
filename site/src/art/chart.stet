// The map of a finished trip, in ink on paper, with every footprint and every hive disturbed.
import browser
import ./fences { draw_melon }
import ./ground { along_bank, fill_river_between }
import ./pen { Pen, disc, fill, line, outline, oval, ring, scatter, stroke }
import ../rules/elephant { Elephant }
import ../rules/family { Member }
import ../rules/hives { Hive }
import ../rules/land { Field, Land, Planting, river_width }
import ../rules/segment { Segment }
import ../rules/trail { Footprint, Incident }
import ../rules/trip { Trip }
import ../rules/vector { Vector, at }

const paper = "#f6edd8"
const ink = "#4a3b32"
const alarm = "#d8431f"
const lamplight = "#ffd84a"
const amber = "#f29b1d"

// The strip under the map, for its title and its key.
const caption_height = 150.0

// What the key explains.
pub table Symbol | label: Str {
  hive           | "hive disturbed"
  nudge          | "wire nudged"
  fright         | "calf startled"
  theft          | "melon taken"
  patrol         | "farmer's walk"
  sighting       | "elephant seen"
}

// The map shows the trip as far as `seconds`. If there's a `chosen` one, the others' prints fade.
pub data Chart { trip: read Trip, title: Str, seconds: F64, chosen: Member? = none }

fn Chart.is_finished(self) -> Bool { @seconds >= @trip.seconds }

fn Chart.has_got_to(self, seconds: F64) -> Bool { @is_finished() or seconds <= @seconds }

fn Chart.shows_disturbed(self, hive: Hive) -> Bool {
  hive.is_disturbed() and @has_got_to(@trip.seconds - hive.awake_for)
}

fn Chart.prints_of(self, member: Member) -> List<Footprint> {
  @trip.trail.footprints.filter(print => print.member == member and @has_got_to(print.seconds))
}

fn Chart.strength_of(self, member: Member) -> F64 {
  if @chosen is none or @chosen == member { 1.0 } else { 0.12 }
}

// The chosen one is drawn last, and so goes on top.
fn Chart.walkers(self) -> List<Elephant> {
  @trip.herd.sorted_by(elephant => @chosen == elephant.member)
}

// A pixel of the canvas is one unit of ground.
pub fn size_for(land: Land) -> (Int, Int) {
  (land.size.x.to_int_clamped(), (land.size.y + caption_height).to_int_clamped())
}

pub fn draw(pen: Pen, chart: Chart) {
  // The finished map has every footprint, and marks as disturbed every hive that was.
  claim every print in chart.trip.trail.footprints {
    if chart.seconds >= chart.trip.seconds { draw_footprint(print: print) called }
  }

  claim every i, hive in chart.trip.hives {
    if chart.seconds >= chart.trip.seconds {
      draw_hive(
        place: chart.trip.land.fence.wires[i].hive(),
        is_disturbed: hive.is_disturbed(),
      ) called
    }
  }

  // It has a sign for every sighting too.
  claim every incident in chart.trip.trail.incidents {
    if chart.seconds >= chart.trip.seconds and incident.mishap == :was_seen {
      draw_eye(place: incident.place) called
    }
  }

  trip = chart.trip
  pen.fill_style = paper
  pen.fill_rect(0, 0, pen.canvas.width, pen.canvas.height)
  draw_river(pen, trip.land)
  for field in trip.land.fields { draw_field(pen, field) }
  for wire in trip.land.fence.wires { line(pen, [wire.line.from, wire.line.to], 2.5, ink) }
  for post in trip.land.fence.posts { disc(pen, post, 4.0, ink) }
  draw_blots(pen, chart)
  for farmer in trip.watch.farmers {
    so_far = farmer.patrolled.filter(stretch => chart.has_got_to(stretch.seconds))
    draw_patrol(pen, so_far.map(stretch => stretch.line))
  }

  for melon in trip.melons {
    if melon.is_taken {
      ring(pen, melon.place, 13.0, 3.0, "#35894a")
    } else {
      draw_melon(pen, melon.place, 0.4, 16.0)
    }
  }

  draw_sightings(pen, chart)
  for elephant in chart.walkers() { draw_doings(pen, chart, elephant) }
  draw_caption(pen, chart)

  // These come last, so that nothing is painted over them.
  draw_hives(pen, chart)
  draw_tracks(pen, chart)
}

fn draw_river(pen: Pen, land: Land) {
  fill_river_between(pen, land, 0.0, river_width, "#bfdbe0")
  for offset in [0.0, river_width] { line(pen, along_bank(land, offset), 3.0, "#5b8ea3") }
  for offset in [14.0, 34.0, river_width - 34.0, river_width - 14.0] {
    line(pen, along_bank(land, offset), 1.5, "#93bccb")
  }
}

table wash_of(planting: Planting) -> Literal {
  :maize      => "#dfe0b4"
  :melons     => "#d0deb8"
  :beans      => "#d5dcc6"
  :sunflowers => "#efe0a8"
  :homestead  => "#ead6ba"
}

fn draw_field(pen: Pen, field: Field) {
  middle = field.middle()
  slant = vector.toward(scatter(middle.x.to_int_clamped(), 1.0) * 3.0)
  outline(pen, field.corners)
  fill(pen, wash_of(field.planting))
  pen.save()
  pen.clip()
  for row in -40..=40 {
    through = middle + slant.right() * (F64(row) * 22.0)
    line(pen, [through - slant * 900.0, through + slant * 900.0], 1.5, "rgb(74 59 50 / 0.1)")
  }

  pen.restore()
}

// The harder a hive was shaken, the larger its blot.
fn draw_blots(pen: Pen, chart: Chart) {
  for index, hive in chart.trip.hives {
    if not chart.shows_disturbed(hive) { continue }
    place = chart.trip.land.fence.wires[index].hive()
    disc(pen, place, 12.0 + F64(hive.hardest_shake) * 0.42, "rgb(216 67 31 / 0.22)")
  }
}

fn draw_hives(pen: Pen, chart: Chart) {
  for index, hive in chart.trip.hives {
    draw_hive(pen, chart.trip.land.fence.wires[index].hive(), chart.shows_disturbed(hive))
  }
}

fn draw_hive(pen: Pen, place: Vector, is_disturbed: Bool) {
  claim is_disturbed == disc(center: place, color: alarm) called

  if is_disturbed { disc(pen, place, 13.0, alarm) } else { disc(pen, place, 8.0, "#eab545") }
  stroke(pen, 2.0, ink)
}

fn draw_tracks(pen: Pen, chart: Chart) {
  claim every print in chart.trip.trail.footprints {
    if chart.is_finished() { draw_footprint(print: print) called }
  }

  walkers = chart.walkers()
  prove every print in chart.trip.trail.footprints {
    walker = chart.trip.herd[Int(print.member)]
    walker.member == print.member and any other in walkers { identical(other, walker) }
  }

  for index, elephant in walkers {
    invariant every print in chart.trip.trail.footprints {
      if chart.is_finished() and any done in 0..index { walkers[done].member == print.member } {
        draw_footprint(print: print) called
      }
    }

    draw_track(pen, chart, elephant)
  }
}

fn draw_track(pen: Pen, chart: Chart, elephant: Elephant) {
  claim every print in chart.trip.trail.footprints {
    if chart.is_finished() and print.member == elephant.member {
      draw_footprint(print: print) called
    }
  }

  pen.global_alpha = chart.strength_of(elephant.member) * 0.85
  for print in chart.prints_of(elephant.member) { draw_footprint(pen, print) }
  pen.global_alpha = 1
}

fn draw_footprint(pen: Pen, print: Footprint) {
  claim oval(center: print.foot) called

  size = 1.2 + print.member.radius * 0.17
  oval(pen, print.foot, size * 1.2, size, print.heading, print.member.color)
}

// The line that an elephant took, and what happened to it on the way.
fn draw_doings(pen: Pen, chart: Chart, elephant: Elephant) {
  member = elephant.member
  prints = chart.prints_of(member)
  pen.global_alpha = chart.strength_of(member) * 0.4
  line(pen, prints.map(print => print.body), 1.5, member.color)
  pen.global_alpha = chart.strength_of(member)
  for incident in chart.trip.trail.incidents {
    if incident.member == member and chart.has_got_to(incident.seconds) {
      draw_incident(pen, incident)
    }
  }

  // Each elephant is a dot at the head of its track.
  head = if chart.seconds < chart.trip.seconds {
    prints.last()?.body
  } else {
    some(elephant.position)
  }

  if head is some(place) {
    disc(pen, place, member.radius * 0.8, member.color)
    stroke(pen, 4.0, paper)
  }

  pen.global_alpha = 1
}

fn draw_incident(pen: Pen, incident: Incident) {
  (place, color) = (incident.place, incident.member.color)
  match incident.mishap {
    :nudged_a_wire => draw_cross(pen, place, color)
    :took_fright => draw_fright(pen, place, color)
    :took_a_melon => draw_theft(pen, place, color)
    :was_seen => {}
  }
}

fn draw_patrol(pen: Pen, lines: [Segment]) {
  pen.begin_path()
  for piece in lines {
    pen.move_to(piece.from.x, piece.from.y)
    pen.line_to(piece.to.x, piece.to.y)
  }

  stroke(pen, 11.0, amber)
}

// These are the largest signs, so they go under all the others.
fn draw_sightings(pen: Pen, chart: Chart) {
  claim every incident in chart.trip.trail.incidents {
    if chart.is_finished() and incident.mishap == :was_seen {
      draw_eye(place: incident.place) called
    }
  }

  for incident in chart.trip.trail.incidents {
    if incident.mishap != :was_seen or not chart.has_got_to(incident.seconds) { continue }
    pen.global_alpha = chart.strength_of(incident.member)
    draw_eye(pen, incident.place, incident.member.color)
  }

  pen.global_alpha = 1
}

// A calf is often seen and startled in one spot, so this is large enough to show round a fright.
fn draw_eye(pen: Pen, place: Vector, color: Str) {
  outline(pen, [place - at(36.0, 0.0)])
  pen.quadratic_curve_to(place.x, place.y - 42.0, place.x + 36.0, place.y)
  pen.quadratic_curve_to(place.x, place.y + 42.0, place.x - 36.0, place.y)
  fill(pen, lamplight)
  stroke(pen, 3.5, color)
  disc(pen, place, 8.0, color)
}

fn draw_theft(pen: Pen, place: Vector, color: Str) {
  disc(pen, place, 19.0, paper)
  stroke(pen, 3.5, color)
  draw_melon(pen, place, 0.4, 12.0)
}

fn draw_cross(pen: Pen, place: Vector, color: Str) {
  for (width, paint) in [(13.0, paper[..]), (6.0, color)] {
    for arm in [at(12.0, 12.0), at(12.0, -12.0)] {
      line(pen, [place - arm, place + arm], width, paint)
    }
  }
}

fn draw_fright(pen: Pen, place: Vector, color: Str) {
  disc(pen, place, 15.0, paper)
  stroke(pen, 3.0, color)
  line(pen, [place + at(0.0, -8.0), place + at(0.0, 1.0)], 4.0, color)
  disc(pen, place + at(0.0, 8.0), 2.4, color)
}

fn draw_caption(pen: Pen, chart: Chart) {
  size = chart.trip.land.size
  pen.fill_style = paper
  pen.fill_rect(0, size.y, size.x, caption_height)
  line(pen, [at(0.0, size.y), size], 3.0, ink)
  middle = size.y + caption_height / 2.0
  write(pen, chart.title, at(50.0, middle), "italic 60px")

  // The key has three columns of two.
  for index, symbol in Symbol.all {
    place = at(size.x - 1120.0 + F64(index / 2) * 380.0, middle - 30.0 + F64(index % 2) * 60.0)
    draw_symbol(pen, symbol, place)
    write(pen, symbol.label, place + at(50.0, 0.0), "38px")
  }
}

pub fn draw_symbol(pen: Pen, symbol: Symbol, place: Vector) {
  match symbol {
    :hive => draw_hive(pen, place, true)
    :nudge => draw_cross(pen, place, ink)
    :fright => draw_fright(pen, place, ink)
    :theft => draw_theft(pen, place, ink)
    :patrol =>
      draw_patrol(pen, [Segment { from: place - at(28.0, 0.0), to: place + at(28.0, 0.0) }])
    :sighting => draw_eye(pen, place, ink)
  }
}

fn write(pen: Pen, words: Str, place: Vector, font: Str) {
  pen.font = "{font} Georgia, serif"
  pen.text_baseline = :middle
  pen.fill_style = ink
  pen.fill_text(words, place.x, place.y)
}
