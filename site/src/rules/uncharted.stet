// Farms that are laid out by chance. They're a crooked grid of fields with lanes between them. In
// each column of fields only one lane is open, and the others have a wire across them.
import random { Rng }
import ./land { Field, Land, Planting }
import ./night { Leg, Night }
import ./vector { Vector, at }

const columns = 3
const rows = 4
const northwest = at(620.0, 20.0)
const cell = at(590.0, 390.0)
const half_lane = 108.0
const size = at(3000.0, 1600.0)

// The sun rises in time for a family that averages this speed through the farms, and then takes
// this many seconds to cross the shore.
const fair_pace = 45.0
const shore_seconds = 16

// The points where the middles of the lanes cross, by column and then by row.
data Grid { junctions: List<List<Vector>> }

pub fn night(seed: Int) -> Night {
  var rng = random.new(seed)
  grid = crooked_grid(edit rng)
  open_rows = choose_open_rows(edit rng)
  var fields = List<Field>(), barriers = List<List<Vector>>(), temptations = List<Vector>()
  for column in 0..columns {
    for row in 0..rows {
      planting = Planting.all[rng.below(Planting.all.size)]
      fields.push(Field(planting, grid.field_at(column, row)))
    }

    for row in 1..rows {
      if row != open_rows[column] { barriers.push(grid.barrier_at(column, row, rng.chance(0.5))) }
    }

    temptations.push(grid.roadside(column, open_rows[column], edit rng))
  }

  settle_beside_the_way(edit fields, open_rows, edit rng)
  turns = grid.way_through(open_rows)
  Night {
    land: Land(size, fields: fields, rows: barriers, temptations: temptations),
    start: turns[0],
    herd_size: 6,
    sunrise: (length_of(turns) / fair_pace).to_int_clamped() + shore_seconds,
    old_path: cautious_path(turns),
  }
}

fn crooked_grid(edit rng: Rng) -> Grid {
  var junctions = List<List<Vector>>()
  for column in 0..=columns {
    junctions.push([])
    for row in 0..=rows {
      across = if 0 < column < columns { rng.between(-50, 50) } else { 0 }
      down = if 0 < row < rows { rng.between(-36, 36) } else { 0 }
      regular = at(F64(column) * cell.x, F64(row) * cell.y)
      junctions[column].push(northwest + regular + at(F64(across), F64(down)))
    }
  }

  Grid { junctions }
}

// No two columns running leave the same lane open, so there's never a straight way through.
fn choose_open_rows(edit rng: Rng) -> List<Int> {
  var chosen = List<Int>()
  while chosen.size < columns {
    row = 1 + rng.below(rows - 1)
    if chosen.last() != row { chosen.push(row) }
  }

  chosen
}

// If chance has put no homestead beside an open lane, one of the fields there becomes one.
fn settle_beside_the_way(edit fields: List<Field>, open_rows: [Int], edit rng: Rng) {
  var beside = List<Int>()
  for column, row in open_rows { beside += [column * rows + row - 1, column * rows + row] }
  if beside.any(index => fields[index].planting == :homestead) { return }
  fields[beside[rng.below(beside.size)]].planting = :homestead
}

// A field's corner stands back from a junction in the direction `inward`, except at the grid's
// edge.
fn Grid.corner(self, column: Int, row: Int, inward: Vector) -> Vector {
  across = if 0 < column < columns { inward.x } else { 0.0 }
  down = if 0 < row < rows { inward.y } else { 0.0 }
  @junctions[column][row] + at(across, down) * half_lane
}

fn Grid.field_at(self, column: Int, row: Int) -> List<Vector> {
  [
    @corner(column, row, at(1.0, 1.0)),
    @corner(column + 1, row, at(-1.0, 1.0)),
    @corner(column + 1, row + 1, at(-1.0, -1.0)),
    @corner(column, row + 1, at(1.0, -1.0)),
  ]
}

// It joins the corners of two fields, so a nudge to either can cross the lane.
fn Grid.barrier_at(self, column: Int, row: Int, is_at_west_end: Bool) -> List<Vector> {
  (end, inward) = if is_at_west_end { (column, 1.0) } else { (column + 1, -1.0) }
  [@corner(end, row, at(inward, -1.0)), @corner(end, row, at(inward, 1.0))]
}

fn Grid.roadside(self, column: Int, row: Int, edit rng: Rng) -> Vector {
  middle = @junctions[column][row].blend(@junctions[column + 1][row], 0.4 + rng.float() * 0.2)
  middle + at(0.0, if rng.chance(0.5) { -60.0 } else { 60.0 })
}

// The middle of the open lanes, from the start to the last fence.
fn Grid.way_through(self, open_rows: [Int]) -> List<Vector> {
  var turns: List<Vector> = [@junctions[0][open_rows[0]] - at(130.0, 0.0)]
  for column, row in open_rows {
    if column > 0 {
      before = open_rows[column - 1]
      if (row - before).abs() == 2 { turns.push(@junctions[column][(row + before) / 2]) }
      turns.push(@junctions[column][row])
    }

    turns.push(@junctions[column + 1][row])
  }

  turns
}

fn length_of(points: [Vector]) -> F64 {
  var length = 0.0
  for i in 1..points.size { length += points[i - 1].distance_to(points[i]) }
  length
}

// Rumbles all the way, swings wide of each turn, and goes on until the last calf is past the
// fields.
fn cautious_path(turns: [Vector]) -> List<Leg> {
  var path = List<Leg>()
  for i in 1..turns.size - 1 {
    outward =
      (turns[i] - turns[i - 1]).with_length(30.0) + (turns[i] - turns[i + 1]).with_length(30.0)
    path.push(Leg { to: turns[i] + outward, is_rumbling: true })
  }

  path + [Leg { to: turns[turns.size - 1] + at(180.0, 0.0), is_rumbling: true }]
}
