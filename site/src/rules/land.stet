// The country that the family crosses: thorn scrub on three sides, farms in the middle, and the
// river down the east.
import ./fence { Fence }
import ./route { Route }
import ./segment { Segment, sides_of }
import ./vector { Vector, at }

pub const scrub_depth = 64.0
pub const river_width = 270.0

// An elephant is at the water once its middle is this far in, and it goes no deeper than the
// second.
const shallowest_wade = 20.0
const deepest_wade = 130.0

// A ripe melon grows this far behind its wire, where a trunk can just get to it.
const melon_setback = 24.0

pub type Planting = maize | melons | beans | sunflowers | homestead

// A field is fenced all the way round.
pub type Field {
  pub planting: Planting,
  pub readonly corners: List<Vector>,
  pub readonly sides: List<Segment>,
}

pub fn Field.new(planting: Planting, take corners: List<Vector>) -> Field {
  Field { planting, sides: sides_of(corners), corners }
}

pub fn Field.middle(self) -> Vector {
  var sum = Vector {}
  for corner in @corners { sum += corner }
  sum / F64(@corners.size)
}

// A point is inside if a line due east from it crosses the boundary an odd number of times.
pub fn Field.contains(self, point: Vector) -> Bool {
  var is_inside = false
  for side in @sides {
    (from, to) = (side.from, side.to)
    if (from.y > point.y) == (to.y > point.y) { continue }
    if point.x < from.blend(to, (point.y - from.y) / (to.y - from.y)).x {
      is_inside = not is_inside
    }
  }

  is_inside
}

pub type Land {
  pub readonly size: Vector,
  pub readonly fields: List<Field>,
  pub readonly fence: Fence,
  pub readonly melons: List<Vector>,
  turning_points: List<Vector>,
}

// `rows` are fences that enclose nothing. Each of `temptations` is a spot in a lane, and gets a
// ripe melon behind the nearest wire.
pub fn Land.new(
  size: Vector,
  take fields: List<Field> = [],
  rows: List<List<Vector>> = [],
  temptations: List<Vector> = [],
) -> Land {
  fence = Fence(fields.map(field => field.corners + [field.corners[0]]) + rows)
  melons = temptations.filter_map(spot => behind_nearest_wire(fence, spot))
  var land = Land { size, fields, fence, melons, turning_points: [] }
  land.turning_points = route.turning_points(fence).filter(point => land.confine(point) == point)
  land
}

fn behind_nearest_wire(fence: Fence, spot: Vector) -> Vector? {
  wire = try fence.wires.min_by(wire => wire.line.distance_to(spot).ordered_bits())
  foot = wire.line.nearest_to(spot)
  foot + (foot - spot).with_length(melon_setback)
}

pub fn Land.homesteads(self) -> List<Field> {
  @fields.filter(field => field.planting == :homestead)
}

// How far east the water begins.
pub fn Land.bank_at(self, y: F64) -> F64 {
  @size.x - 350.0 + 34.0 * (y / 190.0).sin() + 11.0 * (y / 67.0 + 1.0).sin()
}

pub fn Land.is_at_water(self, place: Vector) -> Bool {
  place.x >= @bank_at(place.y) + shallowest_wade
}

// The nearest place that's out of the scrub and the deep water.
pub fn Land.confine(self, place: Vector) -> Vector {
  y = max(scrub_depth, min(place.y, @size.y - scrub_depth))
  at(max(scrub_depth, min(place.x, @bank_at(y) + deepest_wade)), y)
}

// Whether some walk that turns only at the turning points gets there without crossing a wire.
pub spec fn Land.can_reach(self, from: Vector, to: Vector) -> Bool {
  any turns: List<Size> { route.is_a_way(@fence, @turning_points, from, turns, to) }
}

pub fn Land.route(self, from: Vector, to: Vector) -> Route? {
  route.shortest(@fence, @turning_points, from, to)
}
