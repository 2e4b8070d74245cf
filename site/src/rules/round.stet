// The way that a farmer walks round his homestead.
import ./fence { Fence }
import ./land { Field }
import ./route
import ./segment { sides_of }
import ./vector { Vector }

// The round is this far inside the fence. On his way to it or from it, he may come a little closer.
const setback = 30.0
const closest_pass = 20.0

// The corners are in clockwise order. `bounds` is a fence that he only imagines, inside the real
// one.
pub type Round { pub readonly corners: List<Vector>, bounds: Fence }

pub fn Round.new(homestead: Field) -> Round {
  outline = clockwise(homestead.corners)
  limits = set_back(outline, closest_pass)
  Round { corners: set_back(outline, setback), bounds: Fence([limits + [limits[0]]]) }
}

fn clockwise(corners: [Vector]) -> List<Vector> {
  var twice_the_area = 0.0
  for side in sides_of(corners) { twice_the_area += side.side_of(corners[0]) }
  if twice_the_area < 0.0 { corners.reversed() } else { corners }
}

// Moves each side of a clockwise outline inward, and returns the corners where they then meet.
fn set_back(corners: [Vector], distance: F64) -> List<Vector> {
  inward = sides_of(corners).map(side => (side.to - side.from).right().with_length(1.0))
  List.filled_by(corners.size, i => {
    (before, after) = (inward[(i - 1).floor_mod(corners.size)], inward[i])
    corners[i] + (before + after) * (distance / (1.0 + before.dot(after)))
  })
}

// The point of the round that's nearest to a place, and then each corner, going clockwise.
pub fn Round.lap_from_nearest(self, place: Vector) -> List<Vector> {
  sides = sides_of(@corners)
  var nearest = 0
  for index, side in sides {
    if side.distance_to(place) < sides[nearest].distance_to(place) { nearest = index }
  }

  var lap: List<Vector> = [sides[nearest].nearest_to(place)]
  for turn in 0..sides.size { lap.push(sides[(nearest + turn) % sides.size].to) }
  lap
}

// The stops after `from` on a walk across the yard, which goes round any corner that points inward.
pub fn Round.way_across(self, from: Vector, to: Vector) -> List<Vector> {
  way = route.shortest(@bounds, @corners, from, to) else panic("there's no way across the yard")
  way.stops[1..]
}
