// Walking distances that are measured by pacing over a fine grid. This knows nothing of posts,
// corners or turning points, so it can tell when the route search has missed a way.
import random
import ./land { Land }
import ./route { Route }
import ./segment { Segment }
import ./vector { Vector, at }
import ./walks { sample_night }

const spacing = 16.0

// With a knight's moves as well as a king's, a paced line is under 3% longer than a straight one.
const paces: List<(Int, Int)> = [(1, 0), (0, 1), (1, 1), (1, -1), (2, 1), (2, -1), (1, 2), (1, -2)]

// `spots` are the grid's points, and `neighbors` lists those that are one open pace from each.
data Survey { spots: List<Vector>, neighbors: List<List<Int>> }

fn Survey.new(land: Land) -> Survey {
  (columns, rows) =
    ((land.size.x / spacing).to_int_clamped(), (land.size.y / spacing).to_int_clamped())

  // The offset keeps the spots off the wires, which mostly end at whole numbers.
  spots = List.filled_by(
    columns * rows,
    i => at(F64(i % columns), F64(i / columns)) * spacing + at(0.37, 0.61),
  )
  is_walkable = spots.map(spot => land.confine(spot) == spot)
  var neighbors = List.filled(spots.size, List<Int>())
  for here, spot in spots {
    if not is_walkable[here] { continue }
    nearby = land.fence.wires.filter(wire => wire.line.may_be_within(spacing * 3.0, spot))
    for (east, south) in paces {
      there = here + south * columns + east
      pace = Segment { from: spot, to: spots[there] }
      if not is_walkable[there] or nearby.any(wire => wire.line.crosses(pace)) { continue }
      neighbors[here].push(there)
      neighbors[there].push(here)
    }
  }

  Survey { spots, neighbors }
}

fn Survey.spot_near(self, place: Vector) -> Int {
  @spots.find_where(spot => spot.distance_to(place) < spacing) else panic("off the land")
}

// How far it is from this spot to each one, which is infinite where there's no way.
fn Survey.distances_from(self, start: Int) -> List<F64> {
  var distances = List.filled(@spots.size, F64.infinity()), queue = Deque<Int>()
  distances[start] = 0.0
  queue.push_back(start)
  while queue.pop_front() is some(here) {
    for there in @neighbors[here] {
      through = distances[here] + @spots[here].distance_to(@spots[there])
      if through < distances[there] - 1e-6 {
        distances[there] = through
        queue.push_back(there)
      }
    }
  }

  distances
}

// Pacing can graze a post, but a route turns 34 wide of it, and so is longer by about that much a
// leg.
fn is_about(route: Route, paced: F64) -> Bool {
  paced * 0.96 - 5.0 <= route.length <= paced + 34.0 * F64(route.stops.size - 1)
}

// Returns how many of the routes had to turn.
fn compare_routes(land: Land, survey: Survey, goal: Int, starts: [Int]) -> Int {
  paced = survey.distances_from(goal)
  var turned = 0
  for start in starts {
    route = land.route(survey.spots[start], survey.spots[goal])
    expect (route is none) == (paced[start] == F64.infinity())
    if route is some(way) {
      expect is_about(way, paced[start])
      if way.stops.size > 2 { turned += 1 }
    }
  }

  turned
}

// No elephant's middle comes within 9 of a wire, and those that press on one are the hardest cases.
fn Survey.beside_the_wires(self, land: Land) -> List<Int> {
  List.filled_by(@spots.size, i => i).filter(i => {
    not @neighbors[i].is_empty()
      and not land.fence.wires_within(25.0, @spots[i]).is_empty()
      and land.fence.wires_within(9.0, @spots[i]).is_empty()
  })
}

test "on each land, there's a route just where pacing finds a way, and it's about as long" {
  set_time_limit(3m)
  seed = each(0..9)
  night = sample_night(seed)
  survey = Survey(night.land)
  from_the_start = survey.distances_from(survey.spot_near(night.start))
  edges = survey.beside_the_wires(night.land)
  in_the_lanes = edges.filter(spot => from_the_start[spot] < F64.infinity())
  var rng = random.new(seed), turned = 0
  for _ in 0..40 {
    goal = in_the_lanes[rng.below(in_the_lanes.size)]
    close_by =
      in_the_lanes.filter(spot => survey.spots[spot].distance_to(survey.spots[goal]) < 200.0)
    anywhere = List.filled_by(80, _ => edges[rng.below(edges.size)])
    turned += compare_routes(night.land, survey, goal, close_by + anywhere)
  }

  expect turned > 1000
}
