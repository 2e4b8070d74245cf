// The posts and wires of every farm on the land. One hive hangs from the middle of each wire, so a
// wire's index is also its hive's.
import ./segment { Segment }
import ./vector { Vector }

const longest_wire = 96.0

// Two lines that pass this close to one spot share the post that stands there.
const post_width = 2.0

// The ends are indexes of posts.
pub data Wire { first_post: Int, last_post: Int, line: Segment }

pub type Fence { pub readonly posts: List<Vector>, pub readonly wires: List<Wire> }
  // A wire lies between the posts that it names, so wires that share a post really do meet there.
  claim every wire in @wires {
    0 <= wire.first_post < @posts.size
      and 0 <= wire.last_post < @posts.size
      and identical(wire.line, Segment {
        from: @posts[wire.first_post],
        to: @posts[wire.last_post],
      })
  }
  // No two posts stand in one spot, so wires that end there have the same post.
  claim every later in 0..@posts.size {
    every earlier in 0..later {
      not (@posts[earlier].distance_to(@posts[later]) < post_width)
    }
  }

// Runs wire along each line, from corner to corner, with posts at even spaces in between.
pub fn Fence.new(lines: [List<Vector>]) -> Fence {
  var fence = Fence { posts: [], wires: [] }
  for corners in lines {
    for i in 1..corners.size { fence.add_side(corners[i - 1], corners[i]) }
  }

  fence
}

fn Fence.add_side(edit self, from: Vector, to: Vector) {
  count = (from.distance_to(to) / longest_wire).ceil().to_int_clamped(1, 1000)
  var previous = @post_at(from)
  for i in 1..=count {
    next = @post_at(from.blend(to, F64(i) / F64(count)))
    @add_wire(previous, next)
    previous = next
  }
}

fn Fence.post_at(edit self, place: Vector) -> Int {
  if @posts.find_where(post => post.distance_to(place) < post_width) is some(index) { return index }
  @posts.push(place)
  @posts.size - 1
}

// Neighbors who share a boundary string only one wire along it.
fn Fence.add_wire(edit self, first_post: Int, last_post: Int) {
  if first_post == last_post { return }
  if @wires.any(wire => wire.ends_at(first_post) and wire.ends_at(last_post)) { return }
  line = Segment { from: @posts[first_post], to: @posts[last_post] }
  @wires.push(Wire { first_post, last_post, line })
}

pub fn Wire.ends_at(self, post: Int) -> Bool { @first_post == post or @last_post == post }

pub fn Wire.shares_a_post_with(self, other: Wire) -> Bool {
  claim result
    == any post in [@first_post, @last_post] { [other.first_post, other.last_post].has(post) }

  other.ends_at(@first_post) or other.ends_at(@last_post)
}

pub fn Wire.hive(self) -> Vector { @line.middle() }

pub fn Fence.is_clear(self, from: Vector, to: Vector) -> Bool {
  claim result == every wire in @wires { not wire.line.crosses(Segment { from, to }) }

  way = Segment { from, to }
  not @wires.any(wire => wire.line.crosses(way))
}

pub spec fn Wire.is_within(self, radius: F64, center: Vector) -> Bool {
  @line.distance_to(center) < radius and @line.may_be_within(radius, center)
}

// The indexes of the wires that a round body touches.
pub fn Fence.wires_within(self, radius: F64, center: Vector) -> List<Int> {
  claim every index in result {
    0 <= index < @wires.size and @wires[index].is_within(radius, center)
  }

  claim every index, wire in @wires {
    if wire.is_within(radius, center) { result.has(index) }
  }

  var found = List<Int>()
  for index, wire in @wires {
    if wire.line.may_be_within(radius, center) and wire.line.distance_to(center) < radius {
      found.push(index)
    }
  }

  found
}

pub fn Fence.nearest_wire_within(self, radius: F64, center: Vector) -> Int? {
  touched = @wires_within(radius, center)
  touched.min_by(index => @wires[index].line.distance_to(center).ordered_bits())
}
