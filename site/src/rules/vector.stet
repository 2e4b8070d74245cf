import math { pi, tau }

// A position or a direction on the ground. East is x, and south is y.
pub data Vector { x: F64 = 0.0, y: F64 = 0.0 }
pub Vector is vector

pub fn at(x: F64, y: F64) -> Vector { Vector { x, y } }

// Angles are in radians, clockwise from east.
pub fn toward(angle: F64) -> Vector { at(angle.cos(), angle.sin()) }

// The shorter turn from one angle to another, which is positive if it's clockwise.
pub fn turn_between(from: F64, to: F64) -> F64 { (to - from + pi).floor_mod(tau) - pi }

// Moves a number toward its goal, by no more than `most`.
pub fn approach(value: F64, goal: F64, most: F64) -> F64 {
  value + (goal - value).clamp(-most, most)
}

pub fn Vector.dot(self, other: Vector) -> F64 { @x * other.x + @y * other.y }
pub fn Vector.length(self) -> F64 { @dot(self).sqrt() }
pub fn Vector.angle(self) -> F64 { @y.atan2(@x) }
pub fn Vector.distance_to(self, other: Vector) -> F64 { (other - self).length() }
pub fn Vector.blend(self, other: Vector, share: F64) -> Vector { self + (other - self) * share }

// A quarter turn clockwise.
pub fn Vector.right(self) -> Vector { at(-@y, @x) }

// The same direction at another length. Zero has no direction, and stays zero.
pub fn Vector.with_length(self, length: F64) -> Vector {
  if @length() == 0.0 { self } else { self * (length / @length()) }
}

expect turn_between(3.0, -3.0).is_near(tau - 6.0, 1e-9)
expect turn_between(1.0, 0.25 + tau).is_near(-0.75, 1e-9)
expect approach(5.0, 0.0, 2.0) == 3.0 and approach(5.0, 6.0, 2.0) == 6.0
expect at(3.0, 4.0).with_length(10.0) == at(6.0, 8.0)
expect Vector {}.with_length(10.0) == Vector {}
