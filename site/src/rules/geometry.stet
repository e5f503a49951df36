// Shapes on the ground, seen from above. The x axis points east and the y axis points south.
import vectors

pub type Vec = vectors.Vec2<F64>

pub fn vec(x: F64, y: F64) -> Vec { vectors.vec2(x, y) }

pub fn distance(a: Vec, b: Vec) -> F64 { (b - a).length() }

// Claims measure by these, which the game itself never calls. Rounding can only be bounded for
// numbers of a known size, so they speak of a map that takes in every field with room to spare.
pub spec fn is_on_map(place: Vec) -> Bool { place.x.abs() <= 2000.0 and place.y.abs() <= 2000.0 }

pub spec fn squared_gap(a: Vec, b: Vec) -> F64 {
  (a.x - b.x) * (a.x - b.x) + (a.y - b.y) * (a.y - b.y)
}

// Whether a velocity goes straight along `way`, and is no slower than `slowest`.
pub spec fn runs_along(velocity: Vec, way: Vec, slowest: F64) -> Bool {
  opaque

  velocity.dot(way) / way.length() >= slowest - 0.001
    and (velocity.cross(way) / way.length()).abs() <= 0.001
}

pub proof fn scaling_keeps_the_way(way: Vec, speed: F64, slowest: F64) {
  require way.x.abs() <= 4001.0, way.y.abs() <= 4001.0, way.length() >= 0.5
  require 0.0 <= slowest <= speed <= 1000.0

  spec velocity = way.normalize_or_zero() * speed
  claim runs_along(velocity, way, slowest)

  prove (velocity.cross(way) / way.length()).abs() <= 0.0001
}

// Adding zero can change a float, from -0 to 0, so this takes a proof.
pub proof fn adding_zeros_keeps_the_way(velocity: Vec, first: Vec, second: Vec) {
  require first == Vec.zero(), second == Vec.zero()

  claim every way: Vec {
    every slowest: F64 {
      if runs_along(velocity, way, slowest) { runs_along(velocity + first + second, way, slowest) }
    }
  }
}

// This has a length of 1, or of 0 if the two points are the same.
pub fn direction(from: Vec, to: Vec) -> Vec {
  claim if is_on_map(from) and identical(from, to) { result == Vec.zero() }

  (to - from).normalize_or_zero()
}

pub fn limited(vector: Vec, length: F64) -> Vec {
  claim if vector.length() <= length { identical(result, vector) }
  claim if vector == Vec.zero() and not (length < 0.0) { result == Vec.zero() }
  claim if is_on_map(vector) and 1.0 <= length <= 1000.0 and vector.length() > length {
    runs_along(result, vector, length) and result.length() <= length + 0.001
  }

  proof if is_on_map(vector) and 1.0 <= length <= 1000.0 and vector.length() > length {
    scaling_keeps_the_way(vector, length, length)
  }

  if vector.length() > length { vector.normalize_or_zero() * length } else { vector }
}

pub fn from_angle(radians: F64) -> Vec { vec(radians.cos(), radians.sin()) }

pub fn angle_of(vector: Vec) -> F64 { vector.y.atan2(vector.x) }

// All the ground within `radius` of a line. Walls, ponds, brambles and yarn all have this shape.
pub data Capsule { from: Vec, to: Vec, radius: F64 }

pub fn capsule(x1: F64, y1: F64, x2: F64, y2: F64, radius: F64) -> Capsule {
  Capsule { from: vec(x1, y1), to: vec(x2, y2), radius }
}

pub fn circle(x: F64, y: F64, radius: F64) -> Capsule { capsule(x, y, x, y, radius) }

// The point of the middle line that's nearest to `place`.
pub fn Capsule.nearest(self, place: Vec) -> Vec {
  line = @to - @from
  if line.length_squared() == 0.0 { return @from }
  @from + line * (line.dot(place - @from) / line.length_squared()).clamp(0.0, 1.0)
}

// How far `place` is from the edge, which is negative inside.
pub fn Capsule.gap_to(self, place: Vec) -> F64 { distance(@nearest(place), place) - @radius }

// The nearest place to `place` where a body of this radius doesn't overlap the capsule.
pub fn Capsule.push_out(self, place: Vec, body_radius: F64) -> Vec {
  overlap = body_radius - @gap_to(place)
  if overlap > 0.0 { place + direction(@nearest(place), place) * overlap } else { place }
}
