// Shapes on the ground, seen from above. The x axis points east and the y axis points south.
import vectors

pub type Vec = vectors.Vec2<F64>

pub fn vec(x: F64, y: F64) -> Vec { vectors.vec2(x, y) }

pub fn distance(a: Vec, b: Vec) -> F64 { (b - a).length() }

// This has a length of 1, or of 0 if the two points are the same.
pub fn direction(from: Vec, to: Vec) -> Vec { (to - from).normalize_or_zero() }
