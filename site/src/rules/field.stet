// The ground that a day's work is done on. Distances are in the picture's units.
import ./geometry { Capsule, Vec, vec }
import ./pen { Pen }

pub const width = 960.0
pub const height = 600.0

// A stone wall this thick runs round every field.
pub const boundary = 16.0

pub data Field {
  pen: Pen,
  brambles: List<Capsule> = [],
  walls: List<Capsule> = [],
  ponds: List<Capsule> = [],
}

// What nobody can walk through. Brambles aren't among these, since they only slow the wolf down.
pub fn Field.barriers(self) -> List<Capsule> { @pen.rails() + @walls + @ponds }

// Where a body that tries to stand at `place` ends up. No step is as long as a body's radius, so
// nobody gets far enough into a barrier to be pushed out on its other side.
pub fn clear_of(barriers: [Capsule], place: Vec, radius: F64) -> Vec {
  var clear = place
  for barrier in barriers { clear = barrier.push_out(clear, radius) }
  margin = boundary + radius
  vec(clear.x.clamp(margin, width - margin), clear.y.clamp(margin, height - margin))
}

// The heart of the nearest bramble, if a body at `place` is touching it.
pub fn Field.thorn_touching(self, place: Vec, radius: F64) -> Vec? {
  bramble = try @brambles.min_by(bramble => bramble.gap_to(place))
  if bramble.gap_to(place) < radius { bramble.nearest(place) } else { none }
}
