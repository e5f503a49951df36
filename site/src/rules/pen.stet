// The pen: four rails, one of which has a gate in its middle.
import ./geometry { Capsule, Vec, vec }

pub const gate_width = 104.0
const rail_radius = 4.0

pub table Compass | x: F64 | y: F64 {
  north           | 0.0    | -1.0
  east            | 1.0    | 0.0
  south           | 0.0    | 1.0
  west            | -1.0   | 0.0
}

pub data Pen { west: F64, north: F64, east: F64, south: F64, gate: Compass }

// The gate is on the line of the rails, so whoever stands just on that line isn't yet inside it.
pub fn Pen.holds(self, place: Vec) -> Bool {
  claim result == (place.x > @west and place.x < @east and place.y > @north and place.y < @south)

  @west < place.x < @east and @north < place.y < @south
}

pub fn Pen.middle(self) -> Vec { vec(@west + @east, @north + @south) / 2.0 }

pub fn Pen.outward(self) -> Vec { vec(@gate.x, @gate.y) }

pub fn Pen.gateway(self) -> Vec {
  @middle() + @outward() * vec(@east - @west, @south - @north) / 2.0
}

// The hay is at the far end from the gate.
pub fn Pen.trough(self) -> Vec { @middle().mix(@gateway(), -0.72) }

pub fn Pen.gateposts(self) -> (Vec, Vec) {
  half = @outward().perpendicular() * gate_width / 2.0
  (@gateway() - half, @gateway() + half)
}

pub fn Pen.rails(self) -> List<Capsule> {
  var rails = List<Capsule>()
  for side in Compass.all {
    (from, to) = @corners(side)
    if side == @gate {
      (first_post, second_post) = @gateposts()
      rails.extend([rail(from, first_post), rail(second_post, to)])
    } else {
      rails.push(rail(from, to))
    }
  }

  rails
}

// The two ends of a side, going clockwise.
fn Pen.corners(self, side: Compass) -> (Vec, Vec) {
  match side {
    :north => (vec(@west, @north), vec(@east, @north))
    :east => (vec(@east, @north), vec(@east, @south))
    :south => (vec(@east, @south), vec(@west, @south))
    :west => (vec(@west, @south), vec(@west, @north))
  }
}

fn rail(from: Vec, to: Vec) -> Capsule { Capsule { from, to, radius: rail_radius } }
