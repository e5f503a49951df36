// The wolf's working week, with one field for each day.
import ./field { Field }
import ./geometry { Vec, capsule, circle, from_angle, vec }
import ./outcome { Targets }
import ./pasture { Pasture }
import ./pen { Pen }
import ./sheep { Breed, Sheep }
import ./sight { Pose }
import ./wool { Wool }

pub table Day | label: Str {
  monday      | "Monday"
}

pub data Job {
  title: Text,
  note: Text,  // From the farmer, who suspects nothing.
  tip: Text,
  targets: Targets,
  field: Field,
  start: Pose,
  flock: List<Sheep>,
}

pub fn Job.begin(self) -> Pasture { Pasture(@field, @start, Wool(), @flock) }

pub fn Day.job(self) -> Job {
  match self {
    :monday => first_day()
  }
}

fn facing_east(x: F64, y: F64) -> Pose { Pose { place: vec(x, y), facing: vec(1.0, 0.0) } }

// Sheep that stand in a loose spiral around one place.
fn huddle(breed: Breed, count: Size, x: F64, y: F64) -> List<Sheep> {
  List.filled_by(count, i => {
    place = vec(x, y) + from_angle(F64(i) * 2.4) * 30.0 * F64(i).sqrt() * 1.2
    Sheep { pose: Pose { place, facing: from_angle(x + F64(i) * 1.7) }, breed }
  })
}

fn first_day() -> Job {
  Job {
    title: "Home Meadow",
    note: "Welcome! We've never had a sheep apply before. Just walk the girls into the pen, and mind your coat on the brambles.",
    tip: "Sheep follow wool. Trot past them, and lead them in through the gate.",
    targets: Targets { stitches: 200, seconds: 20 },
    field: Field {
      pen: Pen { west: 700.0, north: 195.0, east: 920.0, south: 405.0, gate: :west },
      brambles: [
        circle(520.0, 215.0, 36.0),
        capsule(470.0, 455.0, 560.0, 425.0, 30.0),
        circle(130.0, 520.0, 34.0),
      ],
      ponds: [capsule(770.0, 92.0, 850.0, 84.0, 40.0)],
    },
    start: facing_east(90.0, 300.0),
    flock: huddle(:ewe, 3, 320.0, 130.0) + huddle(:ewe, 3, 350.0, 440.0),
  }
}
