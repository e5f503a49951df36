// The wolf's working week, with one field for each day. He knits the suit up again every night.
import ./field { Field }
import ./geometry { Vec }
import ./jobs
import ./outcome { Targets }
import ./pasture { Pasture }
import ./sheep { Sheep }
import ./sight { Pose }
import ./suit { Side }
import ./wool { Wool }

pub table Day | label: Str {
  monday      | "Monday"
  tuesday     | "Tuesday"
  wednesday   | "Wednesday"
  thursday    | "Thursday"
  friday      | "Friday"
  saturday    | "Saturday"
  sunday      | "Sunday"
}

pub fn Day.next(self) -> Day? { Day.all.get(Int(self) + 1) }

// A side that came undone on the way to work, and the path along which its yarn lies.
pub data Mishap { side: Side, path: List<Vec> }

pub data Job {
  title: Text,
  note: Text,  // From the farmer.
  tip: Text,
  targets: Targets,
  field: Field,
  start: Pose,
  flock: List<Sheep>,
  mishaps: List<Mishap> = [],
}

pub fn Day.job(self) -> Job {
  match self {
    :monday => jobs.home_meadow()
    :tuesday => jobs.long_hedge()
    :wednesday => jobs.washing_day()
    :thursday => jobs.mill_pond()
    :friday => jobs.rams_walk()
    :saturday => jobs.blackberry_wood()
    :sunday => jobs.county_show()
  }
}

pub fn Job.begin(self) -> Pasture {
  var wool = Wool()
  for mishap in @mishaps { wool.unravel_along(mishap.side, mishap.path) }
  Pasture(@field, @start, wool, @flock)
}
