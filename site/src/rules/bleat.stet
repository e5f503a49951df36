// His "Baa": who hears it, and for how long it calls them.
import ./clock { ticks_per_second }
import ./geometry { Vec, distance }
import ./pen { Pen }
import ./sheep { Sheep }

pub const earshot = 400.0
pub const call_ticks = 3 * ticks_per_second
pub const ticks_between_bleats = 10 * ticks_per_second

pub data Bleat {
  spot: Vec,
  made_at: Int,           // The day's ticks so far, when he made it.
  was_heard: List<Bool>,  // By each sheep of the flock, which is settled there and then.
}

// Sheep in the pen have their hay, and take no notice.
pub fn Bleat.new(spot: Vec, made_at: Int, flock: [Sheep], pen: Pen) -> Bleat {
  was_heard =
    flock.map(sheep => carries(spot, sheep.pose.place) and not pen.holds(sheep.pose.place))
  Bleat { spot, made_at, was_heard }
}

fn carries(spot: Vec, place: Vec) -> Bool { distance(spot, place) <= earshot }

// Whether it calls the flock's sheep of this number, on the tick that brings the day to `ticks`.
pub fn Bleat.is_calling(self, number: Int, ticks: Int) -> Bool {
  @was_heard[number] and ticks - @made_at <= call_ticks
}
