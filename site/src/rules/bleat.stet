// His "Baa": who hears it, and for how long it calls them.
import ./clock { ticks_per_second }
import ./geometry { Vec, distance, is_on_map, squared_gap }
import ./pen { Pen }
import ./sheep { Sheep }

pub const earshot = 400.0
pub const call_ticks = 3 * ticks_per_second
pub const ticks_between_bleats = 10 * ticks_per_second

pub data Bleat {
  spot: Vec,
  made_at: Int,        // The day's ticks so far, when he made it.
  hearers: List<Int>,  // Their numbers in the flock, which are settled there and then.
}

// Sheep in the pen have their hay, and take no notice.
pub fn Bleat.new(spot: Vec, made_at: Int, flock: [Sheep], pen: Pen) -> Bleat {
  claim identical(result.spot, spot) and result.made_at == made_at
  claim every number, sheep in flock {
    result.hearers.has(number)
      == (carries(spot, sheep.pose.place) and not pen.holds(sheep.pose.place))
  }

  var hearers = List<Int>()
  for number, sheep in flock {
    if carries(spot, sheep.pose.place) and not pen.holds(sheep.pose.place) { hearers.push(number) }
  }

  Bleat { spot, made_at, hearers }
}

fn carries(spot: Vec, place: Vec) -> Bool {
  claim if is_on_map(spot) and is_on_map(place) {
    gap = squared_gap(place, spot).sqrt()
    if result { gap <= 400.001 } else { gap >= 399.999 }
  }

  distance(spot, place) <= earshot
}

// Whether it calls the flock's sheep of this number, on the tick that brings the day to `ticks`.
pub fn Bleat.is_calling(self, number: Int, ticks: Int) -> Bool {
  @hearers.has(number) and ticks - @made_at <= call_ticks
}
