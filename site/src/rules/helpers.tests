// What the rules' tests share. Time is always in ticks, of which there are 60 in a second.
import ./field { Field }
import ./geometry { Vec, circle, vec }
import ./pasture { Pasture }
import ./pen { Pen }
import ./sheep { Breed, Sheep }
import ./sight { Pose }
import ./suit { Side, Suit }
import ./wolf { Steering }
import ./wool { Wool }

pub const east = vec(1.0, 0.0)
pub const west = vec(-1.0, 0.0)
pub const north = vec(0.0, -1.0)
pub const south = vec(0.0, 1.0)

pub fn run(edit pasture: Pasture, heading: Vec, ticks: Int, is_sidling: Bool = false) {
  for _ in 0..ticks { pasture.tick(Steering { heading, is_sidling }) }
}

pub fn stand(edit pasture: Pasture, ticks: Int) { run(edit pasture, Vec.zero(), ticks) }

pub fn facing_east(x: F64, y: F64) -> Pose { Pose { place: vec(x, y), facing: east } }

pub fn sheep_at(x: F64, y: F64, breed: Breed = :ewe) -> Sheep {
  Sheep { pose: facing_east(x, y), breed }
}

pub const no_suit = Suit { face: 0, left: 0, right: 0, rump: 0 }
pub const off_the_field = vec(-100.0, 0.0)

// Lays some of a side's stitches in a straight line. Each is 8 long, and the pull goes 1 further so
// that rounding can't leave the last one on the suit.
pub fn pull_out(edit wool: Wool, side: Side, stitches: Int, from: Vec, way: Vec) {
  wool.unravel_along(side, [from, from + way * (F64(stitches) * 8.0 + 1.0)])
}

// Wool that has been pulled down and darned to `suit`. Each side's yarn runs south from one place.
pub fn wool_worn_to(suit: Suit, from: Vec = off_the_field) -> Wool {
  var wool = Wool()
  for side in Side.all {
    pull_out(edit wool, side, 50 - suit.kept(side), from, south)
    for i in 0..suit.darned(side) { wool.darn(side, from + south * F64(i) * 8.0) }
  }

  expect wool.suit == suit
  wool
}

pub const open_field = Field {
  pen: Pen { west: 700.0, north: 200.0, east: 900.0, south: 400.0, gate: :west },
}

// The wolf starts in the west, facing the gate.
pub const start = facing_east(100.0, 300.0)

// One sheep grazes far off, so that the day goes on.
pub fn pasture_in(field: Field) -> Pasture {
  Pasture(field, start, Wool(), [sheep_at(850.0, 520.0)])
}

// A bramble that just brushes the left of a wolf who trots east.
pub fn brushing_past() -> Pasture {
  var pasture = pasture_in(Field { ..open_field, brambles: [circle(160.0, 255.0, 30.0)] })
  run(edit pasture, east, 90)
  pasture
}

// Wool with one side pulled out, into a fence that runs south from `x` and `y` for 400 units.
pub fn fence_from(side: Side, x: F64, y: F64) -> Wool {
  var wool = Wool()
  wool.snag(side, vec(x, y))
  wool.pull_to(vec(x, y + 400.0))
  wool.bite_thread()
  wool
}

pub type Degrees = Int where 0 <= it < 360

pub fn is_open_ground(field: Field, place: Vec, radius: F64) -> Bool {
  16.0 + radius < place.x < 944.0 - radius
    and 16.0 + radius < place.y < 584.0 - radius
    and field.barriers().all(barrier => barrier.gap_to(place) > radius)
}
