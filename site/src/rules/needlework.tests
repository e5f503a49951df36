// Unpicking and darning, played on the week's own fields.
import ./geometry { Vec, distance, vec }
import ./pasture { Pasture }
import ./sheep { Sheep }
import ./sight { Pose }
import ./suit { Darns, Side, Suit }
import ./week { Day }
import ./wolf { Steering }
import ./wool { Wool }

const east = vec(1.0, 0.0)

fn Pasture.run(edit self, heading: Vec, ticks: Int) {
  for _ in 0..ticks { @tick(Steering { heading }) }
}

// He slows down as he gets near, and comes to rest there.
fn Pasture.go_to(edit self, x: F64, y: F64) {
  goal = vec(x, y)
  while distance(@wolf.pose.place, goal) > 0.5 and not @is_over() {
    @run((goal - @wolf.pose.place) / 40.0, 1)
  }

  @run(Vec.zero(), 30)
}

fn Pasture.bite_through(edit self) {
  @start_biting()
  @run(Vec.zero(), 40)
}

fn fence_on_monday() -> Pasture {
  var pasture = Day.monday.job().begin()
  pasture.choose(:left)
  pasture.unpick()
  pasture.go_to(334.0, 300.0)
  pasture.bite_through()
  pasture
}

test "each try begins with the rump chosen" (day: Day) { expect day.job().begin().chosen == :rump }

test "he unpicks his left flank into a fence that starts where he stood" {
  pasture = fence_on_monday()
  fence = pasture.wool.ground
  expect pasture.wool.suit == Suit { left: 20 } and not pasture.wool.suit.is_woolly(:left)
  expect fence.size == 30
    and fence[0].from == vec(90.0, 300.0)
    and fence[29].to == vec(330.0, 300.0)
  expect pasture.wool.thread is none and pasture.wool.bars(vec(200.0, 290.0), vec(200.0, 310.0))
}

test "neither choosing nor unpicking changes a running thread" {
  var pasture = Day.monday.job().begin()
  pasture.unpick()
  pasture.run(east, 30)
  before = copy pasture.wool
  pasture.choose(:face)
  pasture.unpick()
  expect pasture.wool == before and not pasture.can_unpick()
  pasture.run(east, 30)
  expect pasture.wool.suit == Suit { rump: 33 }
}

test "he can't unpick a bare side, though he can one that has a stitch" {
  var pasture = Day.thursday.job().begin()
  pasture.unpick()
  expect pasture.wool.thread is none and not pasture.can_unpick()
  pasture.choose(:right)
  pasture.unpick()
  expect pasture.wool.thread?.side == :right
}

fn facing_east(x: F64, y: F64) -> Pose { Pose { place: vec(x, y), facing: east } }

// A day's field with this wool, and a ewe who's too far off to matter.
fn standing_at(day: Day, x: F64, y: F64, wool: Wool) -> Pasture {
  Pasture(day.job().field, facing_east(x, y), wool, [Sheep { pose: facing_east(600.0, 570.0) }])
}

fn mornings_wool(day: Day) -> Wool { day.job().begin().wool }

test "with no yarn in reach he takes nothing, and darning stays on" {
  var pasture = Day.thursday.job().begin()
  pasture.toggle_darning()
  pasture.run(Vec.zero(), 300)
  expect pasture.wool == mornings_wool(:thursday) and pasture.is_darning()
}

test "he darns a stitch on every sixth tick, and the 26th wins a sheep over" {
  var pasture = standing_at(:thursday, 130.0, 80.0, mornings_wool(:thursday))
  behind = Sheep { pose: facing_east(40.0, 80.0) }

  // The ticks are counted from when it's turned on, and not from the morning.
  pasture.run(Vec.zero(), 4)
  pasture.toggle_darning()
  for tick in 1..=300 {
    pasture.run(Vec.zero(), 1)
    expect pasture.wool.suit.rump == min(tick / 6, 37)
    expect pasture.mood_of(behind) == if tick < 156 { :fleeing } else { :following }
  }

  suit = pasture.wool.suit
  expect (suit.total_kept(), suit.total_darned(), pasture.wool.ground.size) == (150, 37, 13)
}

test "turning it off and on again starts the count afresh, and choosing another side doesn't" {
  var pasture = standing_at(:wednesday, 520.0, 140.0, mornings_wool(:wednesday))
  pasture.choose(:face)
  pasture.toggle_darning()
  pasture.run(Vec.zero(), 5)
  pasture.toggle_darning()
  pasture.run(Vec.zero(), 12)
  pasture.toggle_darning()
  pasture.run(Vec.zero(), 5)
  expect pasture.wool.suit.total_darned() == 0
  pasture.choose(:right)
  pasture.run(Vec.zero(), 1)
  expect pasture.wool.suit.darns == Darns { right: 1 }
}

test "he darns a whole fence back on, and darning turns itself off" {
  var pasture = fence_on_monday()
  pasture.toggle_darning()
  pasture.go_to(90.0, 300.0)
  expect pasture.wool.suit == Suit { darns: Darns { left: 30 } } and pasture.wool.ground.is_empty()
  expect not pasture.is_darning() and not pasture.can_darn()
  pasture.toggle_darning()
  expect not pasture.is_darning()
}

test "choosing a side that's full turns darning off" {
  var pasture = Day.thursday.job().begin()
  pasture.toggle_darning()
  pasture.choose(:face)
  pasture.choose(:rump)
  expect not pasture.is_darning()
}

// Ten stitches of the hood have their middles at 264, 272 and so on to 336, and the first four have
// snapped. What the rump has lost is far away.
fn ten_in_reach(rump: Int) -> Pasture {
  var wool = Wool()
  wool.unravel_along(:face, [vec(260.0, 300.0), vec(341.0, 300.0)])
  wool.strain(vec(266.0, 300.0), 1.0)
  wool.unravel_along(:rump, [vec(-100.0, 0.0), vec(-100.0, F64(50 - rump) * 8.0 + 1.0)])
  standing_at(:monday, 297.0, 300.0, wool)
}

test "snapped yarn stays where it lies, and he stops when the side is full" {
  (rump, darned) = each((0, 6), (48, 2))
  var pasture = ten_in_reach(rump)
  before = copy pasture.wool.ground
  expect before.count(stitch => stitch.is_snapped()) == 4
  pasture.toggle_darning()
  pasture.run(Vec.zero(), 120)
  expect pasture.wool.suit == Suit { face: 40, rump: rump + darned, darns: Darns { rump: darned } }
  expect pasture.wool.ground == before[..4].list() + before[4 + darned..]
  expect pasture.is_darning() == (rump == 0)
}

test "darning leaves a gap in a fence, which a ewe walks through without snapping anything" {
  var pasture = standing_at(:wednesday, 520.0, 140.0, mornings_wool(:wednesday))
  pasture.choose(:face)
  pasture.toggle_darning()
  pasture.run(Vec.zero(), 60)
  expect pasture.wool.suit == Suit { face: 10, left: 0, right: 0, darns: Darns { face: 10 } }
  expect pasture.wool.ground.size == 140

  (gap, way) = (vec(520.0, 140.0), vec(0.4, -0.92).normalize_or_zero())
  wolf = Pose { place: gap - way * 130.0, facing: way }
  ewe = Sheep { pose: Pose { ..wolf, place: gap - way * 50.0 } }
  var driven = Pasture(pasture.field, wolf, pasture.wool, [ewe])
  driven.run(Vec.zero(), 90)
  expect (driven.flock[0].pose.place - gap).dot(way) > 30.0
  expect driven.wool == pasture.wool
}

test "he goes at half pace while he darns, whether he trots, sidles or pushes through thorns" (
  is_sidling: Bool,
) {
  // Naked, he stays among Tuesday's thorns with no thread to stop his darning.
  var naked = Wool()
  for side in Side.all {
    naked.unravel_along(side, [vec(-100.0, 0.0), vec(-100.0, 401.0)])
  }

  x = each(100.0, 420.0)
  var free = standing_at(:tuesday, x, 100.0, naked)
  var darning = copy free
  darning.toggle_darning()
  for _ in 0..30 {
    free.tick(Steering { heading: east, is_sidling })
    darning.tick(Steering { heading: east, is_sidling })
  }

  expect darning.is_darning() and free.wolf.distance_walked > 20.0
  expect (darning.wolf.pose.place.x - x).is_near((free.wolf.pose.place.x - x) / 2.0, 0.000001)
}

test "a bramble turns darning off, and he can neither darn nor unpick until he has bitten through" {
  var pasture = standing_at(:thursday, 580.0, 60.0, mornings_wool(:thursday))
  pasture.toggle_darning()
  while pasture.wool.thread is none {
    expect pasture.is_darning()
    pasture.run(east, 1)
  }

  expect not pasture.is_darning()
  pasture.choose(:face)
  pasture.run(east, 10)
  pasture.start_biting()
  for _ in 0..40 {
    before = copy pasture
    pasture.toggle_darning()
    pasture.unpick()
    expect pasture == before
    pasture.run(Vec.zero(), 1)
  }

  expect pasture.can_darn() and pasture.can_unpick()
}

test "unpicking turns darning off" {
  var pasture = fence_on_monday()
  pasture.toggle_darning()
  pasture.unpick()
  expect pasture.wool.thread?.side == :left and not pasture.is_darning()
}

test "a thread that runs out during a bite doesn't free his paws any sooner" {
  var wool = Wool()
  for side in Side.all {
    wool.unravel_along(side, [
      vec(-100.0, 0.0),
      vec(-100.0, if side == :rump { 385.0 } else { 401.0 }),
    ])
  }

  var pasture = standing_at(:monday, 100.0, 300.0, wool)
  pasture.unpick()
  while pasture.wolf.pose.place.x < 113.0 { pasture.run(east, 1) }
  pasture.start_biting()
  pasture.run(Vec.zero(), 39)
  expect pasture.wool.thread is none and pasture.is_biting() and not pasture.can_darn()
}

test "a thorn that takes his only stitch as soon as it's darned still turns darning off" {
  var wool = Wool()
  for side in Side.all {
    wool.unravel_along(side, [vec(440.0, 0.0), vec(440.0, 401.0)])
  }

  var pasture = standing_at(:tuesday, 420.0, 100.0, wool)
  pasture.toggle_darning()
  pasture.run(east, 5)
  expect pasture.is_darning()
  pasture.run(east, 1)
  expect pasture.wool.thread is none and pasture.wool.suit.total() == 0
  expect not pasture.is_darning()
}
