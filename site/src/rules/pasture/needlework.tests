// Unpicking and darning, played on the week's own fields.
import ../fence { expect_the_yarn_held }
import ../geometry { vec }
import ../helpers {
  east, facing_east, no_suit, off_the_field, pull_out, run, sheep_at, south, stand, wool_worn_to,
}
import ../lunges { Lunge }
import ../suit { Darns }
import ../week { Day }
import ../wool { Stitch }

// He slows down as he gets near, and comes to rest there.
fn Pasture.go_to(edit self, x: F64, y: F64) {
  goal = vec(x, y)
  while distance(@wolf.pose.place, goal) > 0.5 and not @is_over() {
    run(edit self, (goal - @wolf.pose.place) / 40.0, 1)
  }

  stand(edit self, 30)
}

fn Pasture.bite_through(edit self) {
  @start_biting()
  stand(edit self, 40)
}

fn fence_on_monday() -> Pasture {
  var pasture = Day.monday.job().begin()
  pasture.choose(:left)
  pasture.unpick()
  pasture.go_to(334.0, 300.0)
  pasture.bite_through()
  pasture
}

test "each try begins with the rump chosen" (day: Day) { expect day.job().begin().chosen == :rump }

test "he unpicks his left flank into a fence that starts where he stood" {
  pasture = fence_on_monday()
  fence = pasture.wool.ground
  expect pasture.wool.suit == Suit { left: 20 } and not pasture.wool.suit.is_woolly(:left)
  expect fence.size == 30
    and fence[0].from == vec(90.0, 300.0)
    and fence[29].to == vec(330.0, 300.0)
  expect pasture.wool.thread is none and pasture.wool.bars(vec(200.0, 290.0), vec(200.0, 310.0))
}

test "neither choosing nor unpicking changes a running thread" {
  var pasture = Day.monday.job().begin()
  pasture.unpick()
  run(edit pasture, east, 30)
  before = copy pasture.wool
  pasture.choose(:face)
  pasture.unpick()
  expect pasture.wool == before and not pasture.can_unpick()
  run(edit pasture, east, 30)
  expect pasture.wool.suit == Suit { rump: 33 }
}

test "he can't unpick a bare side, though he can one that has a stitch" {
  var pasture = Day.thursday.job().begin()
  pasture.unpick()
  expect pasture.wool.thread is none and not pasture.can_unpick()
  pasture.choose(:right)
  pasture.unpick()
  expect pasture.wool.thread?.side == :right
}

// A day's field with this wool, and a ewe who's too far off to matter.
fn standing_at(day: Day, x: F64, y: F64, wool: Wool) -> Pasture {
  Pasture(day.job().field, facing_east(x, y), wool, [sheep_at(600.0, 570.0)])
}

fn mornings_wool(day: Day) -> Wool { day.job().begin().wool }

test "with no yarn in reach he takes nothing, and darning stays on" {
  var pasture = Day.thursday.job().begin()
  pasture.toggle_darning()
  stand(edit pasture, 300)
  expect pasture.wool == mornings_wool(:thursday) and pasture.is_darning()
}

test "he darns a stitch on every sixth tick, and the 26th wins a sheep over" {
  var pasture = standing_at(:thursday, 130.0, 80.0, mornings_wool(:thursday))
  behind = sheep_at(40.0, 80.0)

  // The ticks are counted from when it's turned on, and not from the morning.
  stand(edit pasture, 4)
  pasture.toggle_darning()
  for tick in 1..=300 {
    stand(edit pasture, 1)
    expect pasture.wool.suit.rump == min(tick / 6, 37)
    expect pasture.mood_of(behind) == if tick < 156 { :fleeing } else { :following }
  }

  suit = pasture.wool.suit
  expect (suit.total_kept(), suit.total_darned(), pasture.wool.ground.size) == (150, 37, 13)
}

test "turning it off and on again starts the count afresh, and choosing another side doesn't" {
  var pasture = standing_at(:wednesday, 520.0, 140.0, mornings_wool(:wednesday))
  pasture.choose(:face)
  pasture.toggle_darning()
  stand(edit pasture, 5)
  pasture.toggle_darning()
  stand(edit pasture, 12)
  pasture.toggle_darning()
  stand(edit pasture, 5)
  expect pasture.wool.suit.total_darned() == 0
  pasture.choose(:right)
  stand(edit pasture, 1)
  expect pasture.wool.suit.darns == Darns { right: 1 }
}

test "he darns a whole fence back on, and darning turns itself off" {
  var pasture = fence_on_monday()
  pasture.toggle_darning()
  pasture.go_to(90.0, 300.0)
  expect pasture.wool.suit == Suit { darns: Darns { left: 30 } } and pasture.wool.ground.is_empty()
  expect not pasture.is_darning() and not pasture.can_darn()
  pasture.toggle_darning()
  expect not pasture.is_darning()
}

test "choosing a side that's full turns darning off" {
  var pasture = Day.thursday.job().begin()
  pasture.toggle_darning()
  pasture.choose(:face)
  pasture.choose(:rump)
  expect not pasture.is_darning()
}

// Ten stitches of the hood have their middles at 264, 272 and so on to 336, and the first four have
// snapped. What the rump has lost is far away.
fn ten_in_reach(rump: Int) -> Pasture {
  var wool = Wool()
  pull_out(edit wool, :face, 10, vec(260.0, 300.0), east)
  wool.strain(vec(266.0, 300.0), 1.0)
  pull_out(edit wool, :rump, 50 - rump, off_the_field, south)
  standing_at(:monday, 297.0, 300.0, wool)
}

test "snapped yarn stays where it lies, and he stops when the side is full" {
  (rump, darned) = each((0, 6), (48, 2))
  var pasture = ten_in_reach(rump)
  before = copy pasture.wool.ground
  expect before.count(stitch => stitch.is_snapped()) == 4
  pasture.toggle_darning()
  stand(edit pasture, 120)
  expect pasture.wool.suit == Suit { face: 40, rump: rump + darned, darns: Darns { rump: darned } }
  expect pasture.wool.ground == before[..4].list() + before[4 + darned..]
  expect pasture.is_darning() == (rump == 0)
}

test "darning leaves a gap in a fence, which a ewe walks through without snapping anything" {
  var pasture = standing_at(:wednesday, 520.0, 140.0, mornings_wool(:wednesday))
  pasture.choose(:face)
  pasture.toggle_darning()
  stand(edit pasture, 60)
  expect pasture.wool.suit == Suit { face: 10, left: 0, right: 0, darns: Darns { face: 10 } }
  expect pasture.wool.ground.size == 140

  (gap, way) = (vec(520.0, 140.0), vec(0.4, -0.92).normalize_or_zero())
  wolf = Pose { place: gap - way * 130.0, facing: way }
  ewe = Sheep { pose: Pose { ..wolf, place: gap - way * 50.0 } }
  var driven = Pasture(pasture.field, wolf, pasture.wool, [ewe])
  stand(edit driven, 90)
  expect (driven.flock[0].pose.place - gap).dot(way) > 30.0
  expect driven.wool == pasture.wool
}

test "he goes at half pace while he darns, whether he trots, sidles or pushes through thorns" (
  is_sidling: Bool,
) {
  // Naked, he stays among Tuesday's thorns with no thread to stop his darning.
  x = each(100.0, 420.0)
  var free = standing_at(:tuesday, x, 100.0, wool_worn_to(no_suit))
  var darning = copy free
  darning.toggle_darning()
  run(edit free, east, 30, is_sidling: is_sidling)
  run(edit darning, east, 30, is_sidling: is_sidling)
  expect darning.is_darning() and free.wolf.distance_walked > 20.0
  expect (darning.wolf.pose.place.x - x).is_near((free.wolf.pose.place.x - x) / 2.0, 0.000001)
}

test "a bramble turns darning off, and he can neither darn nor unpick until he has bitten through" {
  var pasture = standing_at(:thursday, 580.0, 60.0, mornings_wool(:thursday))
  pasture.toggle_darning()
  while pasture.wool.thread is none {
    expect pasture.is_darning()
    run(edit pasture, east, 1)
  }

  expect not pasture.is_darning()
  pasture.choose(:face)
  run(edit pasture, east, 10)
  pasture.start_biting()
  for _ in 0..40 {
    before = copy pasture
    pasture.toggle_darning()
    pasture.unpick()
    expect pasture == before
    stand(edit pasture, 1)
  }

  expect pasture.can_darn() and pasture.can_unpick()
}

test "unpicking turns darning off" {
  var pasture = fence_on_monday()
  pasture.toggle_darning()
  pasture.unpick()
  expect pasture.wool.thread?.side == :left and not pasture.is_darning()
}

test "a thread that runs out during a bite doesn't free his paws any sooner" {
  var pasture = standing_at(:monday, 100.0, 300.0, wool_worn_to(Suit { ..no_suit, rump: 2 }))
  pasture.unpick()
  while pasture.wolf.pose.place.x < 113.0 { run(edit pasture, east, 1) }
  pasture.start_biting()
  stand(edit pasture, 39)
  expect pasture.wool.thread is none and pasture.is_biting() and not pasture.can_darn()
}

test "a thorn that takes his only stitch as soon as it's darned still turns darning off" {
  var pasture = standing_at(:tuesday, 420.0, 100.0, wool_worn_to(no_suit, from: vec(440.0, 0.0)))
  pasture.toggle_darning()
  run(edit pasture, east, 5)
  expect pasture.is_darning()
  run(edit pasture, east, 1)
  expect pasture.wool.thread is none and pasture.wool.suit.total() == 0
  expect not pasture.is_darning()
}

// The player may unpick or darn a side, and then heads for some yarn or else lunges.
type Stint { side: Side, needlework: Needlework, seeks: u8?, lunge: Lunge }
type Needlework = nothing | unpick | darn

fn Stint.steering(self, pasture: Pasture) -> Steering {
  ground = pasture.wool.ground
  if @seeks is some(number) and not ground.is_empty() {
    return Steering { heading: ground[Int(number) % ground.size].to - pasture.wolf.pose.place }
  }

  @lunge.steering(pasture)
}

// The ground after one stitch has been darned, worked out slowly from the rule's own words.
fn ground_after_darning(ground: [Stitch], place: Vec) -> List<Stitch> {
  var usable = List<(F64, Int)>()
  for i, stitch in ground {
    gap = distance(stitch.from.mix(stitch.to, 0.5), place)
    if gap <= 40.0 and stitch.wear < 1.0 { usable.push((gap, -i)) }
  }

  (_, latest) = usable.min() else return ground.list()
  ground[..-latest].list() + ground[1 - latest..]
}

test "however he unpicks and darns, just the right stitch is picked up, and the rest hold" (
  day: Day,
  stints: [Stint; 10],
) {
  set_time_limit(120s)
  var pasture = day.job().begin(), turned_on_at = 0
  for stint in stints {
    if stint.lunge.bleats { pasture.bleat() }
    pasture.choose(stint.side)
    if stint.needlework == :unpick { pasture.unpick() }
    if stint.needlework == :darn {
      pasture.start_biting()
      while pasture.is_biting() and not pasture.is_over() { stand(edit pasture, 1) }
      pasture.toggle_darning()
      turned_on_at = pasture.ticks
    }

    for _ in 0..Int(stint.lunge.ticks) {
      if pasture.is_over() { return }
      before = copy pasture
      pasture.tick(stint.steering(pasture))
      is_due = before.is_darning() and (pasture.ticks - turned_on_at) % 6 == 0
      left = if is_due {
        ground_after_darning(before.wool.ground, before.wolf.pose.place)
      } else {
        before.wool.ground
      }

      expect pasture.wool.ground.size >= left.size
      expect pasture.wool.ground[..left.size].map(it => it.to) == left.map(it => it.to)
      expect pasture.wool.suit.total_kept() <= before.wool.suit.total_kept()
      expect_the_yarn_held(before, pasture)
    }
  }
}
