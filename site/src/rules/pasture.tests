import ./geometry { Vec, capsule, circle, vec }
import ./helpers { east, facing_east, run, sheep_at, stand, west, wool_worn_to }
import ./pen { Pen }
import ./sheep { Breed }
import ./suit { Side, Suit }

const open_field = Field {
  pen: Pen { west: 700.0, north: 200.0, east: 900.0, south: 400.0, gate: :west },
}

// The wolf starts in the west, facing the gate.
const start = facing_east(100.0, 300.0)

// One sheep grazes far off, so that the day goes on.
fn pasture_in(field: Field) -> Pasture { Pasture(field, start, Wool(), [sheep_at(850.0, 520.0)]) }

test "he trots the way he's steered, and a whole suit stays whole on open grass" {
  var pasture = pasture_in(open_field)
  run(edit pasture, east, 120)
  expect 385.0 < pasture.wolf.pose.place.x < 400.0
  expect pasture.wool.suit == Suit {}
}

test "a tap turns him round almost on the spot" {
  var pasture = pasture_in(open_field)
  run(edit pasture, west, 21)
  expect pasture.wolf.pose.facing.x < -0.99
  expect distance(pasture.wolf.pose.place, vec(100.0, 300.0)) < 15.0
}

test "he sidles backward without turning, and more slowly" {
  var pasture = pasture_in(open_field)
  run(edit pasture, west, 30, is_sidling: true)
  expect pasture.wolf.pose.facing == east
  expect 55.0 < pasture.wolf.pose.place.x < 65.0
}

test "walls, ponds and the edge of the field stop him" {
  var walled = pasture_in(Field { ..open_field, walls: [capsule(200.0, 0.0, 200.0, 600.0, 9.0)] })
  run(edit walled, east, 180)
  expect walled.wolf.pose.place.x.is_near(172.0, 0.01)
  run(edit walled, west, 180)
  expect walled.wolf.pose.place.x == 35.0

  var wet = pasture_in(Field { ..open_field, ponds: [circle(300.0, 300.0, 50.0)] })
  run(edit wet, east, 180)
  expect wet.wolf.pose.place.x.is_near(231.0, 0.01)
}

// A bramble that just brushes the left of a wolf who trots east.
fn brushing_past() -> Pasture {
  var pasture = pasture_in(Field { ..open_field, brambles: [circle(160.0, 255.0, 30.0)] })
  run(edit pasture, east, 90)
  pasture
}

test "a bramble catches the side that brushes it, and pulls it out behind him" {
  pasture = brushing_past()
  laid = pasture.wool.ground
  expect pasture.wool.suit == Suit { left: 50 - laid.size }
  expect laid.size > 15 and circle(160.0, 255.0, 30.0).gap_to(laid[0].from) <= 0.0
  expect distance(laid[laid.size - 1].to, pasture.wolf.pose.place) < 8.0
}

test "each side is caught by a thorn that's beside it, even when he sidles" (side: Side) {
  facing = match side {
    :face => vec(0.0, -1.0)
    :rump => vec(0.0, 1.0)
    :left => east
    :right => west
  }

  field = Field { ..open_field, brambles: [circle(160.0, 255.0, 30.0)] }
  var pasture = Pasture(field, Pose { ..start, facing }, Wool(), [sheep_at(850.0, 520.0)])
  run(edit pasture, east, 120, is_sidling: true)
  expect pasture.wool.ground.size > 15
  expect pasture.wool.suit.stitches(side) == 50 - pasture.wool.ground.size
}

test "a big bramble catches him though the heart of a small one is nearer" {
  brambles = [circle(100.0, 340.0, 10.0), circle(100.0, 230.0, 60.0)]
  var pasture = pasture_in(Field { ..open_field, brambles: brambles.list() })
  run(edit pasture, east, 6)
  expect pasture.wool.thread?.side == :left
}

test "he can bite himself free among thorns, and they leave him be until he moves" {
  var pasture = pasture_in(Field { ..open_field, brambles: [circle(160.0, 300.0, 30.0)] })
  run(edit pasture, east, 18)
  expect pasture.can_bite()
  pasture.start_biting()
  stand(edit pasture, 120)
  expect pasture.wool.thread is none
  run(edit pasture, east, 6)
  expect pasture.wool.thread is not none
}

test "straight through a hedge, it has his hood on the way in and his rump on the way out" {
  hedge = capsule(200.0, 0.0, 200.0, 600.0, 25.0)
  var pasture = pasture_in(Field { ..open_field, brambles: [hedge] })
  run(edit pasture, east, 180)

  // It's 44 from the first thorn to the hedge's middle, and the loops make that about 22 stitches.
  expect 20 <= 50 - pasture.wool.suit.face <= 24
  expect pasture.wool.suit.is_woolly(:left) and not pasture.wool.suit.is_woolly(:rump)
}

test "biting holds him still for a moment, and then the suit stops unraveling" {
  var pasture = brushing_past()
  began_at = pasture.wolf.pose.place
  pasture.start_biting()
  run(edit pasture, east, 36)
  expect pasture.wool.thread is not none and distance(pasture.wolf.pose.place, began_at) < 10.0

  // A second bite doesn't start the first one over.
  pasture.start_biting()
  run(edit pasture, east, 6)
  expect pasture.wool.thread is none
  kept = pasture.wool.suit
  run(edit pasture, east, 60)
  expect pasture.wool.suit == kept
}

test "with no thread, there's nothing to bite" {
  var pasture = pasture_in(open_field)
  pasture.start_biting()
  expect not pasture.is_biting()
}

// Wool with one side pulled out, into a fence that runs south from `x` and `y` for 400 units.
fn fence_from(side: Side, x: F64, y: F64) -> Wool {
  var wool = Wool()
  wool.snag(side, vec(x, y))
  wool.pull_to(vec(x, y + 400.0))
  wool.bite_thread()
  wool
}

test "sheep trail after a woolly wolf, and one that's out of sight stays behind" {
  flock = [sheep_at(100.0, 200.0), sheep_at(100.0, 520.0)]
  var pasture = Pasture(open_field, start, Wool(), flock.list())
  run(edit pasture, east * 0.6, 240)
  expect distance(pasture.flock[0].pose.place, pasture.wolf.pose.place) < 90.0
  expect distance(pasture.flock[1].pose.place, vec(100.0, 520.0)) < 30.0
}

test "a sheep of any breed runs from the one bare side, and comes to the other three" (
  bare: Side,
  breed: Breed,
) {
  wolf = facing_east(400.0, 300.0)
  seats = [
    (Side.face, 500.0, 300.0),
    (Side.rump, 300.0, 300.0),
    (Side.left, 400.0, 200.0),
    (Side.right, 400.0, 400.0),
  ]
  flock = seats.map(((_, x, y)) => sheep_at(x, y, breed: breed))
  var pasture = Pasture(open_field, wolf, fence_from(bare, 30.0, 100.0), flock)
  stand(edit pasture, 90)
  for i, seat in seats {
    gap = distance(pasture.flock[i].pose.place, wolf.place)
    expect if seat.0 == bare { gap > 150.0 } else { gap < 70.0 }
  }
}

test "turning around sends a follower running" {
  wolf = facing_east(400.0, 300.0)
  var pasture = Pasture(open_field, wolf, fence_from(:rump, 30.0, 100.0), [sheep_at(520.0, 300.0)])
  stand(edit pasture, 120)
  expect pasture.flock[0].pose.place.x < 460.0
  run(edit pasture, west * 0.01, 120)
  expect pasture.flock[0].pose.place.x > 550.0
}

// How long a sheep that's driven straight at a yarn fence takes to get through it.
fn seconds_to_break_through(breed: Breed) -> F64 {
  flock = [sheep_at(180.0, 300.0, breed: breed)]
  var pasture = Pasture(open_field, start, fence_from(:face, 200.0, 100.0), flock.list())
  while pasture.flock[0].pose.place.x < 200.0 and pasture.ticks < 600 { pasture.tick(Steering {}) }
  expect pasture.wool.ground.any(stitch => stitch.is_snapped())
  F64(pasture.ticks) / 60.0
}

test "yarn holds a frightened ewe for a moment, a lamb for longer, and a ram hardly at all" {
  expect 1.6 < seconds_to_break_through(:ewe) < 2.2
  expect 4.0 < seconds_to_break_through(:lamb) < 4.8
  expect 0.4 < seconds_to_break_through(:ram) < 0.8
}

// A sheep stands 20 behind a straight fence that has come out of his rump, and the wolf 130 beyond
// it, with his woolly face to the sheep. The way from the sheep to him is `degrees` from the east.
fn calling_over_a_fence(breed: Breed, degrees: Int, is_bitten: Bool) -> Pasture {
  (middle, way) = (vec(350.0, 300.0), from_angle(F64(degrees).to_radians()))
  wolf = Pose { place: middle + way * 130.0, facing: -way }
  var wool = Wool()
  wool.snag(:rump, middle + way.perpendicular() * 100.0)
  for corner in [middle - way.perpendicular() * 100.0, wolf.place] { wool.pull_to(corner) }
  if is_bitten { wool.bite_thread() }
  sheep = Sheep { pose: Pose { place: middle - way * 20.0, facing: way }, breed }
  Pasture(open_field, wolf, wool, [sheep])
}

// The seconds for which yarn holds a follower of each breed.
table patience(breed: Breed) -> (F64, F64) {
  :ewe  => (2.2, 2.5)
  :lamb => (5.5, 5.9)
  :ram  => (0.6, 1.0)
}

test "yarn holds a follower back until it snaps, and then lets it through to him" (
  breed: Breed,
  degrees: Degrees,
  is_bitten: Bool,
) {
  var pasture = calling_over_a_fence(breed, degrees, is_bitten)
  while not pasture.wool.ground.any(stitch => stitch.is_snapped()) and pasture.ticks < 600 {
    expect pasture.mood_of(pasture.flock[0]) == :following
    expect distance(pasture.flock[0].pose.place, pasture.wolf.pose.place) > 129.0 + breed.radius
    pasture.tick(Steering {})
  }

  (shortest, longest) = patience(breed)
  expect shortest < F64(pasture.ticks) / 60.0 < longest
  stand(edit pasture, 240)
  expect distance(pasture.flock[0].pose.place, pasture.wolf.pose.place) < 60.0

  // It has made a gap of about its own width, and left the rest of the fence standing.
  expect 4 <= pasture.wool.ground.count(stitch => stitch.is_snapped()) <= 8
}

test "a follower that has room to walk beside the yarn doesn't wear it" {
  var pasture = Pasture(
    open_field,
    Pose { place: vec(216.0, 330.0), facing: vec(0.0, -1.0) },
    fence_from(:rump, 200.0, 100.0),
    [sheep_at(216.0, 150.0)],
  )
  stand(edit pasture, 180)
  expect pasture.flock[0].pose.place.y > 270.0
  expect pasture.wool.ground.all(stitch => stitch.wear == 0.0)
}

test "a grazing sheep never crosses the yarn or wears it" {
  flock = List.filled_by(6, i => sheep_at(486.0, 200.0 + 40.0 * F64(i), breed: :ram))
  var pasture = Pasture(open_field, start, fence_from(:rump, 500.0, 100.0), flock)
  stand(edit pasture, 1800)
  expect pasture.flock.all(sheep => sheep.pose.place.x < 500.0)
  expect pasture.wool.ground.all(stitch => stitch.wear == 0.0)
}

test "a sheep that follows him out of the pen stops counting" {
  wolf = Pose { place: vec(820.0, 300.0), facing: west }
  var pasture = Pasture(open_field, wolf, Wool(), [sheep_at(640.0, 300.0), sheep_at(80.0, 80.0)])
  expect pasture.head_count() == 0
  stand(edit pasture, 180)
  expect pasture.head_count() == 1
  run(edit pasture, vec(-1.0, 0.1) * 0.6, 300)
  expect pasture.head_count() == 0 and pasture.outcome().penned == 0
}

test "the gate shuts a second and a half after the last sheep is in, and then nothing moves" {
  var pasture = Pasture(open_field, start, Wool(), [sheep_at(800.0, 300.0)])
  stand(edit pasture, 89)
  expect not pasture.is_over()
  run(edit pasture, east, 300)
  expect pasture.is_gate_shut() and pasture.ticks == 90
  expect pasture.outcome() == Outcome { penned: 1, flock_size: 1, suit: Suit {}, seconds: 1 }
}

test "the gate swings open again if a sheep slips out before it has shut" {
  wolf = facing_east(560.0, 300.0)
  var pasture = Pasture(open_field, wolf, Wool(), [sheep_at(730.0, 300.0)])
  stand(edit pasture, 12)
  expect pasture.ticks_all_in == 12
  stand(edit pasture, 120)
  expect pasture.ticks_all_in == 0 and not pasture.is_over()
}

test "the sun sets after three minutes" {
  var pasture = pasture_in(open_field)
  stand(edit pasture, 12000)
  expect pasture.is_over() and not pasture.is_gate_shut()
  expect pasture.outcome() == Outcome { penned: 0, flock_size: 1, suit: Suit {}, seconds: 180 }
}

// The side that's seen from a bearing, in degrees clockwise from his nose. This is worked out apart
// from the game's own way, as a check on it.
table side_at(bearing: Int) -> Side? {
  0..=42 or 318..=359 => :face
  48..=132            => :right
  138..=222           => :rump
  228..=312           => :left
  else                => none
}

type Degrees = Int where 0 <= it < 360
type Gap = Int where 70 <= it <= 180

test "a lone sheep sets off toward wool and away from wolf, whatever the suit and however he stands" (
  suit: Suit,
  heading: Degrees,
  bearing: Degrees,
  gap: Gap,
  breed: Breed,
) {
  seen = side_at(bearing) else return
  wolf = Pose { place: vec(400.0, 300.0), facing: from_angle(F64(heading).to_radians()) }
  place = wolf.place + from_angle(F64(heading + bearing).to_radians()) * F64(gap)
  var pasture =
    Pasture(open_field, wolf, wool_worn_to(suit), [sheep_at(place.x, place.y, breed: breed)])
  expect pasture.wool.suit == suit
  stand(edit pasture, 12)
  nearer_by = F64(gap) - distance(pasture.flock[0].pose.place, wolf.place)
  expect if suit.stitches(seen) >= 26 { nearer_by > 1.0 } else { nearer_by < -1.0 }
}

// How much nearer to a wolf who stands still the first of the flock gets, in a fifth of a second.
fn approach(wolf: Pose, suit: Suit, flock: [Sheep]) -> F64 {
  var pasture = Pasture(open_field, wolf, wool_worn_to(suit), flock.list())
  stand(edit pasture, 12)
  distance(flock[0].pose.place, wolf.place) - distance(pasture.flock[0].pose.place, wolf.place)
}

test "a sheep in the pen still flees wolf and follows wool, even over the rails" {
  for breed in Breed.all {
    for wolf_place in [vec(740.0, 300.0), vec(620.0, 300.0), vec(800.0, 160.0)] {
      penned = sheep_at(800.0, 300.0, breed: breed)
      wolf = Pose { place: wolf_place, facing: direction(wolf_place, penned.pose.place) }
      expect approach(wolf, Suit { face: 25 }, [penned]) < -3.0
      expect approach(wolf, Suit { face: 26, left: 0, right: 0, rump: 0 }, [penned]) > 0.5
    }
  }
}

test "a sheep flees from right under his nose, and from the edge of its sight" {
  for breed in Breed.all {
    for gap in [35.0, 189.0] {
      sheep = sheep_at(start.place.x + gap, 300.0, breed: breed)
      expect approach(start, Suit { face: 0 }, [sheep]) < -0.9
    }
  }
}

test "the pull of the flock never draws a frightened sheep back toward him" {
  straggler = sheep_at(280.0, 300.0)
  flock = List.filled_by(15, i => sheep_at(170.0 + 33.0 * F64(i / 5), 234.0 + 33.0 * F64(i % 5)))
  expect approach(start, Suit { face: 0, left: 0, right: 0 }, [straggler].list() + flock) < -2.0
}

test "sheep that are pressed together move apart, and one by the boundary steps away from it" {
  flock = [sheep_at(500.0, 100.0), sheep_at(510.0, 100.0), sheep_at(500.0, 570.0)]
  var pasture = Pasture(open_field, start, Wool(), flock.list())
  stand(edit pasture, 120)
  expect distance(pasture.flock[0].pose.place, pasture.flock[1].pose.place) > 26.0
  expect pasture.flock[2].pose.place.y < 545.0
}

test "sheep that can't see him graze just the same, wherever he goes and whatever he wears" (
  suit: Suit,
) {
  flock = [sheep_at(500.0, 100.0), sheep_at(520.0, 110.0, breed: :lamb), sheep_at(730.0, 300.0)]
  var ignored = Pasture(open_field, start, Wool(), flock.list())
  var prowled = Pasture(open_field, start, wool_worn_to(suit), flock.list())
  stand(edit ignored, 240)
  run(edit prowled, vec(0.2, 0.1), 240)
  expect prowled.flock == ignored.flock and prowled.flock != flock.list()
}

test "a frightened sheep would sooner be against the boundary than near him" {
  wolf = Pose { place: vec(140.0, 300.0), facing: west }
  var pasture = Pasture(open_field, wolf, wool_worn_to(Suit { face: 0 }), [sheep_at(90.0, 300.0)])
  stand(edit pasture, 120)
  expect pasture.flock[0].pose.place.x == 29.0
}

test "he shoulders a follower aside, and doesn't walk through it" {
  var pasture = Pasture(open_field, start, Wool(), [sheep_at(200.0, 305.0)])
  for _ in 0..90 {
    pasture.tick(Steering { heading: east })
    expect distance(pasture.flock[0].pose.place, pasture.wolf.pose.place) > 31.0
  }
}

test "a frightened ewe in a corner doesn't walk out of it toward him" {
  ewe = sheep_at(29.0, 29.0)
  wolf = Pose { place: vec(161.0, 161.0), facing: from_angle((225.0).to_radians()) }
  var pasture = Pasture(open_field, wolf, wool_worn_to(Suit { face: 0 }), [ewe])
  stand(edit pasture, 180)
  expect pasture.mood_of(pasture.flock[0]) == :fleeing
  expect pasture.flock[0].pose.place == ewe.pose.place
}

// Most sheep are drawn within 80 of an edge, where they'd rather not be.
type Inset = Int where 31 <= it <= 110
type Sighting = Int where 35 <= it <= 189
type Spacing = Int where 40 <= it <= 160

// It has up to fifteen others to one side of it, which are too far off to be pushing it.
test "wherever it stands and wherever the flock is, a frightened sheep sets off away from him" (
  breed: Breed,
  inset: (Inset, Inset),
  is_far_side: (Bool, Bool),
  gap: Sighting,
  flock_bearing: Degrees,
  others: List<Spacing>,
) {
  place = vec(
    F64(if is_far_side.0 { 960 - inset.0 } else { inset.0 }),
    F64(if is_far_side.1 { 600 - inset.1 } else { inset.1 }),
  )
  flock = [sheep_at(place.x, place.y, breed: breed)].list()
    + others[..min(others.size, 15)].map(spacing => {
      other = place + from_angle(F64(flock_bearing).to_radians()) * F64(spacing)
      sheep_at(other.x, other.y)
    })

  bare_faced = wool_worn_to(Suit { face: 0 })
  for bearing in 0..360 by 15 {
    away = from_angle(F64(bearing).to_radians())
    wolf = Pose { place: place - away * F64(gap), facing: away }
    if clear_of(open_field.barriers(), wolf.place, wolf_radius) != wolf.place { continue }
    var pasture = Pasture(open_field, wolf, bare_faced, flock)
    pasture.tick(Steering {})

    // One tick takes it about a ninth of the way to the velocity that it wants.
    expect pasture.flock[0].velocity.dot(away) > 20.0 / 9.0
  }
}

type Percent = Int where 2 <= it <= 100

// He touches it for 88 units. That's 11 stitches if it's pulled straight, and it comes in loops.
test "a hedge takes its toll however slowly he crosses it, and whichever way he faces" (
  pace: Percent,
  facing: Degrees,
  is_sidling: Bool,
) {
  field = Field { ..open_field, brambles: [capsule(145.0, 0.0, 145.0, 600.0, 25.0)] }
  wolf = Pose { ..start, facing: from_angle(F64(facing).to_radians()) }
  var pasture = Pasture(field, wolf, Wool(), [sheep_at(850.0, 520.0)])
  while pasture.wolf.pose.place.x < 190.0 and not pasture.is_over() {
    pasture.tick(Steering { heading: east * F64(pace) / 100.0, is_sidling })
  }

  expect pasture.wolf.pose.place.x >= 190.0 and pasture.can_bite()
  expect 30 <= pasture.wool.ground.size <= 60
}

test "a lamb that he runs into isn't shoved through a fence that's still standing" {
  lamb = sheep_at(280.0, 300.0, breed: :lamb)
  var pasture = Pasture(open_field, start, fence_from(:face, 300.0, 100.0), [lamb])
  run(edit pasture, east, 90)
  expect not pasture.wool.ground.any(stitch => stitch.is_snapped())
  expect pasture.flock[0].pose.place.x < 300.0
}

// How far south the first of the flock gets in half a second, as it flees east from 100 away.
fn southward_swerve(flock: [Sheep]) -> F64 {
  from = flock[0].pose.place
  wolf = Pose { place: from - east * 100.0, facing: east }
  var pasture = Pasture(open_field, wolf, wool_worn_to(Suit { face: 0 }), flock.list())
  stand(edit pasture, 30)
  pasture.flock[0].pose.place.y - from.y
}

test "a frightened sheep runs straight on its own, and swerves toward the flock or off the boundary" {
  expect southward_swerve([sheep_at(300.0, 300.0)]) == 0.0
  expect southward_swerve([sheep_at(300.0, 300.0), sheep_at(300.0, 400.0)]) > 2.0
  expect southward_swerve([sheep_at(300.0, 300.0), sheep_at(300.0, 200.0)]) < -2.0
  expect southward_swerve([sheep_at(300.0, 35.0)]) > 10.0
}

test "a shove leaves a sheep's whole body on its own side of a sound fence" (breed: Breed) {
  sheep = sheep_at(280.0, 300.0, breed: breed)
  var pasture = Pasture(open_field, start, fence_from(:face, 300.0, 100.0), [sheep])
  while pasture.ticks < 90 and not pasture.wool.ground.any(stitch => stitch.is_snapped()) {
    expect pasture.flock[0].pose.place.x < 300.5 - breed.radius
    pasture.tick(Steering { heading: east })
  }
}

// One of these walks leaves the thread a hair's breadth short of pulling out another stitch.
test "once he has all but stopped, a bite costs nothing, however taut the thread is" {
  for hundredths in 0..800 {
    var wool = Wool()
    wool.snag(:rump, start.place - east * F64(hundredths) / 100.0)
    var pasture = Pasture(open_field, start, wool, [sheep_at(850.0, 520.0)])
    run(edit pasture, east, 12)
    stand(edit pasture, 18)
    suit = pasture.wool.suit
    pasture.start_biting()
    stand(edit pasture, 60)
    expect pasture.wool.thread is none and pasture.wool.suit == suit
  }
}
