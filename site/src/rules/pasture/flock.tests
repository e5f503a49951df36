import ../geometry { vec }
import ../helpers {
  Degrees, east, facing_east, fence_from, is_open_ground, open_field, run, sheep_at, stand, start,
  west, wool_worn_to,
}
import ../lunges { Lunge, play }
import ../sheep { Breed }
import ../week { Day }

test "sheep trail after a woolly wolf, and one that's out of sight stays behind" {
  flock = [sheep_at(100.0, 200.0), sheep_at(100.0, 520.0)]
  var pasture = Pasture(open_field, start, Wool(), flock.list())
  run(edit pasture, east * 0.6, 240)
  expect distance(pasture.flock[0].pose.place, pasture.wolf.pose.place) < 90.0
  expect distance(pasture.flock[1].pose.place, vec(100.0, 520.0)) < 30.0
}

test "a sheep of any breed runs from the one bare side, and comes to the other three" (
  bare: Side,
  breed: Breed,
) {
  wolf = facing_east(400.0, 300.0)
  seats = [
    (Side.face, 500.0, 300.0),
    (Side.rump, 300.0, 300.0),
    (Side.left, 400.0, 200.0),
    (Side.right, 400.0, 400.0),
  ]
  flock = seats.map(((_, x, y)) => sheep_at(x, y, breed: breed))
  var pasture = Pasture(open_field, wolf, fence_from(bare, 30.0, 100.0), flock)
  stand(edit pasture, 90)
  for i, seat in seats {
    gap = distance(pasture.flock[i].pose.place, wolf.place)
    expect if seat.0 == bare { gap > 150.0 } else { gap < 70.0 }
  }
}

test "turning around sends a follower running" {
  wolf = facing_east(400.0, 300.0)
  var pasture = Pasture(open_field, wolf, fence_from(:rump, 30.0, 100.0), [sheep_at(520.0, 300.0)])
  stand(edit pasture, 120)
  expect pasture.flock[0].pose.place.x < 460.0
  run(edit pasture, west * 0.01, 120)
  expect pasture.flock[0].pose.place.x > 550.0
}

// The side that's seen from a bearing, in degrees clockwise from his nose. This is worked out apart
// from the game's own way, as a check on it.
table side_at(bearing: Int) -> Side? {
  0..=42 or 318..=359 => :face
  48..=132            => :right
  138..=222           => :rump
  228..=312           => :left
  else                => none
}

type Gap = Int where 70 <= it <= 180

test "a lone sheep sets off toward wool and away from wolf, whatever the suit and however he stands" (
  suit: Suit,
  heading: Degrees,
  bearing: Degrees,
  gap: Gap,
  breed: Breed,
) {
  seen = side_at(bearing) else return
  wolf = Pose { place: vec(400.0, 300.0), facing: from_angle(F64(heading).to_radians()) }
  place = wolf.place + from_angle(F64(heading + bearing).to_radians()) * F64(gap)
  var pasture =
    Pasture(open_field, wolf, wool_worn_to(suit), [sheep_at(place.x, place.y, breed: breed)])
  expect pasture.wool.suit == suit
  stand(edit pasture, 12)
  nearer_by = F64(gap) - distance(pasture.flock[0].pose.place, wolf.place)
  expect if suit.stitches(seen) >= 26 { nearer_by > 1.0 } else { nearer_by < -1.0 }
}

// How much nearer to a wolf who stands still the first of the flock gets, in a fifth of a second.
fn approach(wolf: Pose, suit: Suit, flock: [Sheep]) -> F64 {
  var pasture = Pasture(open_field, wolf, wool_worn_to(suit), flock.list())
  stand(edit pasture, 12)
  distance(flock[0].pose.place, wolf.place) - distance(pasture.flock[0].pose.place, wolf.place)
}

test "a sheep in the pen still flees wolf and follows wool, even over the rails" {
  for breed in Breed.all {
    for wolf_place in [vec(740.0, 300.0), vec(620.0, 300.0), vec(800.0, 160.0)] {
      penned = sheep_at(800.0, 300.0, breed: breed)
      wolf = Pose { place: wolf_place, facing: direction(wolf_place, penned.pose.place) }
      expect approach(wolf, Suit { face: 25 }, [penned]) < -3.0
      expect approach(wolf, Suit { face: 26, left: 0, right: 0, rump: 0 }, [penned]) > 0.5
    }
  }
}

test "a sheep flees from right under his nose, and from the edge of its sight" {
  for breed in Breed.all {
    for gap in [35.0, 189.0] {
      sheep = sheep_at(start.place.x + gap, 300.0, breed: breed)
      expect approach(start, Suit { face: 0 }, [sheep]) < -0.9
    }
  }
}

test "the pull of the flock never draws a frightened sheep back toward him" {
  straggler = sheep_at(280.0, 300.0)
  flock = List.filled_by(15, i => sheep_at(170.0 + 33.0 * F64(i / 5), 234.0 + 33.0 * F64(i % 5)))
  expect approach(start, Suit { face: 0, left: 0, right: 0 }, [straggler].list() + flock) < -2.0
}

test "sheep that are pressed together move apart, and one by the boundary steps away from it" {
  flock = [sheep_at(500.0, 100.0), sheep_at(510.0, 100.0), sheep_at(500.0, 570.0)]
  var pasture = Pasture(open_field, start, Wool(), flock.list())
  stand(edit pasture, 120)
  expect distance(pasture.flock[0].pose.place, pasture.flock[1].pose.place) > 26.0
  expect pasture.flock[2].pose.place.y < 545.0
}

test "sheep that can't see him graze just the same, wherever he goes and whatever he wears" (
  suit: Suit,
) {
  flock = [sheep_at(500.0, 100.0), sheep_at(520.0, 110.0, breed: :lamb), sheep_at(730.0, 300.0)]
  var ignored = Pasture(open_field, start, Wool(), flock.list())
  var prowled = Pasture(open_field, start, wool_worn_to(suit), flock.list())
  stand(edit ignored, 240)
  run(edit prowled, vec(0.2, 0.1), 240)
  expect prowled.flock == ignored.flock and prowled.flock != flock.list()
}

test "a frightened sheep would sooner be against the boundary than near him" {
  wolf = Pose { place: vec(140.0, 300.0), facing: west }
  var pasture = Pasture(open_field, wolf, wool_worn_to(Suit { face: 0 }), [sheep_at(90.0, 300.0)])
  stand(edit pasture, 120)
  expect pasture.flock[0].pose.place.x == 29.0
}

test "he shoulders a follower aside, and doesn't walk through it" {
  var pasture = Pasture(open_field, start, Wool(), [sheep_at(200.0, 305.0)])
  for _ in 0..90 {
    pasture.tick(Steering { heading: east })
    expect distance(pasture.flock[0].pose.place, pasture.wolf.pose.place) > 31.0
  }
}

test "a frightened ewe in a corner doesn't walk out of it toward him" {
  ewe = sheep_at(29.0, 29.0)
  wolf = Pose { place: vec(161.0, 161.0), facing: from_angle((225.0).to_radians()) }
  var pasture = Pasture(open_field, wolf, wool_worn_to(Suit { face: 0 }), [ewe])
  stand(edit pasture, 180)
  expect pasture.mood_of(pasture.flock[0]) == :fleeing
  expect pasture.flock[0].pose.place == ewe.pose.place
}

// Most sheep are drawn within 80 of an edge, where they'd rather not be.
type Inset = Int where 31 <= it <= 110
type Sighting = Int where 35 <= it <= 189
type Spacing = Int where 40 <= it <= 160

// It has up to fifteen others to one side of it, which are too far off to be pushing it.
test "wherever it stands and wherever the flock is, a frightened sheep sets off away from him" (
  breed: Breed,
  inset: (Inset, Inset),
  is_far_side: (Bool, Bool),
  gap: Sighting,
  flock_bearing: Degrees,
  others: List<Spacing>,
) {
  place = vec(
    F64(if is_far_side.0 { 960 - inset.0 } else { inset.0 }),
    F64(if is_far_side.1 { 600 - inset.1 } else { inset.1 }),
  )
  flock = [sheep_at(place.x, place.y, breed: breed)].list()
    + others[..min(others.size, 15)].map(spacing => {
      other = place + from_angle(F64(flock_bearing).to_radians()) * F64(spacing)
      sheep_at(other.x, other.y)
    })

  bare_faced = wool_worn_to(Suit { face: 0 })
  for bearing in 0..360 by 15 {
    away = from_angle(F64(bearing).to_radians())
    wolf = Pose { place: place - away * F64(gap), facing: away }
    if clear_of(open_field.barriers(), wolf.place, wolf_radius) != wolf.place { continue }
    var pasture = Pasture(open_field, wolf, bare_faced, flock)
    pasture.tick(Steering {})

    // One tick takes it about a ninth of the way to the velocity that it wants.
    expect pasture.flock[0].velocity.dot(away) > 20.0 / 9.0
  }
}

// How far south the first of the flock gets in half a second, as it flees east from 100 away.
fn southward_swerve(flock: [Sheep]) -> F64 {
  from = flock[0].pose.place
  wolf = Pose { place: from - east * 100.0, facing: east }
  var pasture = Pasture(open_field, wolf, wool_worn_to(Suit { face: 0 }), flock.list())
  stand(edit pasture, 30)
  pasture.flock[0].pose.place.y - from.y
}

test "a frightened sheep runs straight on its own, and swerves toward the flock or off the boundary" {
  expect southward_swerve([sheep_at(300.0, 300.0)]) == 0.0
  expect southward_swerve([sheep_at(300.0, 300.0), sheep_at(300.0, 400.0)]) > 2.0
  expect southward_swerve([sheep_at(300.0, 300.0), sheep_at(300.0, 200.0)]) < -2.0
  expect southward_swerve([sheep_at(300.0, 35.0)]) > 10.0
}

// The proofs about what a sheep sees take these for granted.
test "however he runs about, everyone stays on the field, and he faces one way or another" (
  day: Day,
  lunges: [Lunge; 10],
) {
  play(day, lunges, (_, now) => {
    expect now.wolf.pose.facing.length().is_near(1.0, 0.000001)
    for place in now.flock.map(sheep => sheep.pose.place) + [now.wolf.pose.place] {
      expect 16.0 < place.x < 944.0 and 16.0 < place.y < 584.0
    }
  })
}

// Whether a sheep is a step or more from the wolf, the yarn, the barriers and the boundary.
fn has_a_clear_way(pasture: Pasture, sheep: Sheep) -> Bool {
  (place, reach) = (sheep.pose.place, sheep.breed.radius + 6.0)
  distance(place, pasture.wolf.pose.place) > wolf_radius + reach + 3.0
    and is_open_ground(pasture.field, place, reach)
    and pasture.wool.ground.all(
      stitch => stitch.wear >= 1.0 or distance(place, stitch.to) > reach + 8.0
    )
}

// The proof that a sheep reacts stops at its velocity, and this carries on from there.
test "however he runs about, a sheep with nothing in its way goes where its velocity takes it" (
  day: Day,
  lunges: [Lunge; 10],
) {
  play(day, lunges, (before, now) => {
    if now.wool.ground.size > before.wool.ground.size { return }
    for i, sheep in before.flock {
      if not has_a_clear_way(before, sheep) { continue }
      step = now.flock[i].pose.place - sheep.pose.place
      expect distance(step, now.flock[i].velocity / 60.0) < 0.000001
    }
  })
}
