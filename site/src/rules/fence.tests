// Loose yarn as a fence: whom it holds, and for how long.
import ./geometry { Vec, distance, from_angle, vec }
import ./helpers { Degrees, east, fence_from, open_field, run, sheep_at, stand, start }
import ./lunges { Lunge, play }
import ./pasture { Pasture }
import ./sheep { Breed, Sheep }
import ./sight { Pose }
import ./week { Day }
import ./wolf { Steering }
import ./wool { Stitch, Wool }

// How long a sheep that's driven straight at a yarn fence takes to get through it.
fn seconds_to_break_through(breed: Breed) -> F64 {
  flock = [sheep_at(180.0, 300.0, breed: breed)]
  var pasture = Pasture(open_field, start, fence_from(:face, 200.0, 100.0), flock.list())
  while pasture.flock[0].pose.place.x < 200.0 and pasture.ticks < 600 { pasture.tick(Steering {}) }
  expect pasture.wool.ground.any(stitch => stitch.is_snapped())
  F64(pasture.ticks) / 60.0
}

test "yarn holds a frightened ewe for a moment, a lamb for longer, and a ram hardly at all" {
  expect 1.6 < seconds_to_break_through(:ewe) < 2.2
  expect 4.0 < seconds_to_break_through(:lamb) < 4.8
  expect 0.4 < seconds_to_break_through(:ram) < 0.8
}

// A sheep stands 20 behind a straight fence that has come out of his rump, and the wolf 130 beyond
// it, with his woolly face to the sheep. The way from the sheep to him is `degrees` from the east.
fn calling_over_a_fence(breed: Breed, degrees: Int, is_bitten: Bool) -> Pasture {
  (middle, way) = (vec(350.0, 300.0), from_angle(F64(degrees).to_radians()))
  wolf = Pose { place: middle + way * 130.0, facing: -way }
  var wool = Wool()
  wool.snag(:rump, middle + way.perpendicular() * 100.0)
  for corner in [middle - way.perpendicular() * 100.0, wolf.place] { wool.pull_to(corner) }
  if is_bitten { wool.bite_thread() }
  sheep = Sheep { pose: Pose { place: middle - way * 20.0, facing: way }, breed }
  Pasture(open_field, wolf, wool, [sheep])
}

// The seconds for which yarn holds a follower of each breed.
table patience(breed: Breed) -> (F64, F64) {
  :ewe  => (2.2, 2.5)
  :lamb => (5.5, 5.9)
  :ram  => (0.6, 1.0)
}

test "yarn holds a follower back until it snaps, and then lets it through to him" (
  breed: Breed,
  degrees: Degrees,
  is_bitten: Bool,
) {
  var pasture = calling_over_a_fence(breed, degrees, is_bitten)
  while not pasture.wool.ground.any(stitch => stitch.is_snapped()) and pasture.ticks < 600 {
    expect pasture.mood_of(pasture.flock[0]) == :following
    expect distance(pasture.flock[0].pose.place, pasture.wolf.pose.place) > 129.0 + breed.radius
    pasture.tick(Steering {})
  }

  (shortest, longest) = patience(breed)
  expect shortest < F64(pasture.ticks) / 60.0 < longest
  stand(edit pasture, 240)
  expect distance(pasture.flock[0].pose.place, pasture.wolf.pose.place) < 60.0

  // It has made a gap of about its own width, and left the rest of the fence standing.
  expect 4 <= pasture.wool.ground.count(stitch => stitch.is_snapped()) <= 8
}

test "a follower that has room to walk beside the yarn doesn't wear it" {
  var pasture = Pasture(
    open_field,
    Pose { place: vec(216.0, 330.0), facing: vec(0.0, -1.0) },
    fence_from(:rump, 200.0, 100.0),
    [sheep_at(216.0, 150.0)],
  )
  stand(edit pasture, 180)
  expect pasture.flock[0].pose.place.y > 270.0
  expect pasture.wool.ground.all(stitch => stitch.wear == 0.0)
}

test "a grazing sheep never crosses the yarn or wears it" {
  flock = List.filled_by(6, i => sheep_at(486.0, 200.0 + 40.0 * F64(i), breed: :ram))
  var pasture = Pasture(open_field, start, fence_from(:rump, 500.0, 100.0), flock)
  stand(edit pasture, 1800)
  expect pasture.flock.all(sheep => sheep.pose.place.x < 500.0)
  expect pasture.wool.ground.all(stitch => stitch.wear == 0.0)
}

test "a lamb that he runs into isn't shoved through a fence that's still standing" {
  lamb = sheep_at(280.0, 300.0, breed: :lamb)
  var pasture = Pasture(open_field, start, fence_from(:face, 300.0, 100.0), [lamb])
  run(edit pasture, east, 90)
  expect not pasture.wool.ground.any(stitch => stitch.is_snapped())
  expect pasture.flock[0].pose.place.x < 300.0
}

test "a shove leaves a sheep's whole body on its own side of a sound fence" (breed: Breed) {
  sheep = sheep_at(280.0, 300.0, breed: breed)
  var pasture = Pasture(open_field, start, fence_from(:face, 300.0, 100.0), [sheep])
  while pasture.ticks < 90 and not pasture.wool.ground.any(stitch => stitch.is_snapped()) {
    expect pasture.flock[0].pose.place.x < 300.5 - breed.radius
    pasture.tick(Steering { heading: east })
  }
}

// Whether a step meets a stitch, found by solving for how far along each of them they'd meet.
fn steps_over(from: Vec, to: Vec, stitch: Stitch) -> Bool {
  (step, yarn, offset) = (to - from, stitch.to - stitch.from, stitch.from - from)
  if step.cross(yarn) == 0.0 { return false }
  along_step = offset.cross(yarn) / step.cross(yarn)
  along_yarn = offset.cross(step) / step.cross(yarn)
  0.000001 < along_step < 1.0 and 0.0 < along_yarn < 1.0
}

pub fn expect_the_yarn_held(before: Pasture, now: Pasture) {
  for i, sheep in before.flock {
    (from, to) = (sheep.pose.place, now.flock[i].pose.place)
    expect now.wool.ground.all(stitch => stitch.wear >= 1.0 or not steps_over(from, to, stitch))
  }
}

test "however he runs about, no sheep gets over yarn that hasn't snapped" (
  day: Day,
  lunges: [Lunge; 10],
) {
  set_time_limit(120s)
  play(day, lunges, (before, now) => expect_the_yarn_held(before, now))
}

type Offset = Int where -100 <= it <= 100

// Random play seldom pins a sheep, so this lays a fence or a tangle round three, and charges them.
test "whatever shape the yarn lies in, no sheep can be shoved over it until it snaps" (
  breed: Breed,
  bends: [(Offset, Offset); 5],
  direction: u8,
) {
  (middle, way) = (vec(300.0, 300.0), from_angle(F64(direction)))
  var wool = Wool()
  wool.unravel_along(:face, bends.map(((x, y)) => middle + vec(F64(x), F64(y))))
  wolf = Pose { place: middle - way * 150.0, facing: way }
  flock = [0.0, 35.0, 70.0].map(back => Sheep {
    pose: Pose { ..wolf, place: middle - way * back },
    breed,
  })

  var pasture = Pasture(Day.wednesday.job().field, wolf, wool, flock)
  for _ in 0..120 {
    before = copy pasture
    pasture.tick(Steering { heading: way })
    expect_the_yarn_held(before, pasture)
  }
}
