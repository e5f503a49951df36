import ./field { boundary, clear_of, height, width }
import ./geometry { distance, from_angle, vec }
import ./helpers { stand, wool_worn_to }
import ./pen { Pen, gate_width }
import ./sheep { Breed }
import ./suit { Side, Suit }
import ./wolf { Steering, wolf_radius }
import ./wool { Stitch }

test "each day begins with the pen empty, and everyone on open ground" {
  for day in Day.all {
    pasture = day.job().begin()
    (field, start) = (pasture.field, pasture.wolf.pose.place)
    expect pasture.head_count() == 0 and pasture.wool.thread is none
    expect clear_of(field.barriers(), start, wolf_radius) == start
    expect field.thorn_touching(start, wolf_radius) is none
    for sheep in pasture.flock {
      expect clear_of(field.barriers(), sheep.pose.place, sheep.breed.radius) == sheep.pose.place
    }
  }
}

test "no pen leaves a crack along the boundary, where a sheep could hide from him" {
  for day in Day.all {
    pen = day.job().field.pen
    for from_edge in [pen.west, pen.north, width - pen.east, height - pen.south] {
      expect from_edge - boundary <= 14.0 or from_edge - boundary >= 100.0
    }
  }
}

expect Day.monday.job().begin().wool.suit == Suit {}
expect Day.wednesday.job().begin().wool.suit == Suit { face: 0, left: 0, right: 0 }
expect Day.thursday.job().begin().wool.suit == Suit { rump: 0 }
expect Day.saturday.next() == :sunday and Day.sunday.next() is none

// The player chases one sheep, or else runs off in some direction, for up to four seconds.
type Lunge { chases: u8?, direction: u8, ticks: u8, is_sidling: Bool, bites: Bool, bleats: Bool }

fn Lunge.steering(self, pasture: Pasture) -> Steering {
  heading = match @chases {
    some(number) =>
      pasture.flock[Int(number) % pasture.flock.size].pose.place - pasture.wolf.pose.place
    none => from_angle(F64(@direction))
  }

  Steering { heading, is_sidling: @is_sidling }
}

test "however he runs about, sheep pass no wall, and enter or leave the pen only by its gate" (
  day: Day,
  lunges: [Lunge; 10],
) {
  var pasture = day.job().begin()
  (pen, barriers) = (pasture.field.pen, pasture.field.barriers())
  for lunge in lunges {
    if lunge.bleats { pasture.bleat() }
    if lunge.bites { pasture.start_biting() }
    for _ in 0..Int(lunge.ticks) {
      before = pasture.flock.map(sheep => sheep.pose.place)
      pasture.tick(lunge.steering(pasture))
      expect barriers.all(barrier => barrier.gap_to(pasture.wolf.pose.place) > 4.0)
      for i, sheep in pasture.flock {
        place = sheep.pose.place
        expect barriers.all(barrier => barrier.gap_to(place) > 4.0)
        expect distance(place, before[i]) < 8.0
        if pen.holds(place) != pen.holds(before[i]) {
          expect distance(place, pen.gateway()) < gate_width / 2.0
        }
      }
    }
  }
}

// Plays the lunges on a day's field, and shows `check` the pasture before and after each tick.
fn play(day: Day, lunges: [Lunge], check: fn(Pasture, Pasture)) {
  var pasture = day.job().begin()
  for lunge in lunges {
    if lunge.bleats { pasture.bleat() }
    if lunge.bites { pasture.start_biting() }
    for _ in 0..Int(lunge.ticks) {
      if pasture.is_over() { return }
      before = copy pasture
      pasture.tick(lunge.steering(pasture))
      check(before, pasture)
    }
  }
}

// The proofs about what a sheep sees take these for granted.
test "however he runs about, everyone stays on the field, and he faces one way or another" (
  day: Day,
  lunges: [Lunge; 10],
) {
  play(day, lunges, (_, now) => {
    expect now.wolf.pose.facing.length().is_near(1.0, 0.000001)
    for place in now.flock.map(sheep => sheep.pose.place) + [now.wolf.pose.place] {
      expect 16.0 < place.x < 944.0 and 16.0 < place.y < 584.0
    }
  })
}

fn is_open_ground(field: Field, place: Vec, radius: F64) -> Bool {
  16.0 + radius < place.x < 944.0 - radius
    and 16.0 + radius < place.y < 584.0 - radius
    and field.barriers().all(barrier => barrier.gap_to(place) > radius)
}

// Whether a sheep is a step or more from the wolf, the yarn, the barriers and the boundary.
fn has_a_clear_way(pasture: Pasture, sheep: Sheep) -> Bool {
  (place, reach) = (sheep.pose.place, sheep.breed.radius + 6.0)
  distance(place, pasture.wolf.pose.place) > wolf_radius + reach + 3.0
    and is_open_ground(pasture.field, place, reach)
    and pasture.wool.ground.all(
      stitch => stitch.wear >= 1.0 or distance(place, stitch.to) > reach + 8.0
    )
}

// The proof that a sheep reacts stops at its velocity, and this carries on from there.
test "however he runs about, a sheep with nothing in its way goes where its velocity takes it" (
  day: Day,
  lunges: [Lunge; 10],
) {
  play(day, lunges, (before, now) => {
    if now.wool.ground.size > before.wool.ground.size { return }
    for i, sheep in before.flock {
      if not has_a_clear_way(before, sheep) { continue }
      step = now.flock[i].pose.place - sheep.pose.place
      expect distance(step, now.flock[i].velocity / 60.0) < 0.000001
    }
  })
}

// Places all the way round a pen's four sides, with its corners among them.
fn round_the_rails(pen: Pen) -> List<Vec> {
  corners = [
    vec(pen.west, pen.north),
    vec(pen.east, pen.north),
    vec(pen.east, pen.south),
    vec(pen.west, pen.south),
  ]
  List.filled_by(24, i => corners[i / 6].mix(corners[(i / 6 + 1) % 4], F64(i % 6) / 6.0))
}

// He charges at `target` from behind two sheep, if there's room for them all to stand there. This
// gives each place at which one of them went into the pen or out of it.
fn crossings_when_shoved(
  field: Field,
  wool: Wool,
  breed: Breed,
  target: Vec,
  way: Vec,
) -> List<Vec> {
  start = Pose { place: target - way * 100.0, facing: way }
  flock =
    [30.0, 60.0].map(back => Sheep { pose: Pose { ..start, place: target - way * back }, breed })
  bodies = flock.map(sheep => sheep.pose.place) + [start.place]
  if not bodies.all(place => is_open_ground(field, place, 15.0)) { return [] }

  // A third sheep stands far outside the pen, so that the gate can't shut.
  bystander = Sheep { pose: Pose { ..start, place: vec(450.0, 50.0) } }
  var pasture = Pasture(field, start, wool, flock + [bystander]), crossings = List<Vec>()
  for _ in 0..75 {
    before = pasture.flock.map(sheep => sheep.pose.place)
    pasture.tick(Steering { heading: way })
    for i, sheep in pasture.flock {
      if field.pen.holds(sheep.pose.place) != field.pen.holds(before[i]) {
        crossings.push(sheep.pose.place)
      }
    }
  }

  crossings
}

// Random play seldom gets as far as the pen, so this goes round every rail from both sides.
test "no sheep can be driven or shoved through the rails, from any side, though it can through the gate" {
  set_time_limit(120s)
  (day, breed) = (each(Day.all), each(Breed.all))
  field = day.job().field
  bare_faced = wool_worn_to(Suit { face: 24 })
  var through_the_gate = 0
  for target in round_the_rails(field.pen) {
    for eighth in 0..8 {
      way = from_angle(F64(eighth * 45).to_radians())
      for wool in [Wool(), bare_faced] {
        for place in crossings_when_shoved(field, wool, breed, target, way) {
          expect distance(place, field.pen.gateway()) < 52.0
          through_the_gate += 1
        }
      }
    }
  }

  expect through_the_gate > 0
}

// The pointer is held over the boundary wall and just ahead of him, so that he slides along it.
test "he can't creep through Tuesday's hedge along the wall, and keep his whole suit" {
  var pasture = Day.tuesday.job().begin()
  while pasture.wolf.pose.place.x < 520.0 and not pasture.is_over() {
    place = pasture.wolf.pose.place
    pointer = if place.x < 370.0 { vec(390.0, 20.0) } else { vec(place.x + 4.5, 5.0) }
    pasture.tick(Steering { heading: (pointer - place) / 40.0 })
  }

  expect pasture.wolf.pose.place.x >= 520.0
  expect pasture.wool.ground.size >= 40
}

// Whether a step meets a stitch, found by solving for how far along each of them they'd meet.
fn steps_over(from: Vec, to: Vec, stitch: Stitch) -> Bool {
  (step, yarn, offset) = (to - from, stitch.to - stitch.from, stitch.from - from)
  if step.cross(yarn) == 0.0 { return false }
  along_step = offset.cross(yarn) / step.cross(yarn)
  along_yarn = offset.cross(step) / step.cross(yarn)
  0.000001 < along_step < 1.0 and 0.0 < along_yarn < 1.0
}

fn expect_the_yarn_held(before: Pasture, now: Pasture) {
  for i, sheep in before.flock {
    (from, to) = (sheep.pose.place, now.flock[i].pose.place)
    expect now.wool.ground.all(stitch => stitch.wear >= 1.0 or not steps_over(from, to, stitch))
  }
}

test "however he runs about, no sheep gets over yarn that hasn't snapped" (
  day: Day,
  lunges: [Lunge; 10],
) {
  set_time_limit(120s)
  play(day, lunges, (before, now) => expect_the_yarn_held(before, now))
}

type Offset = Int where -100 <= it <= 100

// Random play seldom pins a sheep, so this lays a fence or a tangle round three, and charges them.
test "whatever shape the yarn lies in, no sheep can be shoved over it until it snaps" (
  breed: Breed,
  bends: [(Offset, Offset); 5],
  direction: u8,
) {
  (middle, way) = (vec(300.0, 300.0), from_angle(F64(direction)))
  var wool = Wool()
  wool.unravel_along(:face, bends.map(((x, y)) => middle + vec(F64(x), F64(y))))
  start = Pose { place: middle - way * 150.0, facing: way }
  flock = [0.0, 35.0, 70.0].map(back => Sheep {
    pose: Pose { ..start, place: middle - way * back },
    breed,
  })

  var pasture = Pasture(Day.wednesday.job().field, start, wool, flock)
  for _ in 0..120 {
    before = copy pasture
    pasture.tick(Steering { heading: way })
    expect_the_yarn_held(before, pasture)
  }
}

// The player may unpick or darn a side, and then heads for some yarn or else lunges.
type Stint { side: Side, needlework: Needlework, seeks: u8?, lunge: Lunge }
type Needlework = nothing | unpick | darn

fn Stint.steering(self, pasture: Pasture) -> Steering {
  ground = pasture.wool.ground
  if @seeks is some(number) and not ground.is_empty() {
    return Steering { heading: ground[Int(number) % ground.size].to - pasture.wolf.pose.place }
  }

  @lunge.steering(pasture)
}

// The ground after one stitch has been darned, worked out slowly from the rule's own words.
fn ground_after_darning(ground: [Stitch], place: Vec) -> List<Stitch> {
  var usable = List<(F64, Int)>()
  for i, stitch in ground {
    gap = distance(stitch.from.mix(stitch.to, 0.5), place)
    if gap <= 40.0 and stitch.wear < 1.0 { usable.push((gap, -i)) }
  }

  (_, latest) = usable.min() else return ground.list()
  ground[..-latest].list() + ground[1 - latest..]
}

test "however he unpicks and darns, just the right stitch is picked up, and the rest hold" (
  day: Day,
  stints: [Stint; 10],
) {
  set_time_limit(120s)
  var pasture = day.job().begin(), turned_on_at = 0
  for stint in stints {
    if stint.lunge.bleats { pasture.bleat() }
    pasture.choose(stint.side)
    if stint.needlework == :unpick { pasture.unpick() }
    if stint.needlework == :darn {
      pasture.start_biting()
      while pasture.is_biting() and not pasture.is_over() { stand(edit pasture, 1) }
      pasture.toggle_darning()
      turned_on_at = pasture.ticks
    }

    for _ in 0..Int(stint.lunge.ticks) {
      if pasture.is_over() { return }
      before = copy pasture
      pasture.tick(stint.steering(pasture))
      is_due = before.is_darning() and (pasture.ticks - turned_on_at) % 6 == 0
      left = if is_due {
        ground_after_darning(before.wool.ground, before.wolf.pose.place)
      } else {
        before.wool.ground
      }

      expect pasture.wool.ground.size >= left.size
      expect pasture.wool.ground[..left.size].map(it => it.to) == left.map(it => it.to)
      expect pasture.wool.suit.total_kept() <= before.wool.suit.total_kept()
      expect_the_yarn_held(before, pasture)
    }
  }
}

// The places on every field where he'd be among thorns and up against something.
fn find_tight_spots() -> List<(Day, Vec)> {
  var spots = List<(Day, Vec)>()
  for day in Day.all {
    field = day.job().field
    for x in 30..=930 by 20 {
      for y in 30..=570 by 20 {
        place = clear_of(field.barriers(), vec(F64(x), F64(y)), wolf_radius)
        if place != vec(F64(x), F64(y)) and field.thorn_touching(place, wolf_radius) is not none {
          spots.push((day, place))
        }
      }
    }
  }

  spots
}

const tight_spots = find_tight_spots()

// From one of those spots, the player points at a place or holds keys, and then leaves it at that.
type Errand { spot: u16, degrees: u16, reach: Reach, by_keys: Bool, is_sidling: Bool }
type Reach = Int where 13 <= it <= 150

fn Errand.start(self) -> (Day, Vec) { tight_spots[Int(@spot) * 37 % tight_spots.size] }

fn Errand.begin(self) -> Pasture {
  (day, place) = @start()
  job = day.job()
  Pasture(job.field, Pose { ..job.start, place }, Wool(), job.flock[..1].list())
}

fn Errand.pursue(self, edit pasture: Pasture, ticks: Int) {
  way = from_angle(F64(@degrees).to_radians())
  target = @start().1 + way * F64(@reach)
  for _ in 0..ticks {
    to_go = target - pasture.wolf.pose.place
    heading = if @by_keys {
      way.map(F64.round)
    } else if to_go.length() < 12.0 {
      Vec.zero()
    } else {
      to_go / 40.0
    }

    pasture.tick(Steering { heading, is_sidling: @is_sidling })
  }
}

// He bites after the first second in which he has hardly moved, if there is one.
fn expect_a_free_bite(errand: Errand) {
  var pasture = errand.begin()
  for _ in 0..6 {
    from = pasture.wolf.pose.place
    errand.pursue(edit pasture, 60)
    if distance(from, pasture.wolf.pose.place) > 1.0 { continue }

    suit = pasture.wool.suit
    pasture.start_biting()
    errand.pursue(edit pasture, 180)
    expect pasture.wool.thread is none and pasture.wool.suit == suit
    return
  }
}

test "whatever has brought him to a halt, one bite frees him for good and costs nothing" (
  errands: [Errand; 10],
) {
  set_time_limit(120s)
  for errand in errands { expect_a_free_bite(errand) }
}

// Two rails push at him here, and he'd slip round a little if he only eased off.
test "a bite costs nothing when he's wedged at the corner of Sunday's pen" {
  errand = Errand { spot: 35, degrees: 345, reach: 150, by_keys: false, is_sidling: false }
  expect errand.start() == (Day.sunday, vec(590.0, 443.0))
  expect_a_free_bite(errand)
}

test "if he bites on his way, he carries on as any wolf would from there, and is caught as he goes" (
  errand: Errand,
  bites_after: u8,
) {
  set_time_limit(120s)
  var biter = errand.begin()
  errand.pursue(edit biter, Int(bites_after) % 60)
  if not biter.can_bite() { return }
  biter.start_biting()
  errand.pursue(edit biter, 40)
  from = biter.wolf.pose
  var fresh = Pasture(biter.field, from, Wool(), biter.flock)
  errand.pursue(edit fresh, 15)
  if distance(from.place, fresh.wolf.pose.place) < 2.0 { return }  // He wasn't getting anywhere.

  for _ in 0..300 {
    before = biter.wolf.pose.place
    errand.pursue(edit biter, 1)
    is_among_thorns = biter.field.thorn_touching(before, wolf_radius) is not none
    if is_among_thorns and distance(before, biter.wolf.pose.place) > 0.2 {
      expect biter.wool.thread is not none or biter.wool.suit.total() == 0
    }
  }

  errand.pursue(edit fresh, 285)
  expect distance(biter.wolf.pose.place, fresh.wolf.pose.place) < 1.0
}
