import ../geometry { vec }
import ../helpers {
  east, facing_east, is_open_ground, open_field, pasture_in, run, sheep_at, stand, start, west,
  wool_worn_to,
}
import ../lunges { Lunge, play }
import ../pen { gate_width }
import ../sheep { Breed }
import ../week { Day }

test "a sheep that follows him out of the pen stops counting" {
  wolf = Pose { place: vec(820.0, 300.0), facing: west }
  var pasture = Pasture(open_field, wolf, Wool(), [sheep_at(640.0, 300.0), sheep_at(80.0, 80.0)])
  expect pasture.head_count() == 0
  stand(edit pasture, 180)
  expect pasture.head_count() == 1
  run(edit pasture, vec(-1.0, 0.1) * 0.6, 300)
  expect pasture.head_count() == 0 and pasture.outcome().penned == 0
}

test "the gate shuts a second and a half after the last sheep is in, and then nothing moves" {
  var pasture = Pasture(open_field, start, Wool(), [sheep_at(800.0, 300.0)])
  stand(edit pasture, 89)
  expect not pasture.is_over()
  run(edit pasture, east, 300)
  expect pasture.is_gate_shut() and pasture.ticks == 90
  expect pasture.outcome() == Outcome { penned: 1, flock_size: 1, suit: Suit {}, seconds: 1 }
}

test "the gate swings open again if a sheep slips out before it has shut" {
  wolf = facing_east(560.0, 300.0)
  var pasture = Pasture(open_field, wolf, Wool(), [sheep_at(730.0, 300.0)])
  stand(edit pasture, 12)
  expect pasture.ticks_all_in == 12
  stand(edit pasture, 120)
  expect pasture.ticks_all_in == 0 and not pasture.is_over()
}

test "the sun sets after three minutes" {
  var pasture = pasture_in(open_field)
  stand(edit pasture, 12000)
  expect pasture.is_over() and not pasture.is_gate_shut()
  expect pasture.outcome() == Outcome { penned: 0, flock_size: 1, suit: Suit {}, seconds: 180 }
}

test "however he runs about, sheep pass no wall, and enter or leave the pen only by its gate" (
  day: Day,
  lunges: [Lunge; 10],
) {
  (pen, barriers) = (day.job().field.pen, day.job().field.barriers())
  play(day, lunges, (before, now) => {
    expect barriers.all(barrier => barrier.gap_to(now.wolf.pose.place) > 4.0)
    for i, sheep in now.flock {
      (from, place) = (before.flock[i].pose.place, sheep.pose.place)
      expect barriers.all(barrier => barrier.gap_to(place) > 4.0)
      expect distance(place, from) < 8.0
      if pen.holds(place) != pen.holds(from) {
        expect distance(place, pen.gateway()) < gate_width / 2.0
      }
    }
  })
}

// Places all the way round a pen's four sides, with its corners among them.
fn round_the_rails(pen: Pen) -> List<Vec> {
  corners = [
    vec(pen.west, pen.north),
    vec(pen.east, pen.north),
    vec(pen.east, pen.south),
    vec(pen.west, pen.south),
  ]
  List.filled_by(24, i => corners[i / 6].mix(corners[(i / 6 + 1) % 4], F64(i % 6) / 6.0))
}

// He charges at `target` from behind two sheep, if there's room for them all to stand there. This
// gives each place at which one of them went into the pen or out of it.
fn crossings_when_shoved(
  field: Field,
  wool: Wool,
  breed: Breed,
  target: Vec,
  way: Vec,
) -> List<Vec> {
  wolf = Pose { place: target - way * 100.0, facing: way }
  flock =
    [30.0, 60.0].map(back => Sheep { pose: Pose { ..wolf, place: target - way * back }, breed })
  bodies = flock.map(sheep => sheep.pose.place) + [wolf.place]
  if not bodies.all(place => is_open_ground(field, place, 15.0)) { return [] }

  // A third sheep stands far outside the pen, so that the gate can't shut.
  bystander = Sheep { pose: Pose { ..wolf, place: vec(450.0, 50.0) } }
  var pasture = Pasture(field, wolf, wool, flock + [bystander]), crossings = List<Vec>()
  for _ in 0..75 {
    before = pasture.flock.map(sheep => sheep.pose.place)
    pasture.tick(Steering { heading: way })
    for i, sheep in pasture.flock {
      if field.pen.holds(sheep.pose.place) != field.pen.holds(before[i]) {
        crossings.push(sheep.pose.place)
      }
    }
  }

  crossings
}

// Random play seldom gets as far as the pen, so this goes round every rail from both sides.
test "no sheep can be driven or shoved through the rails, from any side, though it can through the gate" {
  set_time_limit(120s)
  (day, breed) = (each(Day.all), each(Breed.all))
  field = day.job().field
  bare_faced = wool_worn_to(Suit { face: 24 })
  var through_the_gate = 0
  for target in round_the_rails(field.pen) {
    for eighth in 0..8 {
      way = from_angle(F64(eighth * 45).to_radians())
      for wool in [Wool(), bare_faced] {
        for place in crossings_when_shoved(field, wool, breed, target, way) {
          expect distance(place, field.pen.gateway()) < 52.0
          through_the_gate += 1
        }
      }
    }
  }

  expect through_the_gate > 0
}
