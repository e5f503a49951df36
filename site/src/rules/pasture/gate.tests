import ../geometry { vec }
import ../helpers { east, facing_east, open_field, pasture_in, run, sheep_at, stand, start, west }

test "a sheep that follows him out of the pen stops counting" {
  wolf = Pose { place: vec(820.0, 300.0), facing: west }
  var pasture = Pasture(open_field, wolf, Wool(), [sheep_at(640.0, 300.0), sheep_at(80.0, 80.0)])
  expect pasture.head_count() == 0
  stand(edit pasture, 180)
  expect pasture.head_count() == 1
  run(edit pasture, vec(-1.0, 0.1) * 0.6, 300)
  expect pasture.head_count() == 0 and pasture.outcome().penned == 0
}

test "the gate shuts a second and a half after the last sheep is in, and then nothing moves" {
  var pasture = Pasture(open_field, start, Wool(), [sheep_at(800.0, 300.0)])
  stand(edit pasture, 89)
  expect not pasture.is_over()
  run(edit pasture, east, 300)
  expect pasture.is_gate_shut() and pasture.ticks == 90
  expect pasture.outcome() == Outcome { penned: 1, flock_size: 1, suit: Suit {}, seconds: 1 }
}

test "the gate swings open again if a sheep slips out before it has shut" {
  wolf = facing_east(560.0, 300.0)
  var pasture = Pasture(open_field, wolf, Wool(), [sheep_at(730.0, 300.0)])
  stand(edit pasture, 12)
  expect pasture.ticks_all_in == 12
  stand(edit pasture, 120)
  expect pasture.ticks_all_in == 0 and not pasture.is_over()
}

test "the sun sets after three minutes" {
  var pasture = pasture_in(open_field)
  stand(edit pasture, 12000)
  expect pasture.is_over() and not pasture.is_gate_shut()
  expect pasture.outcome() == Outcome { penned: 0, flock_size: 1, suit: Suit {}, seconds: 180 }
}
