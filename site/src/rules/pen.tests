import ./geometry { distance }

fn pen_opening(gate: Compass) -> Pen {
  Pen { west: 700.0, north: 200.0, east: 900.0, south: 380.0, gate }
}

test "the pen holds what's past the gate, and nothing that's on its line or short of it" {
  pen = pen_opening(:west)
  expect pen.gateway() == vec(700.0, 290.0)
  expect pen.holds(vec(700.5, 290.0))
  expect not pen.holds(vec(700.0, 290.0)) and not pen.holds(vec(699.5, 290.0))
  expect not pen.holds(vec(901.0, 290.0))
  expect not pen.holds(vec(800.0, 199.0)) and not pen.holds(vec(800.0, 381.0))
}

test "the rails go all the way round, apart from the gate" (gate: Compass) {
  pen = pen_opening(gate)
  expect pen.rails().sum(rail => distance(rail.from, rail.to)) == 760.0 - gate_width
  expect pen.rails().all(rail => distance(rail.nearest(pen.gateway()), pen.gateway()) >= 52.0)
  expect pen.holds(pen.gateway() - pen.outward()) and not pen.holds(pen.gateway() + pen.outward())
  expect pen.holds(pen.trough())
}
