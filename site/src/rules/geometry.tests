const wall = capsule(100.0, 100.0, 300.0, 100.0, 10.0)

test "a gap is measured from a capsule's side, or from its rounded end" {
  expect wall.gap_to(vec(200.0, 150.0)) == 40.0
  expect wall.gap_to(vec(330.0, 140.0)) == 40.0
  expect wall.gap_to(vec(200.0, 100.0)) == -10.0
  expect circle(0.0, 0.0, 2.0).gap_to(vec(3.0, 4.0)) == 3.0
}

test "a body is pushed out on the side that it's on, and one that's clear is left alone" {
  expect wall.push_out(vec(200.0, 84.0), 12.0) == vec(200.0, 78.0)
  expect wall.push_out(vec(200.0, 116.0), 12.0) == vec(200.0, 122.0)
  expect wall.push_out(vec(200.0, 123.0), 12.0) == vec(200.0, 123.0)
}

expect limited(vec(0.0, 8.0), 2.0) == vec(0.0, 2.0)
expect limited(vec(0.0, 1.0), 2.0) == vec(0.0, 1.0)
