import ../geometry { capsule, circle, vec }
import ../helpers {
  Degrees, brushing_past, east, open_field, pasture_in, run, sheep_at, start, west,
}
import ../week { Day }

test "he trots the way he's steered, and a whole suit stays whole on open grass" {
  var pasture = pasture_in(open_field)
  run(edit pasture, east, 120)
  expect 385.0 < pasture.wolf.pose.place.x < 400.0
  expect pasture.wool.suit == Suit {}
}

test "a tap turns him round almost on the spot" {
  var pasture = pasture_in(open_field)
  run(edit pasture, west, 21)
  expect pasture.wolf.pose.facing.x < -0.99
  expect distance(pasture.wolf.pose.place, vec(100.0, 300.0)) < 15.0
}

test "he sidles backward without turning, and more slowly" {
  var pasture = pasture_in(open_field)
  run(edit pasture, west, 30, is_sidling: true)
  expect pasture.wolf.pose.facing == east
  expect 55.0 < pasture.wolf.pose.place.x < 65.0
}

test "walls, ponds and the edge of the field stop him" {
  var walled = pasture_in(Field { ..open_field, walls: [capsule(200.0, 0.0, 200.0, 600.0, 9.0)] })
  run(edit walled, east, 180)
  expect walled.wolf.pose.place.x.is_near(172.0, 0.01)
  run(edit walled, west, 180)
  expect walled.wolf.pose.place.x == 35.0

  var wet = pasture_in(Field { ..open_field, ponds: [circle(300.0, 300.0, 50.0)] })
  run(edit wet, east, 180)
  expect wet.wolf.pose.place.x.is_near(231.0, 0.01)
}

test "a bramble catches the side that brushes it, and pulls it out behind him" {
  pasture = brushing_past()
  laid = pasture.wool.ground
  expect pasture.wool.suit == Suit { left: 50 - laid.size }
  expect laid.size > 15 and circle(160.0, 255.0, 30.0).gap_to(laid[0].from) <= 0.0
  expect distance(laid[laid.size - 1].to, pasture.wolf.pose.place) < 8.0
}

test "each side is caught by a thorn that's beside it, even when he sidles" (side: Side) {
  facing = match side {
    :face => vec(0.0, -1.0)
    :rump => vec(0.0, 1.0)
    :left => east
    :right => west
  }

  field = Field { ..open_field, brambles: [circle(160.0, 255.0, 30.0)] }
  var pasture = Pasture(field, Pose { ..start, facing }, Wool(), [sheep_at(850.0, 520.0)])
  run(edit pasture, east, 120, is_sidling: true)
  expect pasture.wool.ground.size > 15
  expect pasture.wool.suit.stitches(side) == 50 - pasture.wool.ground.size
}

test "a big bramble catches him though the heart of a small one is nearer" {
  brambles = [circle(100.0, 340.0, 10.0), circle(100.0, 230.0, 60.0)]
  var pasture = pasture_in(Field { ..open_field, brambles: brambles.list() })
  run(edit pasture, east, 6)
  expect pasture.wool.thread?.side == :left
}

test "straight through a hedge, it has his hood on the way in and his rump on the way out" {
  hedge = capsule(200.0, 0.0, 200.0, 600.0, 25.0)
  var pasture = pasture_in(Field { ..open_field, brambles: [hedge] })
  run(edit pasture, east, 180)

  // It's 44 from the first thorn to the hedge's middle, and the loops make that about 22 stitches.
  expect 20 <= 50 - pasture.wool.suit.face <= 24
  expect pasture.wool.suit.is_woolly(:left) and not pasture.wool.suit.is_woolly(:rump)
}

type Percent = Int where 2 <= it <= 100

// He touches it for 88 units. That's 11 stitches if it's pulled straight, and it comes in loops.
test "a hedge takes its toll however slowly he crosses it, and whichever way he faces" (
  pace: Percent,
  facing: Degrees,
  is_sidling: Bool,
) {
  field = Field { ..open_field, brambles: [capsule(145.0, 0.0, 145.0, 600.0, 25.0)] }
  wolf = Pose { ..start, facing: from_angle(F64(facing).to_radians()) }
  var pasture = Pasture(field, wolf, Wool(), [sheep_at(850.0, 520.0)])
  while pasture.wolf.pose.place.x < 190.0 and not pasture.is_over() {
    pasture.tick(Steering { heading: east * F64(pace) / 100.0, is_sidling })
  }

  expect pasture.wolf.pose.place.x >= 190.0 and pasture.can_bite()
  expect 30 <= pasture.wool.ground.size <= 60
}

// The pointer is held over the boundary wall and just ahead of him, so that he slides along it.
test "he can't creep through Tuesday's hedge along the wall, and keep his whole suit" {
  var pasture = Day.tuesday.job().begin()
  while pasture.wolf.pose.place.x < 520.0 and not pasture.is_over() {
    place = pasture.wolf.pose.place
    pointer = if place.x < 370.0 { vec(390.0, 20.0) } else { vec(place.x + 4.5, 5.0) }
    pasture.tick(Steering { heading: (pointer - place) / 40.0 })
  }

  expect pasture.wolf.pose.place.x >= 520.0
  expect pasture.wool.ground.size >= 40
}
