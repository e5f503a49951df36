import ./geometry { from_angle }

// He faces east, so his left is to the north, which is up the screen.
const eastward = Pose { place: vec(400.0, 300.0), facing: vec(1.0, 0.0) }

test "each quarter of the ground sees its own side" {
  expect eastward.side_toward(vec(500.0, 390.0)) == :face
  expect eastward.side_toward(vec(490.0, 400.0)) == :right
  expect eastward.side_toward(vec(310.0, 200.0)) == :left
  expect eastward.side_toward(vec(300.0, 210.0)) == :rump
}

test "the quarters turn with him" {
  northward = Pose { ..eastward, facing: vec(0.0, -1.0) }
  expect northward.side_toward(vec(400.0, 200.0)) == :face
  expect northward.side_toward(vec(500.0, 300.0)) == :right
  expect northward.side_toward(vec(300.0, 300.0)) == :left
}

test "a sheep on a diagonal, or right under him, still sees just one side" {
  expect eastward.side_toward(vec(450.0, 350.0)) == :face
  expect eastward.side_toward(vec(350.0, 250.0)) == :rump
  expect eastward.side_toward(eastward.place) == :face
}

test "a sheep notices him at the edge of its sight, and no further" {
  expect mood_at(vec(590.0, 300.0), eastward, Suit {}) == :following
  expect mood_at(vec(591.0, 300.0), eastward, Suit {}) == :grazing
}

test "with a bare rump, he draws the sheep in front and scatters those behind" {
  suit = Suit { rump: 25 }
  expect reaction(vec(500.0, 300.0), eastward, suit) == vec(-100.0, 0.0)
  expect reaction(vec(300.0, 300.0), eastward, suit) == vec(-100.0, 0.0)
  expect mood_at(vec(300.0, 300.0), eastward, suit) == :fleeing
}

table opposite(side: Side) -> Side {
  :face  => :rump
  :rump  => :face
  :left  => :right
  :right => :left
}

test "turning around shows every sheep the opposite side" (x: i8, y: i8, degrees: u16) {
  if x == 0 and y == 0 { return }
  angle = F64(degrees).to_radians()
  wolf = Pose { ..eastward, facing: vec(angle.cos(), angle.sin()) }
  turned = Pose { ..wolf, facing: -wolf.facing }
  sheep = wolf.place + vec(F64(x), F64(y))
  expect turned.side_toward(sheep) == opposite(wolf.side_toward(sheep))
}

test "his range is a circle, and the quarters meet on its diagonals, however he stands" {
  for heading in 0..360 by 7 {
    wolf = Pose { ..eastward, facing: from_angle(F64(heading).to_radians()) }
    for (side, middle) in [(Side.face, 0), (Side.right, 90), (Side.rump, 180), (Side.left, 270)] {
      for off in [-44.9, 0.0, 44.9] {
        way = from_angle((F64(heading + middle) + off).to_radians())
        expect wolf.side_toward(wolf.place + way * 100.0) == side
        expect wolf.is_seen_from(wolf.place + way * 189.9)
        expect not wolf.is_seen_from(wolf.place + way * 190.1)
      }
    }
  }
}
