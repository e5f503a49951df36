import test_tabs
import ../helpers { Twins }

with test_tabs

test "a side that's half undone is drawn with only the stitches that it has left" {
  var twins = Twins(:tuesday)
  twins.trot(:right, 17)
  expect twins.pasture.wool.suit == Suit { face: 26, rump: 24 }

  // Stitches overlap, so these are well inside or well outside what's left of each panel.
  for (side, number, is_worn) in [
    (Side.face, 5, true),
    (Side.face, 47, false),
    (Side.rump, 14, true),
    (Side.rump, 44, false),
    (Side.left, 27, true),
    (Side.right, 27, true),
  ] {
    color = twins.color_at(twins.pasture.wolf.pose.place + stitch_places(side)[number] * 1.12)
    expect color.a == 255 and (color.r > 195) == is_worn
  }
}

test "a darn shows on him in blue, on its own side alone" {
  var twins = Twins(:thursday)
  twins.darn(:rump)
  twins.trot(:left, 9)
  twins.stand(10)
  wolf = twins.pasture.wolf.pose
  expect twins.pasture.wool.suit.darned(:rump) > 25
  for (side, number) in [(Side.rump, 24), (Side.left, 2), (Side.right, 2)] {
    color = twins.color_at(wolf.place + stitch_places(side)[number].rotate(wolf.facing) * 1.12)
    expect color.a == 255 and (color.b > 160 and color.b > color.r + 15) == (side == :rump)
  }
}
