import ./suit { Darns }

const targets = Targets { stitches: 180, seconds: 30 }
const just_enough = Outcome { penned: 5, flock_size: 5, suit: Suit { left: 30 }, seconds: 30 }

test "a target that's just met is met" {
  expect just_enough.awards(targets) == [:full_flock, :tidy_suit, :brisk_work]
  expect just_enough.stitches_lost() == 20
}

test "a stitch too few or a second too many loses that award alone" {
  expect Outcome { ..just_enough, suit: Suit { left: 29 } }.awards(targets)
    == [:full_flock, :brisk_work]
  expect Outcome { ..just_enough, seconds: 31 }.awards(targets) == [:full_flock, :tidy_suit]
}

test "one sheep left out loses them all" {
  expect Outcome { ..just_enough, penned: 4 }.awards(targets).is_empty()
}

test "only kept stitches count toward a tidy suit" {
  topped_up = Outcome { ..just_enough, suit: Suit { darns: Darns { left: 20 } } }
  expect topped_up.earns(:tidy_suit, targets) and topped_up.stitches_lost() == 0
  expect Outcome { ..just_enough, suit: Suit { darns: Darns { left: 20, face: 1 } } }.awards(
    targets
  ) == [:full_flock, :brisk_work]
}
