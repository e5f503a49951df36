import ./suit { Suit }

const targets = Targets { stitches: 200, seconds: 30 }
const slow_and_tidy = Outcome { penned: 5, flock_size: 5, suit: Suit {}, seconds: 40 }
const quick_and_ragged = Outcome { ..slow_and_tidy, suit: Suit { face: 0 }, seconds: 20 }

test "awards add up over several tries, and a worse try takes nothing away" {
  var album = Album {}
  album.record(:friday, slow_and_tidy, targets)
  expect album.awards(:friday) == [:full_flock, :tidy_suit]
  album.record(:friday, quick_and_ragged, targets)
  album.record(:friday, Outcome { ..slow_and_tidy, penned: 4 }, targets)
  expect album.awards(:friday) == Award.all and album.award_count() == 3
  expect album.portrait(:friday) == quick_and_ragged and album.portrait(:monday) is none
}

test "he picks up at the first field whose flock he hasn't penned" {
  var album = Album {}
  album.record(:monday, slow_and_tidy, targets)
  album.record(:tuesday, Outcome { ..slow_and_tidy, penned: 4 }, targets)
  album.record(:wednesday, slow_and_tidy, targets)
  expect album.first_unfinished() == :tuesday
}

test "a try that pens more sheep replaces the portrait" {
  var album = Album {}
  album.record(:monday, Outcome { ..slow_and_tidy, penned: 2 }, targets)
  album.record(:monday, Outcome { ..quick_and_ragged, penned: 3 }, targets)
  expect album.portrait(:monday) == Outcome { ..quick_and_ragged, penned: 3 }
}
