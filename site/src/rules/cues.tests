const quiet = Tally {
  is_snagged: false,
  stitches: 200,
  snapped: 0,
  following: 2,
  fleeing: 0,
  penned: 1,
}

expect cues_between(quiet, quiet).is_empty()

expect cues_between(quiet, Tally { ..quiet, is_snagged: true, stitches: 197 })
  == [:snag, :stitch(197)]

expect cues_between(quiet, Tally { ..quiet, following: 3, penned: 2 }) == [:welcome, :penned(2)]

expect cues_between(quiet, Tally { ..quiet, following: 3, fleeing: 1, snapped: 4 })
  == [:snap, :alarm]

expect cues_between(quiet, Tally { ..quiet, following: 0, penned: 0 }).is_empty()
