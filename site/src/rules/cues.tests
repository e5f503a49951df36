import ./week { Day }
import ./wolf { Steering }

const quiet = Tally {
  is_snagged: false,
  stitches: 200,
  snapped: 0,
  following: 2,
  fleeing: 0,
  penned: 1,
}

expect cues_between(quiet, quiet).is_empty()

expect cues_between(quiet, Tally { ..quiet, is_snagged: true, stitches: 197 })
  == [:snag, :stitch(197)]

expect cues_between(quiet, Tally { ..quiet, following: 3, penned: 2 }) == [:welcome, :penned(2)]

expect cues_between(quiet, Tally { ..quiet, following: 3, fleeing: 1, snapped: 4 })
  == [:snap, :alarm]

expect cues_between(quiet, Tally { ..quiet, following: 0, penned: 0 }).is_empty()

test "each bleat sounds once, and one that's refused makes no sound" {
  var pasture = Day.monday.job().begin()
  for tick in 0..=600 {
    before = Tally.of(pasture)
    pasture.bleat()
    pasture.tick(Steering {})
    expect cues_between(before, Tally.of(pasture)).has(:bleat) == (tick == 0 or tick == 600)
  }
}
