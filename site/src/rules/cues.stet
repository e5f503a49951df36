// The things that make a noise, which are found by comparing one moment with the next.
import ./pasture { Pasture }

pub type Cue = snag | stitch(left: Int) | snap | welcome | alarm | penned(count: Int) | bleat

pub data Tally {
  is_snagged: Bool,
  stitches: Int,
  snapped: Int,
  following: Int,
  fleeing: Int,
  penned: Int,
  bleated_at: Int? = none,
}

pub fn Tally.of(pasture: Pasture) -> Tally {
  Tally {
    is_snagged: pasture.wool.thread is not none,
    stitches: pasture.wool.suit.total(),
    snapped: pasture.wool.ground.count(stitch => stitch.is_snapped()),
    following: pasture.flock.count(sheep => pasture.mood_of(sheep) == :following),
    fleeing: pasture.flock.count(sheep => pasture.mood_of(sheep) == :fleeing),
    penned: pasture.head_count(),
    bleated_at: pasture.last_bleat?.made_at,
  }
}

pub fn cues_between(before: Tally, after: Tally) -> List<Cue> {
  var cues = List<Cue>()
  if after.is_snagged and not before.is_snagged { cues.push(:snag) }

  // A note for every third stitch is about as fast as a tune can be followed.
  if after.stitches / 3 < before.stitches / 3 { cues.push(:stitch(after.stitches)) }
  if after.snapped > before.snapped { cues.push(:snap) }
  if after.fleeing > before.fleeing {
    cues.push(:alarm)
  } else if after.following > before.following {
    cues.push(:welcome)
  }

  if after.penned > before.penned { cues.push(:penned(after.penned)) }
  if after.bleated_at != before.bleated_at { cues.push(:bleat) }
  cues
}
