// The line under the field, which says what's worth knowing just now.
import ./pasture { Pasture }
import ./suit { Side, is_enough_wool }
import ./week { Job }
import ./wool { Wool }

pub fn advice(pasture: Pasture, job: Job) -> Text {
  suit = pasture.wool.suit
  if pasture.ticks == 0 {
    return "Steer with the arrow keys or WASD, or click or drag on the field. The clock waits for your first step."
  }

  if pasture.ticks_all_in > 0 { return "That's everyone. Keep them in while the gate shuts." }
  if pasture.wool.thread is some(thread) {
    return "Snagged! Your {name_of(thread.side)} is unraveling. Bite the thread, or trot on and lay a fence."
  }

  has_yarn_in_reach = pasture.wool.stitch_to_darn(pasture.wolf.pose.place) is not none
  if pasture.is_darning() {
    return if has_yarn_in_reach {
      "You're darning your {name_of(pasture.chosen)}. A darn fools the sheep, but not the farmer."
    } else {
      "There's no yarn in reach that you can use. Walk over some, or turn Darn off to go faster."
    }
  }

  mendable =
    ([pasture.chosen].list() + Side.all).first_where(side => is_worth_darning(pasture.wool, side))
  if not Side.all.any(side => suit.is_woolly(side)) {
    return if mendable is none {
      "Nobody is fooled now. Get behind the flock, and drive it through the gate."
    } else {
      "Nobody is fooled now. Drive the flock through the gate, or darn a side with loose yarn."
    }
  }

  if has_yarn_in_reach and mendable is some(side) {
    how = if side == pasture.chosen { "Darn" } else { "Choose its gauge, and darn" }
    return "Your {name_of(side)} shows wolf. {how} it with the yarn at your feet."
  }

  // The day's tip already covers a side that was bare from the start.
  bared = Side.all.first_where(
    side => not suit.is_woolly(side) and not job.mishaps.any(mishap => mishap.side == side)
  )
  side = bared else return job.tip
  if is_worth_darning(pasture.wool, side) {
    return "Your {name_of(side)} shows wolf. Drive them with it, keep a woolly side to them, or darn it with loose yarn."
  }

  "Your {name_of(side)} shows wolf. Drive them with it, or turn a woolly side to them and keep facing that way."
}

// Whether a side shows wolf, and there's enough sound yarn about to make it woolly again.
fn is_worth_darning(wool: Wool, side: Side) -> Bool {
  sound = wool.ground.count(stitch => not stitch.is_snapped())
  not wool.suit.is_woolly(side) and is_enough_wool(wool.suit.stitches(side) + sound)
}

fn name_of(side: Side) -> Text { side.label.lower_ascii() }
