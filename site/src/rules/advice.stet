// The line under the field, which says what's worth knowing just now.
import ./pasture { Pasture }
import ./suit { Side }
import ./week { Job }

pub fn advice(pasture: Pasture, job: Job) -> Text {
  suit = pasture.wool.suit
  if pasture.ticks == 0 {
    return "Steer with the arrow keys or WASD, or click or drag on the field. The clock waits for your first step."
  }

  if pasture.ticks_all_in > 0 { return "That's everyone. Keep them in while the gate shuts." }
  if pasture.wool.thread is some(thread) {
    return "Snagged! Your {name_of(thread.side)} is unraveling. Bite the thread, or trot on and lay a fence."
  }

  if not Side.all.any(side => suit.is_woolly(side)) {
    return "Nobody is fooled now. Get behind the flock, and drive it through the gate."
  }

  // The day's tip already covers a side that was bare from the start.
  bared = Side.all.first_where(
    side => not suit.is_woolly(side) and not job.mishaps.any(mishap => mishap.side == side)
  )
  side = bared else return job.tip
  "Your {name_of(side)} shows wolf. Drive them with it, or turn a woolly side to them and keep facing that way."
}

fn name_of(side: Side) -> Text { side.label.lower_ascii() }
