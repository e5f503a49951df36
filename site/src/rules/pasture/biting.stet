// Biting through a thread.
part of pasture

// He has to stand still for this long to chew through a thread.
pub const ticks_to_bite = ticks_per_second * 2 / 3

// He's getting nowhere if a stride takes him less far than this.
const least_headway = 1.0 / 16.0

pub fn Pasture.is_biting(self) -> Bool { @biting_ticks_left > 0 }

pub fn Pasture.can_bite(self) -> Bool { @wool.thread is not none and not @is_biting() }

pub fn Pasture.start_biting(edit self) {
  claim identical(self, Pasture {
    ..old self,
    biting_ticks_left: @biting_ticks_left,
    is_resting: @is_resting,
  })

  claim if old @wool.thread is not none and old @biting_ticks_left <= 0 {
    @biting_ticks_left == 40
  } else {
    identical(self, old self)
  }

  if not @can_bite() { return }
  @biting_ticks_left = ticks_to_bite
  @is_resting = not @gets_anywhere(@wolf.velocity * tick_seconds)
}

fn Pasture.gets_anywhere(self, stride: Vec) -> Bool {
  place = @wolf.pose.place
  distance(place, clear_of(@barriers, place + stride, wolf_radius)) >= least_headway
}

// A bite counts down, and its last tick leaves him resting, with no thread running.
spec fn bite_counts_down(before: Pasture, after: Pasture) -> Bool {
  if not before.is_over() and before.is_biting() {
    after.biting_ticks_left == before.biting_ticks_left - 1
      and (after.is_biting() or (after.wool.thread is none and after.is_resting))
  }
}

// A wolf who has halted to bite stays where he is, and loses nothing by it.
spec fn bite_at_a_halt_is_free(before: Pasture, after: Pasture) -> Bool {
  if before.is_resting and before.is_biting() {
    after.is_resting
      and identical(after.wolf.pose.place, before.wolf.pose.place)
      and after.wool.suit == before.wool.suit
  }
}

// Among thorns he then stays where he is, and free, until he's steered a way that he can go.
spec fn bite_leaves_him_free_among_thorns(
  before: Pasture,
  after: Pasture,
  steering: Steering,
) -> Bool {
  if before.is_resting
      and before.is_among_thorns()
      and not before.gets_anywhere(limited(steering.heading, 1.0)) {
    after.is_resting
      and identical(after.wolf.pose.place, before.wolf.pose.place)
      and (before.wool.thread is not none or after.wool.thread is none)
      and every side: Side { after.wool.suit.kept(side) == before.wool.suit.kept(side) }
  }
}
