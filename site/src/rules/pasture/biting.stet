// One bite, from start to finish: he starts biting, chews through the thread, and then rests.
//
// Steered against a barrier, he never quite stops sliding along it. That would pull on the thread
// as he chews, and afterward a thorn would take it for a step. So a wolf who's getting nowhere is
// kept quite still at both those times.
part of pasture

// It takes this long to chew through a thread.
const ticks_to_bite = ticks_per_second * 2 / 3

// He's getting nowhere if a stride takes him less far than this.
const least_headway = 1.0 / 16.0

// Whether he had halted is settled as he starts to chew. He then rests until he's steered a way
// that he can go.
type Bite = idle | chewing(ticks_left: Int, had_halted: Bool) | resting

pub fn Pasture.is_biting(self) -> Bool { @bite is :chewing(_, _) }

pub fn Pasture.can_bite(self) -> Bool { @wool.thread is not none and not @is_biting() }

pub fn Pasture.start_biting(edit self) {
  claim identical(self, Pasture { ..old self, bite: @bite })
  claim if old @wool.thread is not none and old @bite is not :chewing(_, _) {
    @bite is :chewing(40, _)
  } else {
    identical(self, old self)
  }

  if not @can_bite() { return }
  had_halted = not @gets_anywhere(@wolf.velocity * tick_seconds)
  @bite = :chewing(ticks_to_bite, had_halted)
}

// He can't be steered meanwhile, so if he was on his way he drifts to a halt.
fn Pasture.chew(edit self, ticks_left: Int, had_halted: Bool) {
  proved require @bite == :chewing(ticks_left, had_halted)

  if had_halted { @keep_still(Steering {}) } else { @walk(Steering {}) }
  if ticks_left > 1 {
    @bite = :chewing(ticks_left - 1, had_halted)
  } else {
    @wool.bite_thread()
    @bite = :resting
  }
}

fn Pasture.rest(edit self, steering: Steering) {
  if @gets_anywhere(limited(steering.heading, 1.0)) { @bite = :idle }
  if @bite == :resting and @thorn_touching_him() is not none {
    @keep_still(steering)
  } else {
    @walk(steering)
  }
}

// He can still turn on the spot.
fn Pasture.keep_still(edit self, steering: Steering) {
  @wolf.steer(steering)
  @wolf.velocity = Vec.zero()
}

fn Pasture.gets_anywhere(self, stride: Vec) -> Bool {
  place = @wolf.pose.place
  distance(place, clear_of(@barriers, place + stride, wolf_radius)) >= least_headway
}

// A bite counts down, and its last tick leaves him resting, with no thread running.
spec fn bite_counts_down(before: Pasture, after: Pasture) -> Bool {
  if not before.is_over() and before.bite is :chewing(ticks_left, had_halted) {
    if ticks_left > 1 {
      after.bite == :chewing(ticks_left - 1, had_halted)
    } else {
      after.bite == :resting and after.wool.thread is none
    }
  }
}

// A wolf who has halted to bite stays where he is, and loses nothing by it.
spec fn bite_at_a_halt_is_free(before: Pasture, after: Pasture) -> Bool {
  if before.bite is :chewing(_, true) {
    identical(after.wolf.pose.place, before.wolf.pose.place) and after.wool.suit == before.wool.suit
  }
}

// Among thorns he then stays where he is, and free, until he's steered a way that he can go.
spec fn bite_leaves_him_free_among_thorns(
  before: Pasture,
  after: Pasture,
  steering: Steering,
) -> Bool {
  if before.bite is :chewing(_, true) | :resting
      and before.is_among_thorns()
      and not before.gets_anywhere(limited(steering.heading, 1.0)) {
    after.bite is :chewing(_, true) | :resting
      and identical(after.wolf.pose.place, before.wolf.pose.place)
      and (before.wool.thread is not none or after.wool.thread is none)
      and every side: Side { after.wool.suit.kept(side) == before.wool.suit.kept(side) }
  }
}
