// Choosing a side, and unpicking or darning it.
part of pasture

// While he darns, he keeps this share of his speed, and picks up a stitch once in this many ticks.
const darning_drag = 0.5
const ticks_to_darn = 6

pub fn Pasture.choose(edit self, side: Side) {
  claim identical(self, Pasture { ..old self, chosen: side, ticks_darning: @ticks_darning })
  claim @ticks_darning == if @wool.suit.stitches(side) < 50 { old @ticks_darning } else { none }

  @chosen = side
  if @wool.suit.is_full(side) { @ticks_darning = none }
}

fn Pasture.has_paws_free(self) -> Bool { @wool.thread is none and not @is_biting() }

pub fn Pasture.can_unpick(self) -> Bool { @has_paws_free() and @wool.suit.stitches(@chosen) > 0 }

pub fn Pasture.unpick(edit self) {
  claim if old @wool.thread is none
      and old @biting_ticks_left <= 0
      and old @wool.suit.stitches(@chosen) > 0 {
    identical(@wool.thread, some(Thread { side: @chosen, end: @wolf.pose.place }))
  } else {
    identical(self, old self)
  }

  claim @wool.suit == old @wool.suit and identical(@wool.ground, old @wool.ground)
  claim identical(self, Pasture { ..old self, wool: @wool, ticks_darning: @ticks_darning })

  if @can_unpick() { @snag(@chosen, @wolf.pose.place) }
}

// A thread puts an end to darning, even one that uses up the suit within the tick.
fn Pasture.snag(edit self, side: Side, place: Vec) {
  @wool.snag(side, place)
  if @wool.thread is not none { @ticks_darning = none }
}

pub fn Pasture.is_darning(self) -> Bool { @ticks_darning is not none }

pub fn Pasture.can_darn(self) -> Bool { @has_paws_free() and not @wool.suit.is_full(@chosen) }

pub fn Pasture.toggle_darning(edit self) {
  claim identical(self, Pasture { ..old self, ticks_darning: @ticks_darning })
  claim if old @ticks_darning is none
      and @wool.thread is none
      and @biting_ticks_left <= 0
      and @wool.suit.stitches(@chosen) < 50 {
    @ticks_darning == 0
  } else {
    @ticks_darning is none
  }

  @ticks_darning = if @can_darn() and not @is_darning() { 0 } else { none }
}

fn Pasture.darn(edit self) {
  ticks = (@ticks_darning else return) + 1
  if ticks % ticks_to_darn == 0 { @wool.darn(@chosen, @wolf.pose.place) }
  @ticks_darning = if @wool.suit.is_full(@chosen) { none } else { ticks }
}

// The stitch that the next tick picks up, which is on every sixth since darning was turned on.
spec fn Pasture.stitch_due(self) -> Int? {
  if not @is_over() and @ticks_darning is some(ticks) and (ticks + 1) % 6 == 0 {
    @wool.stitch_to_darn(@wolf.pose.place)
  } else {
    none
  }
}
