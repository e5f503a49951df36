// Choosing a side, and unpicking or darning it.
part of pasture

// While he darns, he keeps this share of his speed, and picks up a stitch once in this many ticks.
const darning_drag = 0.5
const ticks_to_darn = 6

pub fn Pasture.choose(edit self, side: Side) {
  claim identical(self, Pasture { ..old self, chosen: side, ticks_darning: @ticks_darning })
  claim @ticks_darning == if @wool.suit.stitches(side) < 50 { old @ticks_darning } else { none }

  @chosen = side
  if @wool.suit.is_full(side) { @ticks_darning = none }
}

fn Pasture.has_paws_free(self) -> Bool { @wool.thread is none and not @is_biting() }

pub fn Pasture.can_unpick(self) -> Bool { @has_paws_free() and @wool.suit.stitches(@chosen) > 0 }

pub fn Pasture.unpick(edit self) {
  claim if old @wool.thread is none
      and old @bite is not :chewing(_, _)
      and old @wool.suit.stitches(@chosen) > 0 {
    identical(@wool.thread, some(Thread { side: @chosen, end: @wolf.pose.place }))
  } else {
    identical(self, old self)
  }

  claim @wool.suit == old @wool.suit and identical(@wool.ground, old @wool.ground)
  claim identical(self, Pasture { ..old self, wool: @wool, ticks_darning: @ticks_darning })

  if @can_unpick() { @snag(@chosen, @wolf.pose.place) }
}

// A thread puts an end to darning, even one that uses up the suit within the tick.
fn Pasture.snag(edit self, side: Side, place: Vec) {
  @wool.snag(side, place)
  if @wool.thread is not none { @ticks_darning = none }
}

pub fn Pasture.is_darning(self) -> Bool { @ticks_darning is not none }

pub fn Pasture.can_darn(self) -> Bool { @has_paws_free() and not @wool.suit.is_full(@chosen) }

pub fn Pasture.toggle_darning(edit self) {
  claim identical(self, Pasture { ..old self, ticks_darning: @ticks_darning })
  claim if old @ticks_darning is none
      and @wool.thread is none
      and @bite is not :chewing(_, _)
      and @wool.suit.stitches(@chosen) < 50 {
    @ticks_darning == 0
  } else {
    @ticks_darning is none
  }

  @ticks_darning = if @can_darn() and not @is_darning() { 0 } else { none }
}

fn Pasture.darn(edit self) {
  ticks = (@ticks_darning else return) + 1
  if ticks % ticks_to_darn == 0 { @wool.darn(@chosen, @wolf.pose.place) }
  @ticks_darning = if @wool.suit.is_full(@chosen) { none } else { ticks }
}

// The stitch that the next tick picks up, which is on every sixth since darning was turned on.
spec fn Pasture.stitch_due(self) -> Int? {
  if not @is_over() and @ticks_darning is some(ticks) and (ticks + 1) % 6 == 0 {
    @wool.stitch_to_darn(@wolf.pose.place)
  } else {
    none
  }
}

// The suit only comes apart by a thorn or a thread, and only a darn puts a stitch back on it.
spec fn darn_alone_puts_a_stitch_back(before: Pasture, after: Pasture) -> Bool {
  if before.stitch_due() is some(taken) {
    any mended: Wool {
      mended.is_darned_from(before.wool, taken, after.chosen)
        and after.wool.has_only_unraveled_since(mended)
        and (not before.is_clear() or after.wool.suit == mended.suit)
    }
  } else {
    after.wool.has_only_unraveled_since(before.wool)
      and (not before.is_clear() or after.wool.suit == before.wool.suit)
  }
}

// However he darns, the farmer is never shown a stitch as kept that has been off the suit.
spec fn darn_is_never_kept(before: Pasture, after: Pasture) -> Bool {
  every side: Side { after.wool.suit.kept(side) <= before.wool.suit.kept(side) }
}

// Darning never turns itself on, and clear of thorns it counts its ticks until the side is full.
spec fn darning_lasts_until_the_side_is_full(before: Pasture, after: Pasture) -> Bool {
  has_counted = before.ticks_darning is some(ticks) and after.ticks_darning == ticks + 1
  after.chosen == before.chosen
    and (after.ticks_darning is none or before.is_over() or has_counted)
    and if before.is_darning() and before.is_clear() {
      after.is_darning() == (after.wool.suit.stitches(after.chosen) < 50)
    }
}
