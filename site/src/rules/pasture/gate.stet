// The head count, the gate, and the end of the day.
part of pasture

pub const daylight_ticks = 180 * ticks_per_second

// The gate swings shut once the whole flock has stayed inside it for this long.
pub const ticks_to_shut_gate = ticks_per_second * 3 / 2

// Nothing remembers that a sheep was once in the pen. It's counted from where it stands now.
pub fn Pasture.head_count(self) -> Size {
  claim result == @flock.size - @flock.count(sheep => not @field.pen.holds(sheep.pose.place))

  @flock.count(sheep => @field.pen.holds(sheep.pose.place))
}

pub fn Pasture.is_gate_shut(self) -> Bool {
  claim if result { @head_count() == @flock.size }
  claim result == (@ticks_all_in >= 90)

  @ticks_all_in >= ticks_to_shut_gate
}

pub fn Pasture.is_over(self) -> Bool {
  // A day ends by itself only with a full pen or at sunset, and it always ends then.
  claim result == (@ticks_all_in >= 90 or @ticks >= 10_800)

  @is_gate_shut() or @ticks >= daylight_ticks
}

pub fn Pasture.seconds(self) -> Size { Size(@ticks / ticks_per_second) }

pub fn Pasture.outcome(self) -> Outcome {
  claim result.penned == @flock.count(sheep => @field.pen.holds(sheep.pose.place))
  claim result.flock_size == @flock.size and result.suit == @wool.suit
  claim result.stitches_lost() == @wool.ground.size
  claim result.seconds == @ticks / 60

  Outcome { penned: @head_count(), flock_size: @flock.size, suit: @wool.suit, seconds: @seconds() }
}

// The pen stays where it is, and the gate counts the ticks for which everyone has been in it.
spec fn gate_counts_while_all_are_in(before: Pasture, after: Pasture) -> Bool {
  is_everyone_in = every sheep in after.flock { after.field.pen.holds(sheep.pose.place) }
  count = if is_everyone_in { before.ticks_all_in + 1 } else { 0 }
  identical(after.field, before.field) and (before.is_over() or after.ticks_all_in == count)
}
