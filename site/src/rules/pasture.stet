// One day's work in progress: a field, and everything that moves in it.
import ./bleat { Bleat, ticks_between_bleats }
import ./clock { tick_seconds, ticks_per_second }
import ./field { Field, clear_of }
import ./geometry {
  Capsule, Vec, adding_zeros_keeps_the_way, direction, distance, from_angle, limited,
}
import ./outcome { Outcome }
import ./pen { Pen }
import ./sheep { Sheep, amble, answers_the_seen_side }
import ./sight { Mood, Pose, mood_at }
import ./suit { Side, Suit }
import ./wolf { Steering, Wolf, wolf_radius }
import ./wool { Thread, Wool }

part pasture/walk, pasture/biting, pasture/needlework, pasture/bleating, pasture/flock, pasture/gate

pub type Pasture {
  pub readonly field: Field,
  pub readonly wolf: Wolf,
  pub readonly wool: Wool,
  pub readonly flock: List<Sheep>,
  pub readonly ticks: Int = 0,
  pub readonly ticks_all_in: Int = 0,
  pub readonly chosen: Side = :rump,  // The side that he unpicks or darns.
  pub readonly last_bleat: Bleat? = none,
  ticks_darning: Int? = none,  // Since darning was turned on, or none while it's off.
  bite: Bite = :idle,
  barriers: List<Capsule>,
}
  // The gate never starts to shut, or stays shut, with a sheep outside it.
  claim if @ticks_all_in > 0 {
    every sheep in @flock { @field.pen.holds(sheep.pose.place) }
  }

  // He never darns while a thread runs, while he bites, or onto a side that's full.
  claim if @ticks_darning is not none {
    @wool.thread is none and @bite is not :chewing(_, _) and @wool.suit.stitches(@chosen) < 50
  }

  // His last bleat was made during this try, and never lies in the future.
  claim @ticks >= 0
  claim if @last_bleat is some(last) { 0 <= last.made_at <= @ticks }

pub fn Pasture.new(field: Field, start: Pose, take wool: Wool, take flock: List<Sheep>) -> Pasture {
  claim result.last_bleat is none and result.can_bleat()

  Pasture { field, wolf: Wolf { pose: start }, wool, flock, barriers: field.barriers() }
}

// Each named claim is written out at the end of the part that has its rule.
pub fn Pasture.tick(edit self, steering: Steering) {
  claim if old @is_over() { identical(self, old self) } else { @ticks == old @ticks + 1 }
  claim walk_is_free_when_clear(old self, self)
  claim walk_among_thorns_is_caught(old self, self, steering)
  claim bite_counts_down(old self, self)
  claim bite_at_a_halt_is_free(old self, self)
  claim bite_leaves_him_free_among_thorns(old self, self, steering)
  claim darn_alone_puts_a_stitch_back(old self, self)
  claim darn_is_never_kept(old self, self)
  claim darning_lasts_until_the_side_is_full(old self, self)
  claim bleat_stays_as_it_was_made(old self, self)
  claim flock_is_all_there_and_reacts(old self, self)
  claim gate_counts_while_all_are_in(old self, self)

  if @is_over() { return }

  // The gate's count is put aside while the sheep move, and goes on only if they're all still in.
  ticks_all_in = replace(edit @ticks_all_in, 0)
  @ticks += 1
  @darn()
  spec darned = @wool
  match @bite {
    :idle => @walk(steering)
    :chewing(ticks_left, had_halted) => @chew(ticks_left, had_halted)
    :resting => @rest(steering)
  }

  spec scene = @scene()
  for number in 0..@flock.size {
    invariant @wool.has_only_unraveled_since(darned)
    invariant every i in number..@flock.size { identical(@flock[i], (old @flock)[i]) }

    // Each sheep that has had its turn steered by the flock as it stood just then.
    invariant every i in 0..number {
      scene.has_steered(i, (old @flock)[i], @flock[i], @flock[..i] + (old @flock)[i..])
    }

    @move_sheep(number)
  }

  if @head_count() == @flock.size { @ticks_all_in = ticks_all_in + 1 }
}
