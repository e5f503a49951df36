// One day's work in progress: a field, and everything that moves in it.
import ./bleat { Bleat, ticks_between_bleats }
import ./clock { tick_seconds, ticks_per_second }
import ./field { Field, clear_of }
import ./geometry {
  Capsule, Vec, adding_zeros_keeps_the_way, direction, distance, from_angle, limited,
}
import ./outcome { Outcome }
import ./pen { Pen }
import ./sheep { Sheep, amble, answers_the_seen_side }
import ./sight { Mood, Pose, mood_at }
import ./suit { Side, Suit }
import ./wolf { Steering, Wolf, wolf_radius }
import ./wool { Thread, Wool }

part pasture/walk, pasture/biting, pasture/needlework, pasture/bleating, pasture/flock, pasture/gate

pub type Pasture {
  pub readonly field: Field,
  pub readonly wolf: Wolf,
  pub readonly wool: Wool,
  pub readonly flock: List<Sheep>,
  pub readonly ticks: Int = 0,
  pub readonly biting_ticks_left: Int = 0,
  pub readonly ticks_all_in: Int = 0,
  pub readonly chosen: Side = :rump,  // The side that he unpicks or darns.
  pub readonly last_bleat: Bleat? = none,
  ticks_darning: Int? = none,  // Since darning was turned on, or none while it's off.
  is_resting: Bool = false,    // He has stopped to bite, and has been steered nowhere since.
  barriers: List<Capsule>,
}
  // The gate never starts to shut, or stays shut, with a sheep outside it.
  claim if @ticks_all_in > 0 {
    every sheep in @flock { @field.pen.holds(sheep.pose.place) }
  }

  // He never darns while a thread runs, while he bites, or onto a side that's full.
  claim if @ticks_darning is not none {
    @wool.thread is none and @biting_ticks_left <= 0 and @wool.suit.stitches(@chosen) < 50
  }

  // His last bleat was made during this try, and never lies in the future.
  claim @ticks >= 0
  claim if @last_bleat is some(last) { 0 <= last.made_at <= @ticks }

pub fn Pasture.new(field: Field, start: Pose, take wool: Wool, take flock: List<Sheep>) -> Pasture {
  claim result.last_bleat is none and result.can_bleat()

  Pasture { field, wolf: Wolf { pose: start }, wool, flock, barriers: field.barriers() }
}

pub fn Pasture.tick(edit self, steering: Steering) {
  // Whatever else he is, he's an honest shepherd, and no sheep goes missing.
  claim @flock.size == old @flock.size
  claim if old @is_over() { identical(self, old self) }

  // On every tick, every sheep that can see him reacts, and any other that's called answers. Those
  // before it in the flock have moved.
  claim old @is_over() or every i, sheep in old @flock {
    @scene().has_steered(i, sheep, @flock[i], @flock[..i] + (old @flock)[i..])
  }

  // The suit only comes apart by a thorn or a thread, and only a darn puts a stitch back on it.
  spec is_clear = old @wool.thread is none
    and (old @field).thorn_touching(old @wolf.pose.place, wolf_radius) is none
  spec picked_up = old @stitch_due()
  claim if picked_up is some(taken) {
    any mended: Wool {
      mended.is_darned_from(old @wool, taken, @chosen)
        and @wool.has_only_unraveled_since(mended)
        and (not is_clear or @wool.suit == mended.suit)
    }
  } else {
    @wool.has_only_unraveled_since(old @wool) and (not is_clear or @wool.suit == old @wool.suit)
  }

  claim if is_clear { @wool.thread is none }

  // However he darns, the farmer is never shown a stitch as kept that has been off the suit.
  claim every side: Side { @wool.suit.kept(side) <= (old @wool.suit).kept(side) }

  // Darning never turns itself on, and clear of thorns it counts its ticks until the side is full.
  claim @chosen == old @chosen
  claim @ticks_darning is none
    or old @is_over()
    or (old @ticks_darning is some(ticks) and @ticks_darning == ticks + 1)
  claim if old @is_darning() and is_clear { @is_darning() == (@wool.suit.stitches(@chosen) < 50) }

  // No sheep comes to hear a bleat later, and no call is drawn out.
  claim identical(@last_bleat, old @last_bleat)

  // A bite counts down, and its last tick leaves no thread running.
  claim if not old @is_over() and old @is_biting() {
    @biting_ticks_left == old @biting_ticks_left - 1 and (@is_biting() or @wool.thread is none)
  }

  // A wolf who has halted to bite loses nothing by it. Among thorns he then stays where he is, and
  // free, until he's steered a way that he can go.
  spec is_among_thorns = (old @field).thorn_touching(old @wolf.pose.place, wolf_radius) is not none
  claim if old @is_resting and old @is_biting() {
    @is_resting
      and identical(@wolf.pose.place, old @wolf.pose.place)
      and @wool.suit == old @wool.suit
  }

  claim if not old @is_over() and old @biting_ticks_left == 1 { @is_resting }
  claim if old @is_resting
      and is_among_thorns
      and not (old self).gets_anywhere(limited(steering.heading, 1.0)) {
    @is_resting
      and identical(@wolf.pose.place, old @wolf.pose.place)
      and (old @wool.thread is not none or @wool.thread is none)
      and every side: Side { @wool.suit.kept(side) == (old @wool.suit).kept(side) }
  }

  // However gently he's steered, he gets nowhere among thorns without being caught.
  spec is_walking = not old @is_over() and not old @is_biting() and steering.heading != Vec.zero()
  claim if is_walking
      and is_among_thorns
      and distance(old @wolf.pose.place, @wolf.pose.place) > 0.0 {
    @wool.thread is not none or @wool.suit.total() == 0
  }

  // The pen stays where it is, and the gate counts the ticks for which everyone has been in it.
  claim identical(@field, old @field)
  claim old @is_over() or @ticks == old @ticks + 1
  claim old @is_over()
    or if every sheep in @flock { @field.pen.holds(sheep.pose.place) } {
      @ticks_all_in == old @ticks_all_in + 1
    } else {
      @ticks_all_in == 0
    }

  if @is_over() { return }

  // The gate's count is put aside while the sheep move, and goes on only if they're all still in.
  ticks_all_in = replace(edit @ticks_all_in, 0)
  @ticks += 1
  @darn()
  spec darned = @wool
  @move_wolf(if @is_biting() { Steering {} } else { steering })
  if @is_biting() {
    @biting_ticks_left -= 1
    if not @is_biting() {
      @wool.bite_thread()
      @is_resting = true
    }
  }

  spec scene = @scene()
  for number in 0..@flock.size {
    invariant @wool.has_only_unraveled_since(darned)
    invariant every i in number..@flock.size { identical(@flock[i], (old @flock)[i]) }

    // Each sheep that has had its turn steered by the flock as it stood just then.
    invariant every i in 0..number {
      scene.has_steered(i, (old @flock)[i], @flock[i], @flock[..i] + (old @flock)[i..])
    }

    @move_sheep(number)
  }

  if @head_count() == @flock.size { @ticks_all_in = ticks_all_in + 1 }
}
