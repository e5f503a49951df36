// One day's work in progress: a field, and everything that moves in it.
import ./clock { tick_seconds, ticks_per_second }
import ./field { Field, clear_of }
import ./geometry { Capsule, distance }
import ./sight { Pose }
import ./wolf { Steering, Wolf, wolf_radius }
import ./wool { Wool }

// He has to stand still for this long to chew through a thread.
pub const ticks_to_bite = ticks_per_second * 2 / 3

// The share of his speed that he keeps while he pushes through brambles.
const bramble_drag = 0.62

pub type Pasture {
  pub readonly field: Field,
  pub readonly wolf: Wolf,
  pub readonly wool: Wool,
  pub readonly ticks: Int = 0,
  pub readonly biting_ticks_left: Int = 0,
  barriers: List<Capsule>,
}

pub fn Pasture.new(field: Field, start: Pose, take wool: Wool) -> Pasture {
  Pasture { field, wolf: Wolf { pose: start }, wool, barriers: field.barriers() }
}

pub fn Pasture.is_biting(self) -> Bool { @biting_ticks_left > 0 }

pub fn Pasture.can_bite(self) -> Bool { @wool.thread is not none and not @is_biting() }

pub fn Pasture.start_biting(edit self) {
  if @can_bite() { @biting_ticks_left = ticks_to_bite }
}

pub fn Pasture.tick(edit self, steering: Steering) {
  @ticks += 1
  @move_wolf(if @is_biting() { Steering {} } else { steering })
  if @is_biting() {
    @biting_ticks_left -= 1
    if not @is_biting() { @wool.bite_thread() }
  }
}

fn Pasture.move_wolf(edit self, steering: Steering) {
  @wolf.steer(steering)
  before = @wolf.pose.place
  thorn = @field.thorn_touching(before, wolf_radius)
  drag = if thorn is none { 1.0 } else { bramble_drag }
  @wolf.pose.place = clear_of(@barriers, before + @wolf.velocity * drag * tick_seconds, wolf_radius)
  step = distance(before, @wolf.pose.place)
  @wolf.distance_walked += step

  // Thorns only catch a wolf who's on the move, so he can bite himself free among them.
  if thorn is some(place) and step > 0.2 { @wool.snag(@wolf.pose.side_toward(place), before) }
  @wool.pull_to(@wolf.pose.place)
}
