// The wolf's walk, and the thorns that catch him on it.
part of pasture

// The share of his speed that he keeps while he pushes through brambles.
const bramble_drag = 0.62

// With nobody steering he drifts to a halt, and never quite gets there. Thorns let a step of that
// drift go by if it's no longer than this, so that he can bite himself free among them.
const longest_unsnagged_drift = 0.2

fn Pasture.thorn_touching_him(self) -> Vec? { @field.thorn_touching(@wolf.pose.place, wolf_radius) }

fn Pasture.walk(edit self, steering: Steering) {
  @wolf.steer(steering)
  (before, thorn) = (@wolf.pose.place, @thorn_touching_him())
  thorn_drag = if thorn is none { 1.0 } else { bramble_drag }
  drag = if @is_darning() { thorn_drag * darning_drag } else { thorn_drag }
  @wolf.pose.place = clear_of(@barriers, before + @wolf.velocity * drag * tick_seconds, wolf_radius)
  step = distance(before, @wolf.pose.place)
  @wolf.distance_walked += step
  if thorn is some(place) {
    if is_caught_by_thorns(step, steering) { @tangle_on(place) }
  } else {
    @wool.pull_to(@wolf.pose.place)
  }
}

// A step that he's steered to counts however short it is, or he could creep through a hedge.
fn is_caught_by_thorns(step: F64, steering: Steering) -> Bool {
  is_drifting = steering.heading == Vec.zero()
  if is_drifting { step > longest_unsnagged_drift } else { step > 0.0 }
}

// Among thorns the yarn comes away in loops, so each step there costs about three times as much.
fn Pasture.tangle_on(edit self, thorn: Vec) {
  // A thorn takes the side that's turned to it, and no other until that one is bare.
  spec caught = (old @wolf).pose.side_toward(thorn)
  claim @wool.suit.stitches(caught) == 0 or every side: Side {
    side == caught or @wool.suit.stitches(side) == (old @wool.suit).stitches(side)
  }

  claim @wool.thread is not none or @wool.suit.total() == 0

  wolf = @wolf.pose
  @snag(wolf.side_toward(thorn), wolf.place + direction(wolf.place, thorn) * wolf_radius)
  @wool.pull_to(wolf.place + from_angle(@wolf.distance_walked / 4.0) * 14.0)
}

spec fn Pasture.is_among_thorns(self) -> Bool {
  @field.thorn_touching(@wolf.pose.place, wolf_radius) is not none
}

// Neither a thread nor a thorn is pulling at the suit.
spec fn Pasture.is_clear(self) -> Bool { @wool.thread is none and not @is_among_thorns() }

// No tick starts a thread without a thorn.
spec fn walk_is_free_when_clear(before: Pasture, after: Pasture) -> Bool {
  if before.is_clear() { after.wool.thread is none }
}

// However gently he's steered, he gets nowhere among thorns without being caught.
spec fn walk_among_thorns_is_caught(before: Pasture, after: Pasture, steering: Steering) -> Bool {
  is_walking = not before.is_over() and not before.is_biting() and steering.heading != Vec.zero()
  step = distance(before.wolf.pose.place, after.wolf.pose.place)
  if is_walking and before.is_among_thorns() and step > 0.0 {
    after.wool.thread is not none or after.wool.suit.total() == 0
  }
}
