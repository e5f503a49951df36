// The wolf's walk, and the thorns that catch him on it.
part of pasture

// The share of his speed that he keeps while he pushes through brambles.
const bramble_drag = 0.62

fn Pasture.move_wolf(edit self, steering: Steering) {
  @wolf.steer(steering)
  before = @wolf.pose.place
  thorn = @field.thorn_touching(before, wolf_radius)

  // Steered against a barrier, he never quite stops sliding along it. That would pull on the thread
  // as he bites, and afterward a thorn would take it for a step, so he keeps quite still.
  if @is_resting and not @is_biting() {
    @is_resting = not @gets_anywhere(limited(steering.heading, 1.0))
  }

  if @is_resting and (@is_biting() or thorn is not none) {
    @wolf.velocity = Vec.zero()
    return
  }

  thorn_drag = if thorn is none { 1.0 } else { bramble_drag }
  drag = if @is_darning() { thorn_drag * darning_drag } else { thorn_drag }
  @wolf.pose.place = clear_of(@barriers, before + @wolf.velocity * drag * tick_seconds, wolf_radius)
  step = distance(before, @wolf.pose.place)
  @wolf.distance_walked += step

  // Thorns only catch a wolf who's on the move, so he can bite himself free among them. Any step
  // that he's steered to counts, but not the last of his drift to a halt, which never quite ends.
  is_on_the_move = if steering.heading == Vec.zero() { step > 0.2 } else { step > 0.0 }
  if thorn is some(place) {
    if is_on_the_move { @tangle_on(place) }
  } else {
    @wool.pull_to(@wolf.pose.place)
  }
}

// Among thorns the yarn comes away in loops, so each step there costs about three times as much.
fn Pasture.tangle_on(edit self, thorn: Vec) {
  // A thorn takes the side that's turned to it, and no other until that one is bare.
  spec caught = (old @wolf).pose.side_toward(thorn)
  claim @wool.suit.stitches(caught) == 0 or every side: Side {
    side == caught or @wool.suit.stitches(side) == (old @wool.suit).stitches(side)
  }

  claim @wool.thread is not none or @wool.suit.total() == 0

  wolf = @wolf.pose
  @snag(wolf.side_toward(thorn), wolf.place + direction(wolf.place, thorn) * wolf_radius)
  @wool.pull_to(wolf.place + from_angle(@wolf.distance_walked / 4.0) * 14.0)
}

spec fn Pasture.is_among_thorns(self) -> Bool {
  @field.thorn_touching(@wolf.pose.place, wolf_radius) is not none
}

// Neither a thread nor a thorn is pulling at the suit.
spec fn Pasture.is_clear(self) -> Bool { @wool.thread is none and not @is_among_thorns() }

// No tick starts a thread without a thorn.
spec fn walk_is_free_when_clear(before: Pasture, after: Pasture) -> Bool {
  if before.is_clear() { after.wool.thread is none }
}

// However gently he's steered, he gets nowhere among thorns without being caught.
spec fn walk_among_thorns_is_caught(before: Pasture, after: Pasture, steering: Steering) -> Bool {
  is_walking = not before.is_over() and not before.is_biting() and steering.heading != Vec.zero()
  step = distance(before.wolf.pose.place, after.wolf.pose.place)
  if is_walking and before.is_among_thorns() and step > 0.0 {
    after.wool.thread is not none or after.wool.suit.total() == 0
  }
}
