// Where each sheep wants to go, and the step that it takes.
part of pasture

// However hard a sheep is shoved, it moves no further than this in a tick.
const longest_step = 3.5

// How fast a ewe wears through yarn that she's pressing against, in shares of it a second.
table wear_rate(mood: Mood) -> F64 {
  :grazing   => 0.0
  :following => 0.45
  :fleeing   => 0.6
}

pub fn Pasture.mood_of(self, sheep: Sheep) -> Mood {
  mood_at(sheep.pose.place, @wolf.pose, @wool.suit)
}

fn Pasture.move_sheep(edit self, number: Int) {
  proved require @ticks_all_in == 0
  proved require 0 <= number < @flock.size

  claim @scene().has_steered(number, old @flock[number], @flock[number], old @flock)
  claim every i, other in old @flock { i == number or identical(@flock[i], other) }
  claim @wool.suit == old @wool.suit and @flock.size == old @flock.size
  claim @wool.has_only_unraveled_since(old @wool) and identical(@wool.thread, old @wool.thread)
  claim identical(self, Pasture { ..old self, flock: @flock, wool: @wool })

  var sheep = @flock[number]
  mood = @mood_of(sheep)
  sheep.steer(@wish_of(sheep, number))
  if mood == :following { sheep.look_along(@wolf.pose.place - sheep.pose.place) }

  (before, radius) = (sheep.pose.place, sheep.breed.radius)
  wolf_body = Capsule { from: @wolf.pose.place, to: @wolf.pose.place, radius: wolf_radius }
  shoved = wolf_body.push_out(before + sheep.velocity * tick_seconds, radius)
  free = before + limited(shoved - before, longest_step)
  fenced = @wool.hold_back(free, radius)
  if fenced != free {
    @wool.strain(fenced, wear_rate(mood) * sheep.breed.weight * tick_seconds)
  }

  // In a tangle, one strand can push a sheep over another, and then it stays where it is.
  after = clear_of(@barriers, before + limited(fenced - before, longest_step), radius)
  if not @wool.bars(before, after) { sheep.pose.place = after }
  @flock[number] = sheep
}

// The velocity that a sheep would choose, if nothing were in its way.
fn Pasture.wish_of(self, sheep: Sheep, number: Int) -> Vec {
  claim if not @wolf.pose.is_seen_from(sheep.pose.place)
      and @scene().spot_heard_by(number) is some(spot) {
    identical(result, sheep.answer(spot) + sheep.jostle(@flock))
  } else {
    identical(result, @own_wish_of(sheep, number))
  }

  // A sheep believes its eyes before its ears, so a call only moves one that can't see him.
  if @call_to(number) is some(spot) and @mood_of(sheep) == :grazing {
    sheep.answer(spot) + sheep.jostle(@flock)
  } else {
    @own_wish_of(sheep, number)
  }
}

// Its wish when it isn't answering a call.
fn Pasture.own_wish_of(self, sheep: Sheep, number: Int) -> Vec {
  spec sees_him = @wolf.pose.is_seen_from(sheep.pose.place)
  claim if sees_him { identical(result, @scene().wish_in_sight(sheep, @flock)) }

  // Only other sheep and the boundary wall can take its mind off him.
  spec is_undisturbed =
    sheep.has_room_in(@flock) and (sheep.is_in_the_open() or @field.pen.holds(sheep.pose.place))
  claim if sees_him and is_undisturbed {
    answers_the_seen_side(result, sheep.pose.place, @wolf.pose, @wool.suit)
  }

  (place, mood) = (sheep.pose.place, @mood_of(sheep))
  is_penned = @field.pen.holds(place)
  own_way = if mood != :grazing {
    sheep.urge(@wolf.pose, @wool.suit)
  } else if is_penned and distance(place, @field.pen.trough()) > 70.0 {
    direction(place, @field.pen.trough()) * 30.0
  } else {
    amble(number, F64(@ticks) * tick_seconds)
  }

  // Fear comes first, so the flock and the boundary can bend a sheep's flight but never turn it
  // round.
  shyness = if is_penned { Vec.zero() } else { sheep.shy_from_boundary() }
  swerve = match mood {
    :grazing => shyness
    :following => Vec.zero()
    :fleeing => limited(sheep.lean_toward(@flock) + shyness, own_way.length() / 2.0)
  }

  proof if sees_him and is_undisturbed {
    prove sheep.lean_toward(@flock) + shyness == Vec.zero()
    prove not (own_way.length() / 2.0 < 0.0)
    adding_zeros_keeps_the_way(own_way, sheep.jostle(@flock), swerve)
  }

  own_way + sheep.jostle(@flock) + swerve
}

// What the flock has to go by, which doesn't change while the sheep take their turns.
spec data Scene { wolf: Pose, suit: Suit, pen: Pen, last_bleat: Bleat?, ticks: Int }

spec fn Pasture.scene(self) -> Scene {
  Scene {
    wolf: @wolf.pose,
    suit: @wool.suit,
    pen: @field.pen,
    last_bleat: @last_bleat,
    ticks: @ticks,
  }
}

// The wish of a sheep that can see him. Being in the pen makes no difference to its urge.
spec fn Scene.wish_in_sight(self, sheep: Sheep, crowd: [Sheep]) -> Vec {
  urge = sheep.urge(@wolf, @suit)
  shyness = if @pen.holds(sheep.pose.place) { Vec.zero() } else { sheep.shy_from_boundary() }
  swerve = if mood_at(sheep.pose.place, @wolf, @suit) == :fleeing {
    limited(sheep.lean_toward(crowd) + shyness, urge.length() / 2.0)
  } else {
    Vec.zero()
  }

  urge + sheep.jostle(crowd) + swerve
}

// Where he bleated, if this sheep heard it no more than three seconds ago.
spec fn Scene.spot_heard_by(self, number: Int) -> Vec? {
  if @last_bleat is some(last) and last.hearers.has(number) and @ticks <= last.made_at + 180 {
    last.spot
  } else {
    none
  }
}

spec fn Scene.has_steered(self, number: Int, before: Sheep, after: Sheep, crowd: [Sheep]) -> Bool {
  opaque

  if @wolf.is_seen_from(before.pose.place) {
    return identical(after.velocity, before.eased_toward(@wish_in_sight(before, crowd)))
  }

  spot = @spot_heard_by(number) else return true
  identical(after.velocity, before.eased_toward(before.answer(spot) + before.jostle(crowd)))
}

// A sheep that can't see him wants the same, wherever else he is and whatever he's wearing.
pub proof fn out_of_sight_is_out_of_mind(one: Pasture, other: Pasture, sheep: Sheep, number: Int) {
  require identical(other, Pasture { ..one, wolf: other.wolf, wool: other.wool })
  require not one.wolf.pose.is_seen_from(sheep.pose.place)
  require not other.wolf.pose.is_seen_from(sheep.pose.place)

  claim identical(one.wish_of(sheep, number), other.wish_of(sheep, number))
}

// Whatever else he is, he's an honest shepherd, and no sheep goes missing. On every tick, every
// sheep that can see him reacts, and any other that's called answers. Those before it in the flock
// have moved.
spec fn flock_is_all_there_and_reacts(before: Pasture, after: Pasture) -> Bool {
  after.flock.size == before.flock.size
    and (before.is_over() or every i, sheep in before.flock {
      after.scene().has_steered(i, sheep, after.flock[i], after.flock[..i] + before.flock[i..])
    })
}
