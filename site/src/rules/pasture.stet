// One day's work in progress: a field, and everything that moves in it.
import ./bleat { Bleat, ticks_between_bleats }
import ./clock { tick_seconds, ticks_per_second }
import ./field { Field, clear_of }
import ./geometry {
  Capsule, Vec, adding_zeros_keeps_the_way, direction, distance, from_angle, limited,
}
import ./outcome { Outcome }
import ./pen { Pen }
import ./sheep { Sheep, amble, answers_the_seen_side }
import ./sight { Mood, Pose, mood_at }
import ./suit { Side, Suit }
import ./wolf { Steering, Wolf, wolf_radius }
import ./wool { Thread, Wool }

// He has to stand still for this long to chew through a thread.
pub const ticks_to_bite = ticks_per_second * 2 / 3

pub const daylight_ticks = 180 * ticks_per_second

// The gate swings shut once the whole flock has stayed inside it for this long.
pub const ticks_to_shut_gate = ticks_per_second * 3 / 2

// The share of his speed that he keeps while he pushes through brambles.
const bramble_drag = 0.62

// While he darns, he keeps this share of his speed, and picks up a stitch once in this many ticks.
const darning_drag = 0.5
const ticks_to_darn = 6

// He's getting nowhere if a stride takes him less far than this.
const least_headway = 1.0 / 16.0

// However hard a sheep is shoved, it moves no further than this in a tick.
const longest_step = 3.5

// How fast a ewe wears through yarn that she's pressing against, in shares of it a second.
table wear_rate(mood: Mood) -> F64 {
  :grazing   => 0.0
  :following => 0.45
  :fleeing   => 0.6
}

pub type Pasture {
  pub readonly field: Field,
  pub readonly wolf: Wolf,
  pub readonly wool: Wool,
  pub readonly flock: List<Sheep>,
  pub readonly ticks: Int = 0,
  pub readonly biting_ticks_left: Int = 0,
  pub readonly ticks_all_in: Int = 0,
  pub readonly chosen: Side = :rump,  // The side that he unpicks or darns.
  pub readonly last_bleat: Bleat? = none,
  ticks_darning: Int? = none,  // Since darning was turned on, or none while it's off.
  is_resting: Bool = false,    // He has stopped to bite, and has been steered nowhere since.
  barriers: List<Capsule>,
}
  // The gate never starts to shut, or stays shut, with a sheep outside it.
  claim if @ticks_all_in > 0 {
    every sheep in @flock { @field.pen.holds(sheep.pose.place) }
  }

  // He never darns while a thread runs, while he bites, or onto a side that's full.
  claim if @ticks_darning is not none {
    @wool.thread is none and @biting_ticks_left <= 0 and @wool.suit.stitches(@chosen) < 50
  }

  // His last bleat was made during this try, and never lies in the future.
  claim @ticks >= 0
  claim if @last_bleat is some(last) { 0 <= last.made_at <= @ticks }

pub fn Pasture.new(field: Field, start: Pose, take wool: Wool, take flock: List<Sheep>) -> Pasture {
  claim result.last_bleat is none and result.can_bleat()

  Pasture { field, wolf: Wolf { pose: start }, wool, flock, barriers: field.barriers() }
}

pub fn Pasture.mood_of(self, sheep: Sheep) -> Mood {
  mood_at(sheep.pose.place, @wolf.pose, @wool.suit)
}

// Nothing remembers that a sheep was once in the pen. It's counted from where it stands now.
pub fn Pasture.head_count(self) -> Size {
  claim result == @flock.size - @flock.count(sheep => not @field.pen.holds(sheep.pose.place))

  @flock.count(sheep => @field.pen.holds(sheep.pose.place))
}

pub fn Pasture.is_gate_shut(self) -> Bool {
  claim if result { @head_count() == @flock.size }
  claim result == (@ticks_all_in >= 90)

  @ticks_all_in >= ticks_to_shut_gate
}

pub fn Pasture.is_over(self) -> Bool {
  // A day ends by itself only with a full pen or at sunset, and it always ends then.
  claim result == (@ticks_all_in >= 90 or @ticks >= 10_800)

  @is_gate_shut() or @ticks >= daylight_ticks
}

pub fn Pasture.seconds(self) -> Size { Size(@ticks / ticks_per_second) }

pub fn Pasture.outcome(self) -> Outcome {
  claim result.penned == @flock.count(sheep => @field.pen.holds(sheep.pose.place))
  claim result.flock_size == @flock.size and result.suit == @wool.suit
  claim result.stitches_lost() == @wool.ground.size
  claim result.seconds == @ticks / 60

  Outcome { penned: @head_count(), flock_size: @flock.size, suit: @wool.suit, seconds: @seconds() }
}

pub fn Pasture.is_biting(self) -> Bool { @biting_ticks_left > 0 }

pub fn Pasture.can_bite(self) -> Bool { @wool.thread is not none and not @is_biting() }

pub fn Pasture.start_biting(edit self) {
  claim identical(self, Pasture {
    ..old self,
    biting_ticks_left: @biting_ticks_left,
    is_resting: @is_resting,
  })

  claim if old @wool.thread is not none and old @biting_ticks_left <= 0 {
    @biting_ticks_left == 40
  } else {
    identical(self, old self)
  }

  if not @can_bite() { return }
  @biting_ticks_left = ticks_to_bite
  @is_resting = not @gets_anywhere(@wolf.velocity * tick_seconds)
}

fn Pasture.gets_anywhere(self, stride: Vec) -> Bool {
  place = @wolf.pose.place
  distance(place, clear_of(@barriers, place + stride, wolf_radius)) >= least_headway
}

pub fn Pasture.choose(edit self, side: Side) {
  claim identical(self, Pasture { ..old self, chosen: side, ticks_darning: @ticks_darning })
  claim @ticks_darning == if @wool.suit.stitches(side) < 50 { old @ticks_darning } else { none }

  @chosen = side
  if @wool.suit.is_full(side) { @ticks_darning = none }
}

fn Pasture.has_paws_free(self) -> Bool { @wool.thread is none and not @is_biting() }

pub fn Pasture.can_unpick(self) -> Bool { @has_paws_free() and @wool.suit.stitches(@chosen) > 0 }

pub fn Pasture.unpick(edit self) {
  claim if old @wool.thread is none
      and old @biting_ticks_left <= 0
      and old @wool.suit.stitches(@chosen) > 0 {
    identical(@wool.thread, some(Thread { side: @chosen, end: @wolf.pose.place }))
  } else {
    identical(self, old self)
  }

  claim @wool.suit == old @wool.suit and identical(@wool.ground, old @wool.ground)
  claim identical(self, Pasture { ..old self, wool: @wool, ticks_darning: @ticks_darning })

  if @can_unpick() { @snag(@chosen, @wolf.pose.place) }
}

// A thread puts an end to darning, even one that uses up the suit within the tick.
fn Pasture.snag(edit self, side: Side, place: Vec) {
  @wool.snag(side, place)
  if @wool.thread is not none { @ticks_darning = none }
}

pub fn Pasture.is_darning(self) -> Bool { @ticks_darning is not none }

pub fn Pasture.can_darn(self) -> Bool { @has_paws_free() and not @wool.suit.is_full(@chosen) }

pub fn Pasture.toggle_darning(edit self) {
  claim identical(self, Pasture { ..old self, ticks_darning: @ticks_darning })
  claim if old @ticks_darning is none
      and @wool.thread is none
      and @biting_ticks_left <= 0
      and @wool.suit.stitches(@chosen) < 50 {
    @ticks_darning == 0
  } else {
    @ticks_darning is none
  }

  @ticks_darning = if @can_darn() and not @is_darning() { 0 } else { none }
}

pub fn Pasture.can_bleat(self) -> Bool {
  if @is_biting() { return false }
  last = @last_bleat else return true
  @ticks - last.made_at >= ticks_between_bleats
}

pub fn Pasture.bleat(edit self) {
  spec is_out_of_breath = old @last_bleat is some(last) and old @ticks < last.made_at + 600
  claim if @biting_ticks_left > 0 or is_out_of_breath {
    identical(self, old self)
  } else {
    identical(@last_bleat, some(Bleat(@wolf.pose.place, @ticks, @flock, @field.pen)))
  }

  // It costs no stitches, and interrupts nothing.
  claim identical(self, Pasture { ..old self, last_bleat: @last_bleat })

  if @can_bleat() {
    @last_bleat = Bleat(@wolf.pose.place, @ticks, @flock, @field.pen)
  }
}

// The spot that a sheep is being called to, if it is.
fn Pasture.call_to(self, number: Int) -> Vec? {
  last = try @last_bleat
  if last.is_calling(number, @ticks) { last.spot } else { none }
}

// What the flock has to go by, which doesn't change while the sheep take their turns.
spec data Scene { wolf: Pose, suit: Suit, pen: Pen, last_bleat: Bleat?, ticks: Int }

spec fn Pasture.scene(self) -> Scene {
  Scene {
    wolf: @wolf.pose,
    suit: @wool.suit,
    pen: @field.pen,
    last_bleat: @last_bleat,
    ticks: @ticks,
  }
}

// The wish of a sheep that can see him. Being in the pen makes no difference to its urge.
spec fn Scene.wish_in_sight(self, sheep: Sheep, crowd: [Sheep]) -> Vec {
  urge = sheep.urge(@wolf, @suit)
  shyness = if @pen.holds(sheep.pose.place) { Vec.zero() } else { sheep.shy_from_boundary() }
  swerve = if mood_at(sheep.pose.place, @wolf, @suit) == :fleeing {
    limited(sheep.lean_toward(crowd) + shyness, urge.length() / 2.0)
  } else {
    Vec.zero()
  }

  urge + sheep.jostle(crowd) + swerve
}

// Where he bleated, if this sheep heard it no more than three seconds ago.
spec fn Scene.spot_heard_by(self, number: Int) -> Vec? {
  if @last_bleat is some(last) and last.hearers.has(number) and @ticks <= last.made_at + 180 {
    last.spot
  } else {
    none
  }
}

spec fn Scene.has_steered(self, number: Int, before: Sheep, after: Sheep, crowd: [Sheep]) -> Bool {
  opaque

  if @wolf.is_seen_from(before.pose.place) {
    return identical(after.velocity, before.eased_toward(@wish_in_sight(before, crowd)))
  }

  spot = @spot_heard_by(number) else return true
  identical(after.velocity, before.eased_toward(before.answer(spot) + before.jostle(crowd)))
}

// The stitch that the next tick picks up, which is on every sixth since darning was turned on.
spec fn Pasture.stitch_due(self) -> Int? {
  if not @is_over() and @ticks_darning is some(ticks) and (ticks + 1) % 6 == 0 {
    @wool.stitch_to_darn(@wolf.pose.place)
  } else {
    none
  }
}

pub fn Pasture.tick(edit self, steering: Steering) {
  // Whatever else he is, he's an honest shepherd, and no sheep goes missing.
  claim @flock.size == old @flock.size
  claim if old @is_over() { identical(self, old self) }

  // On every tick, every sheep that can see him reacts, and any other that's called answers. Those
  // before it in the flock have moved.
  claim old @is_over() or every i, sheep in old @flock {
    @scene().has_steered(i, sheep, @flock[i], @flock[..i] + (old @flock)[i..])
  }

  // The suit only comes apart by a thorn or a thread, and only a darn puts a stitch back on it.
  spec is_clear = old @wool.thread is none
    and (old @field).thorn_touching(old @wolf.pose.place, wolf_radius) is none
  spec picked_up = old @stitch_due()
  claim if picked_up is some(taken) {
    any mended: Wool {
      mended.is_darned_from(old @wool, taken, @chosen)
        and @wool.has_only_unraveled_since(mended)
        and (not is_clear or @wool.suit == mended.suit)
    }
  } else {
    @wool.has_only_unraveled_since(old @wool) and (not is_clear or @wool.suit == old @wool.suit)
  }

  claim if is_clear { @wool.thread is none }

  // However he darns, the farmer is never shown a stitch as kept that has been off the suit.
  claim every side: Side { @wool.suit.kept(side) <= (old @wool.suit).kept(side) }

  // Darning never turns itself on, and clear of thorns it counts its ticks until the side is full.
  claim @chosen == old @chosen
  claim @ticks_darning is none
    or old @is_over()
    or (old @ticks_darning is some(ticks) and @ticks_darning == ticks + 1)
  claim if old @is_darning() and is_clear { @is_darning() == (@wool.suit.stitches(@chosen) < 50) }

  // No sheep comes to hear a bleat later, and no call is drawn out.
  claim identical(@last_bleat, old @last_bleat)

  // A bite counts down, and its last tick leaves no thread running.
  claim if not old @is_over() and old @is_biting() {
    @biting_ticks_left == old @biting_ticks_left - 1 and (@is_biting() or @wool.thread is none)
  }

  // A wolf who has halted to bite loses nothing by it. Among thorns he then stays where he is, and
  // free, until he's steered a way that he can go.
  spec is_among_thorns = (old @field).thorn_touching(old @wolf.pose.place, wolf_radius) is not none
  claim if old @is_resting and old @is_biting() {
    @is_resting
      and identical(@wolf.pose.place, old @wolf.pose.place)
      and @wool.suit == old @wool.suit
  }

  claim if not old @is_over() and old @biting_ticks_left == 1 { @is_resting }
  claim if old @is_resting
      and is_among_thorns
      and not (old self).gets_anywhere(limited(steering.heading, 1.0)) {
    @is_resting
      and identical(@wolf.pose.place, old @wolf.pose.place)
      and (old @wool.thread is not none or @wool.thread is none)
      and every side: Side { @wool.suit.kept(side) == (old @wool.suit).kept(side) }
  }

  // However gently he's steered, he gets nowhere among thorns without being caught.
  spec is_walking = not old @is_over() and not old @is_biting() and steering.heading != Vec.zero()
  claim if is_walking
      and is_among_thorns
      and distance(old @wolf.pose.place, @wolf.pose.place) > 0.0 {
    @wool.thread is not none or @wool.suit.total() == 0
  }

  // The pen stays where it is, and the gate counts the ticks for which everyone has been in it.
  claim identical(@field, old @field)
  claim old @is_over() or @ticks == old @ticks + 1
  claim old @is_over()
    or if every sheep in @flock { @field.pen.holds(sheep.pose.place) } {
      @ticks_all_in == old @ticks_all_in + 1
    } else {
      @ticks_all_in == 0
    }

  if @is_over() { return }

  // The gate's count is put aside while the sheep move, and goes on only if they're all still in.
  ticks_all_in = replace(edit @ticks_all_in, 0)
  @ticks += 1
  @darn()
  spec darned = @wool
  @move_wolf(if @is_biting() { Steering {} } else { steering })
  if @is_biting() {
    @biting_ticks_left -= 1
    if not @is_biting() {
      @wool.bite_thread()
      @is_resting = true
    }
  }

  spec scene = @scene()
  for number in 0..@flock.size {
    invariant @wool.has_only_unraveled_since(darned)
    invariant every i in number..@flock.size { identical(@flock[i], (old @flock)[i]) }

    // Each sheep that has had its turn steered by the flock as it stood just then.
    invariant every i in 0..number {
      scene.has_steered(i, (old @flock)[i], @flock[i], @flock[..i] + (old @flock)[i..])
    }

    @move_sheep(number)
  }

  if @head_count() == @flock.size { @ticks_all_in = ticks_all_in + 1 }
}

fn Pasture.darn(edit self) {
  ticks = (@ticks_darning else return) + 1
  if ticks % ticks_to_darn == 0 { @wool.darn(@chosen, @wolf.pose.place) }
  @ticks_darning = if @wool.suit.is_full(@chosen) { none } else { ticks }
}

fn Pasture.move_wolf(edit self, steering: Steering) {
  @wolf.steer(steering)
  before = @wolf.pose.place
  thorn = @field.thorn_touching(before, wolf_radius)

  // Steered against a barrier, he never quite stops sliding along it. That would pull on the thread
  // as he bites, and afterward a thorn would take it for a step, so he keeps quite still.
  if @is_resting and not @is_biting() {
    @is_resting = not @gets_anywhere(limited(steering.heading, 1.0))
  }

  if @is_resting and (@is_biting() or thorn is not none) {
    @wolf.velocity = Vec.zero()
    return
  }

  thorn_drag = if thorn is none { 1.0 } else { bramble_drag }
  drag = if @is_darning() { thorn_drag * darning_drag } else { thorn_drag }
  @wolf.pose.place = clear_of(@barriers, before + @wolf.velocity * drag * tick_seconds, wolf_radius)
  step = distance(before, @wolf.pose.place)
  @wolf.distance_walked += step

  // Thorns only catch a wolf who's on the move, so he can bite himself free among them. Any step
  // that he's steered to counts, but not the last of his drift to a halt, which never quite ends.
  is_on_the_move = if steering.heading == Vec.zero() { step > 0.2 } else { step > 0.0 }
  if thorn is some(place) {
    if is_on_the_move { @tangle_on(place) }
  } else {
    @wool.pull_to(@wolf.pose.place)
  }
}

// Among thorns the yarn comes away in loops, so each step there costs about three times as much.
fn Pasture.tangle_on(edit self, thorn: Vec) {
  // A thorn takes the side that's turned to it, and no other until that one is bare.
  spec caught = (old @wolf).pose.side_toward(thorn)
  claim @wool.suit.stitches(caught) == 0 or every side: Side {
    side == caught or @wool.suit.stitches(side) == (old @wool.suit).stitches(side)
  }

  claim @wool.thread is not none or @wool.suit.total() == 0

  wolf = @wolf.pose
  @snag(wolf.side_toward(thorn), wolf.place + direction(wolf.place, thorn) * wolf_radius)
  @wool.pull_to(wolf.place + from_angle(@wolf.distance_walked / 4.0) * 14.0)
}

fn Pasture.move_sheep(edit self, number: Int) {
  proved require @ticks_all_in == 0
  proved require 0 <= number < @flock.size

  claim @scene().has_steered(number, old @flock[number], @flock[number], old @flock)
  claim every i, other in old @flock { i == number or identical(@flock[i], other) }
  claim @wool.suit == old @wool.suit and @flock.size == old @flock.size
  claim @wool.has_only_unraveled_since(old @wool) and identical(@wool.thread, old @wool.thread)
  claim identical(self, Pasture { ..old self, flock: @flock, wool: @wool })

  var sheep = @flock[number]
  mood = @mood_of(sheep)
  sheep.steer(@wish_of(sheep, number))
  if mood == :following { sheep.look_along(@wolf.pose.place - sheep.pose.place) }

  (before, radius) = (sheep.pose.place, sheep.breed.radius)
  wolf_body = Capsule { from: @wolf.pose.place, to: @wolf.pose.place, radius: wolf_radius }
  shoved = wolf_body.push_out(before + sheep.velocity * tick_seconds, radius)
  free = before + limited(shoved - before, longest_step)
  fenced = @wool.hold_back(free, radius)
  if fenced != free {
    @wool.strain(fenced, wear_rate(mood) * sheep.breed.weight * tick_seconds)
  }

  // In a tangle, one strand can push a sheep over another, and then it stays where it is.
  after = clear_of(@barriers, before + limited(fenced - before, longest_step), radius)
  if not @wool.bars(before, after) { sheep.pose.place = after }
  @flock[number] = sheep
}

// The velocity that a sheep would choose, if nothing were in its way.
fn Pasture.wish_of(self, sheep: Sheep, number: Int) -> Vec {
  claim if not @wolf.pose.is_seen_from(sheep.pose.place)
      and @scene().spot_heard_by(number) is some(spot) {
    identical(result, sheep.answer(spot) + sheep.jostle(@flock))
  } else {
    identical(result, @own_wish_of(sheep, number))
  }

  // A sheep believes its eyes before its ears, so a call only moves one that can't see him.
  if @call_to(number) is some(spot) and @mood_of(sheep) == :grazing {
    sheep.answer(spot) + sheep.jostle(@flock)
  } else {
    @own_wish_of(sheep, number)
  }
}

// Its wish when it isn't answering a call.
fn Pasture.own_wish_of(self, sheep: Sheep, number: Int) -> Vec {
  spec sees_him = @wolf.pose.is_seen_from(sheep.pose.place)
  claim if sees_him { identical(result, @scene().wish_in_sight(sheep, @flock)) }

  // Only other sheep and the boundary wall can take its mind off him.
  spec is_undisturbed =
    sheep.has_room_in(@flock) and (sheep.is_in_the_open() or @field.pen.holds(sheep.pose.place))
  claim if sees_him and is_undisturbed {
    answers_the_seen_side(result, sheep.pose.place, @wolf.pose, @wool.suit)
  }

  (place, mood) = (sheep.pose.place, @mood_of(sheep))
  is_penned = @field.pen.holds(place)
  own_way = if mood != :grazing {
    sheep.urge(@wolf.pose, @wool.suit)
  } else if is_penned and distance(place, @field.pen.trough()) > 70.0 {
    direction(place, @field.pen.trough()) * 30.0
  } else {
    amble(number, F64(@ticks) * tick_seconds)
  }

  // Fear comes first, so the flock and the boundary can bend a sheep's flight but never turn it
  // round.
  shyness = if is_penned { Vec.zero() } else { sheep.shy_from_boundary() }
  swerve = match mood {
    :grazing => shyness
    :following => Vec.zero()
    :fleeing => limited(sheep.lean_toward(@flock) + shyness, own_way.length() / 2.0)
  }

  proof if sees_him and is_undisturbed {
    prove sheep.lean_toward(@flock) + shyness == Vec.zero()
    prove not (own_way.length() / 2.0 < 0.0)
    adding_zeros_keeps_the_way(own_way, sheep.jostle(@flock), swerve)
  }

  own_way + sheep.jostle(@flock) + swerve
}

// A sheep that can't see him wants the same, wherever else he is and whatever he's wearing.
pub proof fn out_of_sight_is_out_of_mind(one: Pasture, other: Pasture, sheep: Sheep, number: Int) {
  require identical(other, Pasture { ..one, wolf: other.wolf, wool: other.wool })
  require not one.wolf.pose.is_seen_from(sheep.pose.place)
  require not other.wolf.pose.is_seen_from(sheep.pose.place)

  claim identical(one.wish_of(sheep, number), other.wish_of(sheep, number))
}

// A sheep wants just what it would with no bleat if it didn't hear him, if that was more than three
// seconds ago, or if it can see him.
pub proof fn a_bleat_moves_only_the_called(called: Pasture, quiet: Pasture, number: Int) {
  require identical(quiet, Pasture { ..called, last_bleat: none })
  require 0 <= number < called.flock.size

  spec sheep = called.flock[number]
  claim if called.scene().spot_heard_by(number) is none
      or called.wolf.pose.is_seen_from(sheep.pose.place) {
    identical(called.wish_of(sheep, number), quiet.wish_of(sheep, number))
  }
}
