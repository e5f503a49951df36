// How a sheep makes up its mind where to go. Speeds are in units a second.
import ./clock { tick_seconds }
import ./field { boundary, height, width }
import ./geometry {
  Vec, direction, distance, from_angle, is_on_map, limited, runs_along, scaling_keeps_the_way, vec,
}
import ./sight { Mood, Pose, mood_at, reaction, sight_range }
import ./suit { Suit }

// Every breed follows wool and flees wolf. They differ in how fast, and in how hard they are on
// yarn.
pub table Breed | radius: F64 | following_speed: F64 | fleeing_speed: F64 | weight: F64 {
  ewe           | 13.0        | 104.0                | 128.0              | 1.0
  lamb          | 10.0        | 128.0                | 160.0              | 0.4
  ram           | 15.0        | 32.0                 | 132.0              | 4.0
}

// A follower stops this far from the wolf.
const polite_distance = 52.0
const ambling_speed = 13.0
const wall_shyness_range = 62.0

pub data Sheep { pose: Pose, breed: Breed = :ewe, velocity: Vec = Vec.zero() }

// The rule of the game, said of a velocity. A sheep that sees wolf runs straight away from him. One
// that sees wool never backs away, and comes straight to him unless it's already at his heels.
pub spec fn answers_the_seen_side(velocity: Vec, place: Vec, wolf: Pose, suit: Suit) -> Bool {
  gap = (wolf.place - place).length()
  if not (is_on_map(place) and is_on_map(wolf.place) and 1.0 <= gap <= 189.99) { return true }
  if suit.stitches(wolf.side_toward(place)) <= 25 {
    runs_along(velocity, place - wolf.place, 40.0)
  } else {
    runs_along(velocity, wolf.place - place, slowest_following(gap))
  }
}

spec fn slowest_following(gap: F64) -> F64 {
  if gap >= 82.0 { 30.0 } else if gap >= 55.0 { 3.0 } else { 0.0 }
}

fn Sheep.following_pace(self, gap: F64) -> F64 {
  @breed.following_speed * ((gap - polite_distance) / 30.0).clamp(0.0, 1.0)
}

// The velocity that the sight of the wolf gives it, which is none if it can't see him.
pub fn Sheep.urge(self, wolf: Pose, suit: Suit) -> Vec {
  claim answers_the_seen_side(result, @pose.place, wolf, suit)
  claim if not wolf.is_seen_from(@pose.place) { result == Vec.zero() }

  gap = distance(@pose.place, wolf.place)
  speed = match mood_at(@pose.place, wolf, suit) {
    :following => @following_pace(gap)
    :fleeing => @breed.fleeing_speed * (1.35 - gap / sight_range).clamp(0.0, 1.0)
    :grazing => 0.0
  }

  proof if is_on_map(@pose.place) and is_on_map(wolf.place) and 1.0 <= gap <= 189.99 {
    prove wolf.is_seen_from(@pose.place)
    if suit.is_woolly(wolf.side_toward(@pose.place)) {
      scaling_keeps_the_way(wolf.place - @pose.place, speed, slowest_following(gap))
    } else {
      scaling_keeps_the_way(@pose.place - wolf.place, speed, 40.0)
    }
  }

  reaction(@pose.place, wolf, suit).normalize_or_zero() * speed
}

// The velocity that a call to `spot` gives it.
pub fn Sheep.answer(self, spot: Vec) -> Vec {
  spec way = spot - @pose.place
  spec is_measurable = is_on_map(@pose.place) and is_on_map(spot) and way.length() >= 1.0
  claim if is_measurable { runs_along(result, way, slowest_following(way.length())) }

  speed = @following_pace(distance(@pose.place, spot))
  proof if is_measurable {
    scaling_keeps_the_way(way, speed, slowest_following(way.length()))
  }

  direction(@pose.place, spot) * speed
}

// A grazing sheep ambles a few steps now and then. Each one's number gives it its own habits.
pub fn amble(number: Int, seconds: F64) -> Vec {
  phase = seconds * 0.23 + F64(number) * 0.37
  if phase - phase.floor() > 0.4 { return Vec.zero() }
  from_angle(phase.floor() * 2.4 + F64(number) * 1.9) * ambling_speed
}

// Whether every other sheep is too far off to matter. The flock includes this one.
pub spec fn Sheep.has_room_in(self, flock: [Sheep]) -> Bool {
  is_on_map(@pose.place) and every other in flock {
    identical(other.pose.place, @pose.place)
      or 161.0 <= distance(other.pose.place, @pose.place) <= 6000.0
  }
}

// The way from another sheep to this one, and how much grass there is between their fleeces.
fn Sheep.parting_from(self, other: Sheep) -> (Vec, F64) {
  claim if 161.0 <= distance(other.pose.place, @pose.place) <= 6000.0 { result.1 >= 130.0 }
  claim if is_on_map(@pose.place) and identical(other.pose.place, @pose.place) {
    result.0 == Vec.zero() and -31.0 <= result.1 <= 0.0
  }

  prove 10.0 <= @breed.radius <= 15.0 and 10.0 <= other.breed.radius <= 15.0
  gap = distance(other.pose.place, @pose.place) - @breed.radius - other.breed.radius
  (direction(other.pose.place, @pose.place), gap)
}

// Sheep don't like to be pressed together.
pub fn Sheep.jostle(self, flock: [Sheep]) -> Vec {
  claim if @has_room_in(flock) { result == Vec.zero() }

  var apart = Vec.zero()
  for other in flock {
    (away, gap) = @parting_from(other)
    if gap < 6.0 { apart += away * (6.0 - gap) * 11.0 }
  }

  apart
}

// A sheep that's running would rather be with the others.
pub fn Sheep.lean_toward(self, flock: [Sheep]) -> Vec {
  claim if @has_room_in(flock) { result == Vec.zero() }

  var together = Vec.zero()
  for other in flock {
    (away, gap) = @parting_from(other)
    if 14.0 < gap < 130.0 { together -= away * 9.0 }
  }

  limited(together, 24.0)
}

pub spec fn Sheep.is_in_the_open(self) -> Bool {
  80.0 <= @pose.place.x <= 880.0 and 80.0 <= @pose.place.y <= 520.0
}

// It keeps off the boundary wall when it can, which leaves a wolf room to get behind it.
pub fn Sheep.shy_from_boundary(self) -> Vec {
  claim if @is_in_the_open() { result == Vec.zero() }

  (x, y) = (@pose.place.x, @pose.place.y)
  vec(shyness(x) - shyness(width - x), shyness(y) - shyness(height - y))
}

fn shyness(from_edge: F64) -> F64 { max(0.0, boundary + wall_shyness_range - from_edge) * 1.1 }

// Its velocity after one tick of wanting another: about a ninth of the way there.
pub spec fn Sheep.eased_toward(self, wanted: Vec) -> Vec {
  @velocity.mix(limited(wanted, @breed.fleeing_speed), 7.0 * tick_seconds)
}

// Eases toward the velocity that it wants, and turns to face the way that it's going.
pub fn Sheep.steer(edit self, wanted: Vec) {
  claim identical(@velocity, (old self).eased_toward(wanted))

  @velocity = @velocity.mix(limited(wanted, @breed.fleeing_speed), 7.0 * tick_seconds)
  if @velocity.length() > 8.0 { @look_along(@velocity) }
}

pub fn Sheep.look_along(edit self, way: Vec) {
  angle = @pose.facing.cross(way).atan2(@pose.facing.dot(way))
  @pose.facing = @pose.facing.rotate(from_angle(angle * 0.14)).normalize_or_zero()
}
