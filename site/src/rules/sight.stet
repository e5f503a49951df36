// What a sheep sees of the wolf, and which way that sends it.
import ./geometry { Vec, is_on_map, squared_gap, vec }
import ./suit { Side, Suit }

pub const sight_range = 190.0

// Where an animal stands, and the way that it faces, which has a length of 1.
pub data Pose { place: Vec, facing: Vec }

pub type Mood = grazing | following | fleeing

// The ground around the wolf is cut along its diagonals into four quarters, one for each side. A
// place that's just on a diagonal sees his face or his rump.
pub fn Pose.side_toward(self, place: Vec) -> Side {
  offset = place - @place
  quarter(ahead: @facing.dot(offset), to_right: @facing.cross(offset))
}

// A sheep sees the side of him that's nearest to it.
pub proof fn the_nearest_side_is_seen(wolf: Pose, place: Vec, other: Side) {
  require is_on_map(wolf.place), is_on_map(place)
  require wolf.facing.x.abs() <= 1.001, wolf.facing.y.abs() <= 1.001

  spec seen = wolf.side_toward(place)
  claim squared_gap(place, beside(wolf, seen)) <= squared_gap(place, beside(wolf, other)) + 0.001
}

// One step out from one of his sides. When he faces east, his left is to the north.
spec fn beside(wolf: Pose, side: Side) -> Vec {
  (x, y, east, south) = (wolf.place.x, wolf.place.y, wolf.facing.x, wolf.facing.y)
  match side {
    :face => vec(x + east, y + south)
    :rump => vec(x - east, y - south)
    :left => vec(x + south, y - east)
    :right => vec(x - south, y + east)
  }
}

fn quarter(ahead: F64, to_right: F64) -> Side {
  claim if ahead > to_right.abs() { result == :face }
  claim if -ahead > to_right.abs() { result == :rump }
  claim if to_right > ahead.abs() { result == :right }
  claim if -to_right > ahead.abs() { result == :left }

  if ahead.abs() >= to_right.abs() {
    if ahead >= 0.0 { :face } else { :rump }
  } else {
    if to_right > 0.0 { :right } else { :left }
  }
}

pub fn Pose.is_seen_from(self, place: Vec) -> Bool {
  // The range is written out, so that a slip in the constant can't change the claim.
  claim if is_on_map(@place) and is_on_map(place) {
    gap = squared_gap(place, @place).sqrt()
    if result { gap <= 190.001 } else { gap >= 189.999 }
  }

  (place - @place).length_squared() <= sight_range * sight_range
}

pub fn mood_at(place: Vec, wolf: Pose, suit: Suit) -> Mood {
  claim (result == :grazing) == not wolf.is_seen_from(place)
  claim if result == :following { suit.is_woolly(wolf.side_toward(place)) }
  claim if result == :fleeing { not suit.is_woolly(wolf.side_toward(place)) }

  // A whole suit frightens nobody, darned or not, and nobody follows a naked wolf.
  claim if suit.total() == 200 { result != :fleeing }
  claim if suit.total() == 0 { result != :following }

  if not wolf.is_seen_from(place) { return :grazing }
  if suit.is_woolly(wolf.side_toward(place)) { :following } else { :fleeing }
}

// The three sides that a sheep can't see make no difference to it.
pub proof fn only_the_seen_side_matters(place: Vec, wolf: Pose, one: Suit, other: Suit) {
  spec seen = wolf.side_toward(place)
  claim if one.stitches(seen) == other.stitches(seen) {
    mood_at(place, wolf, one) == mood_at(place, wolf, other)
  }
}

// The way that a sheep at `place` wants to go because of the wolf.
pub fn reaction(place: Vec, wolf: Pose, suit: Suit) -> Vec {
  spec is_woolly = suit.is_woolly(wolf.side_toward(place))
  claim if wolf.is_seen_from(place) and is_woolly { identical(result, wolf.place - place) }
  claim if wolf.is_seen_from(place) and not is_woolly { identical(result, place - wolf.place) }
  claim if not wolf.is_seen_from(place) { result == Vec.zero() }

  match mood_at(place, wolf, suit) {
    :following => wolf.place - place
    :fleeing => place - wolf.place
    :grazing => Vec.zero()
  }
}
