// All of the wolf's wool: what he still wears, and what has been pulled out onto the ground.
import ./geometry { Capsule, Vec, direction, distance, is_on_map, squared_gap, vec }
import ./suit { Side, Suit, original_stitches }

// How much yarn one stitch makes when it's pulled straight.
pub const stitch_length = 8.0

// A sheep that leans on the yarn wears all of it that's this near, so it makes a gap that it fits.
const strain_reach = 26.0

// He can darn with a stitch whose middle is this near to his own.
pub const darning_reach = 40.0

// One stitch's worth of yarn on the ground. It's a fence until its wear reaches 1, and it snaps.
// Its number is one more than the stitch's before it, and stays the same when others are picked up.
pub data Stitch { from: Vec, to: Vec, number: Int, wear: F64 = 0.0 }

pub fn Stitch.is_snapped(self) -> Bool { @wear >= 1.0 }

// How far its middle is from `place`.
fn Stitch.gap_to(self, place: Vec) -> F64 {
  claim if is_on_map(@from) and is_on_map(@to) and is_on_map(place) {
    middle = vec((@from.x + @to.x) / 2.0, (@from.y + @to.y) / 2.0)
    (result - squared_gap(middle, place).sqrt()).abs() <= 0.001
  }

  distance(@from.mix(@to, 0.5), place)
}

spec fn Stitch.is_usable_from(self, place: Vec) -> Bool {
  not (@wear >= 1.0) and @gap_to(place) <= 40.0
}

// Whether a step would go over this stitch or onto it. One that starts on its line is stepping off.
fn Stitch.bars(self, from: Vec, to: Vec) -> Bool {
  (yarn, step) = (@to - @from, to - from)
  (side_before, side_after) = (yarn.cross(from - @from), yarn.cross(to - @from))
  side_before != 0.0
    and side_before * side_after <= 0.0
    and step.cross(@from - from) * step.cross(@to - from) <= 0.0
}

// The yarn that still joins the suit to the ground, where it has been laid as far as `end`.
pub data Thread { side: Side, end: Vec }

// Only this file can change these fields, so nothing else can lose a stitch or make one up.
pub type Wool {
  pub readonly suit: Suit,
  pub readonly ground: List<Stitch>,
  pub readonly thread: Thread?,
}
  claim @suit.total() + @ground.size == original_stitches

// No stitch has gone back on the suit, and none on the ground has been moved, picked up or mended.
// Each side has lost its darned stitches before any that it had kept.
pub spec fn Wool.has_only_unraveled_since(self, before: Wool) -> Bool {
  (every side: Side { @suit.stitches(side) <= before.suit.stitches(side) })
    and (every side: Side {
      @suit.kept(side) == min(before.suit.kept(side), @suit.stitches(side))
    })
    and @ground.size >= before.ground.size
    and every i, laid in before.ground {
      identical(@ground[i].from, laid.from)
        and identical(@ground[i].to, laid.to)
        and (not laid.is_snapped() or @ground[i].is_snapped())
    }
}

// Just the one stitch has left the ground, and it's now a darned stitch of `side`.
pub spec fn Wool.is_darned_from(self, before: Wool, taken: Int, side: Side) -> Bool {
  0 <= taken < before.ground.size
    and identical(@ground[..], before.ground[..taken] + before.ground[taken + 1..])
    and @suit.darned(side) == before.suit.darned(side) + 1
    and @suit.kept(side) == before.suit.kept(side)
    and @suit.is_the_same_apart_from(side, before.suit)
    and identical(@thread, before.thread)
}

pub fn Wool.new() -> Wool {
  claim result.ground.is_empty() and result.thread is none

  Wool { suit: Suit {}, ground: [], thread: none }
}

// A thorn catches one side. If a thread is already running, it now runs from that side.
pub fn Wool.snag(edit self, side: Side, thorn: Vec) {
  claim @suit == old @suit
  claim if @suit.stitches(side) > 0 { @thread?.side == side }

  caught = @suit.side_to_unravel(side) else return
  @thread = Thread { side: caught, end: @thread?.end else thorn }
}

pub fn Wool.bite_thread(edit self) {
  claim @suit == old @suit and @thread is none

  @thread = none
}

// Lays yarn, a stitch at a time, until the thread reaches `place` or the suit has run out.
pub fn Wool.pull_to(edit self, place: Vec) {
  claim if old @thread is none { identical(self, old self) }
  claim @has_only_unraveled_since(old self)

  // A thread runs until it's bitten or there's no suit left, and it keeps up with him.
  claim if old @thread is not none { @thread is not none or @suit.total() == 0 }
  claim if @thread is some(thread) { not (distance(thread.end, place) >= 8.0) }

  // The other sides lose nothing until the one that was caught is bare.
  claim if old @thread is some(caught) and @suit.stitches(caught.side) > 0 {
    every side: Side {
      side == caught.side or @suit.stitches(side) == (old @suit).stitches(side)
    }
  }

  while @thread is some(thread) and distance(thread.end, place) >= stitch_length {
    invariant if old @thread is some(caught) and @suit.stitches(caught.side) > 0 {
      @thread?.side == caught.side and every side: Side {
        side == caught.side or @suit.stitches(side) == (old @suit).stitches(side)
      }
    }

    @lay_stitch_toward(place)
  }
}

// Lays one side's yarn along a path, as far as it goes.
pub fn Wool.unravel_along(edit self, side: Side, path: [Vec]) {
  for place in path {
    if @suit.stitches(side) > 0 { @snag(side, place) }
    while @thread is some(thread)
        and thread.side == side
        and distance(thread.end, place) >= stitch_length {
      @lay_stitch_toward(place)
    }
  }

  @bite_thread()
}

fn Wool.lay_stitch_toward(edit self, place: Vec) {
  thread = @thread else return
  side = @suit.side_to_unravel(thread.side) else return @bite_thread()
  to = thread.end + direction(thread.end, place) * stitch_length
  @suit.drop_stitch(side)
  @ground.push(Stitch { from: thread.end, to, number: (@ground.last()?.number else -1) + 1 })
  @thread = @suit.side_to_unravel(side).map(next => Thread { side: next, end: to })
}

// Which stitch of the ground he'd pick up from `place`: the nearest in reach that hasn't snapped,
// or the latest laid of those that tie.
pub fn Wool.stitch_to_darn(self, place: Vec) -> Int? {
  claim (result is none) == every stitch in @ground { not stitch.is_usable_from(place) }
  claim if result is some(taken) {
    0 <= taken < @ground.size and @ground[taken].is_usable_from(place)
  }

  claim if result is some(taken) {
    every i, other in @ground {
      (gap, other_gap) = (@ground[taken].gap_to(place), other.gap_to(place))
      not other.is_usable_from(place) or gap < other_gap or (gap == other_gap and taken >= i)
    }
  }

  var nearest: Int? = none, least_gap = darning_reach
  for i, stitch in @ground {
    invariant if nearest is some(best) {
      0 <= best < i
        and @ground[best].is_usable_from(place)
        and identical(least_gap, @ground[best].gap_to(place))
    } else {
      identical(least_gap, 40.0)
    }

    // Each usable stitch so far is further off than the best, or as near and laid no later.
    invariant every j in 0..i {
      other_gap = @ground[j].gap_to(place)
      not @ground[j].is_usable_from(place)
        or (nearest is some(best)
          and (least_gap < other_gap or (least_gap == other_gap and best >= j)))
    }

    gap = stitch.gap_to(place)
    if gap <= least_gap and not stitch.is_snapped() {
      nearest = i
      least_gap = gap
    }
  }

  nearest
}

// Sews one stitch of the ground onto a side, if there's one that he can use from `place`.
pub fn Wool.darn(edit self, side: Side, place: Vec) {
  proved require not @suit.is_full(side)

  claim if (old self).stitch_to_darn(place) is some(taken) {
    @is_darned_from(old self, taken, side)
  } else {
    identical(self, old self)
  }

  taken = @stitch_to_darn(place) else return
  _ = @ground.remove(taken)
  @suit.darn_stitch(side)
}

// Where the yarn leaves a sheep that tries to stand at `place`.
pub fn Wool.hold_back(self, place: Vec, radius: F64) -> Vec {
  // Yarn that has snapped is no fence.
  claim if every stitch in @ground { stitch.wear >= 1.0 } { identical(result, place) }

  var held = place
  for stitch in @ground {
    is_near = (stitch.to - held).length_squared() < (radius + stitch_length).powi(2)
    if is_near and not stitch.is_snapped() {
      held = Capsule { from: stitch.from, to: stitch.to, radius: 0.0 }.push_out(held, radius)
    }
  }

  held
}

// Whether any yarn that's still a fence lies across a step.
pub fn Wool.bars(self, from: Vec, to: Vec) -> Bool {
  claim if every stitch in @ground { stitch.wear >= 1.0 } { not result }

  @ground.any(stitch => not stitch.is_snapped() and stitch.bars(from, to))
}

// Wears the yarn around `place`. Yarn that has snapped still lies on the ground, and still counts.
pub fn Wool.strain(edit self, place: Vec, wear: F64) {
  proved require 0.0 <= wear <= 1.0

  claim @suit == old @suit and @has_only_unraveled_since(old self)

  for edit stitch in @ground {
    if stitch.gap_to(place) < strain_reach { stitch.wear += wear }
  }
}
