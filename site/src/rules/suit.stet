// The sheep suit, which is knitted in four panels, one for each side of the wolf.
import json { Json }

pub const stitches_per_side = 50
pub const original_stitches = 200

pub table Side | label: Str {
  face         | "Hood"
  left         | "Left flank"
  right        | "Right flank"
  rump         | "Rump"
}

pub type Stitches = Int where 0 <= it <= stitches_per_side

// How many of each side's stitches have been off the suit, and were sewn back on.
pub data Darns { face: Stitches = 0, left: Stitches = 0, right: Stitches = 0, rump: Stitches = 0 }
pub Darns is Json

// A side's number is all that he wears there, darns included, which is what a sheep goes by.
pub data Suit {
  face: Stitches = stitches_per_side,
  left: Stitches = stitches_per_side,
  right: Stitches = stitches_per_side,
  rump: Stitches = stitches_per_side,
  darns: Darns = Darns {},
} where darns.face <= face and darns.left <= left and darns.right <= right and darns.rump <= rump

pub Suit is Json

pub fn Suit.stitches(self, side: Side) -> Stitches {
  match side {
    :face => @face
    :left => @left
    :right => @right
    :rump => @rump
  }
}

pub fn Suit.total(self) -> Int {
  claim result == @stitches(:face) + @stitches(:left) + @stitches(:right) + @stitches(:rump)

  @face + @left + @right + @rump
}

pub fn Suit.darned(self, side: Side) -> Stitches {
  match side {
    :face => @darns.face
    :left => @darns.left
    :right => @darns.right
    :rump => @darns.rump
  }
}

// The stitches that have never left the suit, which are what the farmer goes by.
pub fn Suit.kept(self, side: Side) -> Stitches { @stitches(side) - @darned(side) }

pub fn Suit.total_darned(self) -> Int {
  claim result == @darned(:face) + @darned(:left) + @darned(:right) + @darned(:rump)

  @darns.face + @darns.left + @darns.right + @darns.rump
}

pub fn Suit.total_kept(self) -> Int {
  claim result == @kept(:face) + @kept(:left) + @kept(:right) + @kept(:rump)

  @total() - @total_darned()
}

pub fn Suit.is_full(self, side: Side) -> Bool { @stitches(side) == stitches_per_side }

// A side passes for a sheep while it has more wool than wolf.
pub fn is_enough_wool(stitches: Int) -> Bool { stitches > stitches_per_side / 2 }

pub fn Suit.is_woolly(self, side: Side) -> Bool {
  claim result == (@stitches(side) > stitches_per_side - @stitches(side))

  is_enough_wool(@stitches(side))
}

// The side that a pull on `caught` unravels. Once that one is bare the run goes on through the rest
// of the suit from the back, so the hood is the last to go.
pub fn Suit.side_to_unravel(self, caught: Side) -> Side? {
  claim (result is none) == (@total() == 0)
  claim if result is some(side) { @stitches(side) > 0 }
  claim if @stitches(caught) > 0 { result == caught }

  if @stitches(caught) > 0 { return caught }
  if @rump > 0 { return :rump }
  if @left > 0 { return :left }
  if @right > 0 { return :right }
  if @face > 0 { return :face }
  none
}

// A side's darned stitches come out before its kept ones.
pub fn Suit.drop_stitch(edit self, side: Side) {
  proved require @stitches(side) > 0
  claim @stitches(side) == old @stitches(side) - 1
  claim @kept(side) == min(old @kept(side), @stitches(side))
  claim @is_the_same_apart_from(side, old self)

  @set_side(side, @stitches(side) - 1, max(0, @darned(side) - 1))
}

pub fn Suit.darn_stitch(edit self, side: Side) {
  proved require not @is_full(side)
  claim @darned(side) == old @darned(side) + 1 and @kept(side) == old @kept(side)
  claim @is_the_same_apart_from(side, old self)

  @set_side(side, @stitches(side) + 1, @darned(side) + 1)
}

pub spec fn Suit.is_the_same_apart_from(self, side: Side, before: Suit) -> Bool {
  every other: Side {
    other == side
      or (@stitches(other) == before.stitches(other) and @darned(other) == before.darned(other))
  }
}

fn Suit.set_side(edit self, side: Side, stitches: Stitches, darned: Stitches) {
  self = match side {
    :face => Suit { ..self, face: stitches, darns: Darns { ..@darns, face: darned } }
    :left => Suit { ..self, left: stitches, darns: Darns { ..@darns, left: darned } }
    :right => Suit { ..self, right: stitches, darns: Darns { ..@darns, right: darned } }
    :rump => Suit { ..self, rump: stitches, darns: Darns { ..@darns, rump: darned } }
  }
}
