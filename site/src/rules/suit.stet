// The sheep suit, which is knitted in four panels, one for each side of the wolf.
import json { Json }

pub const stitches_per_side = 50
pub const original_stitches = 200

pub table Side | label: Str {
  face         | "Hood"
  left         | "Left flank"
  right        | "Right flank"
  rump         | "Rump"
}

pub type Stitches = Int where 0 <= it <= stitches_per_side

pub data Suit {
  face: Stitches = stitches_per_side,
  left: Stitches = stitches_per_side,
  right: Stitches = stitches_per_side,
  rump: Stitches = stitches_per_side,
}

pub Suit is Json

pub fn Suit.stitches(self, side: Side) -> Stitches {
  match side {
    :face => @face
    :left => @left
    :right => @right
    :rump => @rump
  }
}

pub fn Suit.total(self) -> Int {
  claim result == @stitches(:face) + @stitches(:left) + @stitches(:right) + @stitches(:rump)

  @face + @left + @right + @rump
}

// A side passes for a sheep while it has more wool than wolf.
pub fn Suit.is_woolly(self, side: Side) -> Bool {
  claim result == (@stitches(side) > stitches_per_side - @stitches(side))

  @stitches(side) > stitches_per_side / 2
}

// The side that a pull on `caught` unravels. Once that one is bare the run goes on through the rest
// of the suit from the back, so the hood is the last to go.
pub fn Suit.side_to_unravel(self, caught: Side) -> Side? {
  claim (result is none) == (@total() == 0)
  claim if result is some(side) { @stitches(side) > 0 }
  claim if @stitches(caught) > 0 { result == caught }

  if @stitches(caught) > 0 { return caught }
  if @rump > 0 { return :rump }
  if @left > 0 { return :left }
  if @right > 0 { return :right }
  if @face > 0 { return :face }
  none
}

pub fn Suit.drop_stitch(edit self, side: Side) {
  proved require @stitches(side) > 0
  claim @stitches(side) == old @stitches(side) - 1
  claim every other: Side {
    other == side or @stitches(other) == (old self).stitches(other)
  }

  match side {
    :face => @face -= 1
    :left => @left -= 1
    :right => @right -= 1
    :rump => @rump -= 1
  }
}
