import ./geometry { vec }
import ./helpers { east, pull_out }
import ./suit { Darns }

fn snagged(side: Side) -> Wool {
  var wool = Wool()
  wool.snag(side, vec(0.0, 0.0))
  wool
}

test "nothing unravels until a thorn catches it" {
  var wool = Wool()
  wool.pull_to(vec(500.0, 0.0))
  expect wool.suit.total() == 200 and wool.ground.is_empty()
}

test "the side that's caught gives one stitch for each length of yarn" {
  var wool = snagged(:left)
  wool.pull_to(vec(83.0, 0.0))
  expect wool.suit == Suit { left: 40 }
  expect wool.ground.size == 10
  expect wool.ground[9] == Stitch { from: vec(72.0, 0.0), to: vec(80.0, 0.0), number: 9 }
}

test "a side looks woolly with 26 of its 50 stitches, and shows wolf with 25" {
  expect Suit { rump: 26 }.is_woolly(:rump)
  expect not Suit { rump: 25 }.is_woolly(:rump)
}

test "the run goes on from a bare side, and takes the hood last" {
  var wool = snagged(:right)
  wool.pull_to(vec(480.0, 0.0))
  expect wool.suit == Suit { right: 0, rump: 40 }
  wool.pull_to(vec(1280.0, 0.0))
  expect wool.suit == Suit { face: 40, left: 0, right: 0, rump: 0 }
  wool.pull_to(vec(5000.0, 0.0))
  expect wool.suit.total() == 0 and wool.ground.size == 200 and wool.thread is none
}

test "a second thorn moves the thread to its side, and leaves no gap in the yarn" {
  var wool = snagged(:face)
  wool.pull_to(vec(16.0, 0.0))
  wool.snag(:rump, vec(300.0, 300.0))
  wool.pull_to(vec(40.0, 0.0))
  expect wool.suit == Suit { face: 48, rump: 47 }
  expect wool.ground[2].from == wool.ground[1].to
}

test "a bitten thread stops running" {
  var wool = snagged(:rump)
  wool.pull_to(vec(40.0, 0.0))
  wool.bite_thread()
  wool.pull_to(vec(400.0, 0.0))
  expect wool.suit == Suit { rump: 45 }
}

test "yarn snaps only near the strain, and stays on the ground" {
  var wool = snagged(:rump)
  wool.pull_to(vec(400.0, 0.0))
  wool.strain(vec(200.0, 0.0), 0.5)
  expect not wool.ground.any(stitch => stitch.is_snapped())
  wool.strain(vec(200.0, 0.0), 0.5)
  expect wool.ground.count(stitch => stitch.is_snapped()) == 6
  expect wool.ground.size == 50
}

// A side's first `count` stitches, laid east from 0, so that their middles are at 4, 12, 20 and on.
fn laid_east(side: Side, count: Int) -> Wool {
  var wool = Wool()
  pull_out(edit wool, side, count, vec(0.0, 0.0), east)
  wool
}

fn middles(wool: Wool) -> List<F64> {
  wool.ground.map(stitch => (stitch.from.x + stitch.to.x) / 2.0)
}

test "he darns with the nearest stitch, or the later of two that tie, whichever side it came from" {
  var wool = laid_east(:left, 5)
  pull_out(edit wool, :rump, 2, vec(500.0, 0.0), east)
  wool.darn(:rump, vec(11.0, 3.0))
  expect middles(wool) == [4.0, 20.0, 28.0, 36.0, 504.0, 512.0]
  wool.darn(:rump, vec(24.0, 3.0))
  expect middles(wool) == [4.0, 20.0, 36.0, 504.0, 512.0]
  expect wool.suit == Suit { left: 45, darns: Darns { rump: 2 } }
}

test "he reaches a stitch whose middle is 40 away, and no further" {
  var wool = laid_east(:rump, 1)
  wool.darn(:rump, vec(44.01, 0.0))
  expect wool.suit == Suit { rump: 49 }
  wool.darn(:rump, vec(44.0, 0.0))
  expect wool.suit == Suit { darns: Darns { rump: 1 } } and wool.ground.is_empty()
}

test "a thread pulls out a side's darned stitches before its kept ones" {
  var wool = laid_east(:left, 30)
  for i in 0..30 { wool.darn(:left, vec(F64(i) * 8.0, 0.0)) }
  expect (wool.suit.kept(:left), wool.suit.darned(:left)) == (20, 30)
  wool.snag(:left, vec(0.0, 0.0))
  wool.pull_to(vec(81.0, 0.0))
  expect (wool.suit.kept(:left), wool.suit.darned(:left)) == (20, 20)
  wool.pull_to(vec(281.0, 0.0))
  expect (wool.suit.kept(:left), wool.suit.darned(:left)) == (15, 0)
}

test "worn yarn can be darned with, and is as good as new when it's laid again" {
  var wool = laid_east(:rump, 1)
  wool.strain(vec(4.0, 0.0), 0.99)
  wool.darn(:rump, vec(0.0, 0.0))
  expect wool.ground.is_empty()
  wool.snag(:rump, vec(0.0, 0.0))
  wool.pull_to(vec(9.0, 0.0))
  expect wool.ground.map(stitch => stitch.wear) == [0.0] and wool.suit == Suit { rump: 49 }
}
