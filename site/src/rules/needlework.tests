// Unpicking and darning, played on the week's own fields.
import ./geometry { Vec, distance, vec }
import ./pasture { Pasture }
import ./suit { Suit }
import ./week { Day }
import ./wolf { Steering }

const east = vec(1.0, 0.0)

fn Pasture.run(edit self, heading: Vec, ticks: Int) {
  for _ in 0..ticks { @tick(Steering { heading }) }
}

// He slows down as he gets near, and comes to rest there.
fn Pasture.go_to(edit self, x: F64, y: F64) {
  goal = vec(x, y)
  while distance(@wolf.pose.place, goal) > 0.5 and not @is_over() {
    @run((goal - @wolf.pose.place) / 40.0, 1)
  }

  @run(Vec.zero(), 30)
}

fn Pasture.bite_through(edit self) {
  @start_biting()
  @run(Vec.zero(), 40)
}

fn fence_on_monday() -> Pasture {
  var pasture = Day.monday.job().begin()
  pasture.choose(:left)
  pasture.unpick()
  pasture.go_to(334.0, 300.0)
  pasture.bite_through()
  pasture
}

test "each try begins with the rump chosen" (day: Day) { expect day.job().begin().chosen == :rump }

test "he unpicks his left flank into a fence that starts where he stood" {
  pasture = fence_on_monday()
  fence = pasture.wool.ground
  expect pasture.wool.suit == Suit { left: 20 } and not pasture.wool.suit.is_woolly(:left)
  expect fence.size == 30
    and fence[0].from == vec(90.0, 300.0)
    and fence[29].to == vec(330.0, 300.0)
  expect pasture.wool.thread is none and pasture.wool.bars(vec(200.0, 290.0), vec(200.0, 310.0))
}

test "neither choosing nor unpicking changes a running thread" {
  var pasture = Day.monday.job().begin()
  pasture.unpick()
  pasture.run(east, 30)
  before = copy pasture.wool
  pasture.choose(:face)
  pasture.unpick()
  expect pasture.wool == before and not pasture.can_unpick()
  pasture.run(east, 30)
  expect pasture.wool.suit == Suit { rump: 33 }
}

test "he can't unpick a bare side, though he can one that has a stitch" {
  var pasture = Day.thursday.job().begin()
  pasture.unpick()
  expect pasture.wool.thread is none and not pasture.can_unpick()
  pasture.choose(:right)
  pasture.unpick()
  expect pasture.wool.thread?.side == :right
}
