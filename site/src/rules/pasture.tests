import ./geometry { Vec, capsule, circle, vec }
import ./pen { Pen }
import ./suit { Suit }

const east = vec(1.0, 0.0)
const west = vec(-1.0, 0.0)

const open_field = Field {
  pen: Pen { west: 700.0, north: 200.0, east: 900.0, south: 400.0, gate: :west },
}

// The wolf starts in the west, facing the gate.
fn pasture_in(field: Field) -> Pasture {
  Pasture(field, Pose { place: vec(100.0, 300.0), facing: east }, Wool())
}

fn Pasture.walk(edit self, heading: Vec, seconds: F64, is_sidling: Bool = false) {
  for _ in 0..(seconds * 60.0).to_int_clamped() { @tick(Steering { heading, is_sidling }) }
}

test "he trots the way he's steered, and a whole suit stays whole on open grass" {
  var pasture = pasture_in(open_field)
  pasture.walk(east, 2.0)
  expect 385.0 < pasture.wolf.pose.place.x < 400.0
  expect pasture.wool.suit == Suit {}
}

test "a tap turns him round almost on the spot" {
  var pasture = pasture_in(open_field)
  pasture.walk(west, 0.36)
  expect pasture.wolf.pose.facing.x < -0.99
  expect distance(pasture.wolf.pose.place, vec(100.0, 300.0)) < 15.0
}

test "he sidles backward without turning, and more slowly" {
  var pasture = pasture_in(open_field)
  pasture.walk(west, 0.5, is_sidling: true)
  expect pasture.wolf.pose.facing == east
  expect 55.0 < pasture.wolf.pose.place.x < 65.0
}

test "walls, ponds and the edge of the field stop him" {
  var walled = pasture_in(Field { ..open_field, walls: [capsule(200.0, 0.0, 200.0, 600.0, 9.0)] })
  walled.walk(east, 3.0)
  expect walled.wolf.pose.place.x.is_near(172.0, 0.01)
  walled.walk(west, 3.0)
  expect walled.wolf.pose.place.x == 35.0

  var wet = pasture_in(Field { ..open_field, ponds: [circle(300.0, 300.0, 50.0)] })
  wet.walk(east, 3.0)
  expect wet.wolf.pose.place.x.is_near(231.0, 0.01)
}

// A bramble that just brushes the left of a wolf who trots east.
fn brushing_past() -> Pasture {
  var pasture = pasture_in(Field { ..open_field, brambles: [circle(160.0, 255.0, 30.0)] })
  pasture.walk(east, 1.5)
  pasture
}

test "a bramble catches the side that brushes it, and pulls it out behind him" {
  pasture = brushing_past()
  laid = pasture.wool.ground
  expect pasture.wool.suit == Suit { left: 50 - laid.size }
  expect laid.size > 15 and laid[0].from.x < 160.0
  expect distance(laid[laid.size - 1].to, pasture.wolf.pose.place) < 8.0
}

test "straight through a hedge, it has his hood on the way in and his rump on the way out" {
  hedge = capsule(200.0, 0.0, 200.0, 600.0, 25.0)
  var pasture = pasture_in(Field { ..open_field, brambles: [hedge] })
  pasture.walk(east, 3.0)
  expect pasture.wool.suit.face == 45
  expect pasture.wool.suit.is_woolly(:left) and not pasture.wool.suit.is_woolly(:rump)
}

test "biting holds him still for a moment, and then the suit stops unraveling" {
  var pasture = brushing_past()
  began_at = pasture.wolf.pose.place
  pasture.start_biting()
  pasture.walk(east, 0.6)
  expect pasture.wool.thread is not none and distance(pasture.wolf.pose.place, began_at) < 10.0

  // A second bite doesn't start the first one over.
  pasture.start_biting()
  pasture.walk(east, 0.1)
  expect pasture.wool.thread is none
  kept = pasture.wool.suit
  pasture.walk(east, 1.0)
  expect pasture.wool.suit == kept
}

test "with no thread, there's nothing to bite" {
  var pasture = pasture_in(open_field)
  pasture.start_biting()
  expect not pasture.is_biting()
}
