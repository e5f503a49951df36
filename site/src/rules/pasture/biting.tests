import ../geometry { circle }
import ../helpers { brushing_past, east, open_field, pasture_in, run, sheep_at, stand, start }

test "with no thread, there's nothing to bite" {
  var pasture = pasture_in(open_field)
  pasture.start_biting()
  expect not pasture.is_biting()
}

test "biting holds him still for a moment, and then the suit stops unraveling" {
  var pasture = brushing_past()
  began_at = pasture.wolf.pose.place
  pasture.start_biting()
  run(edit pasture, east, 36)
  expect pasture.wool.thread is not none and distance(pasture.wolf.pose.place, began_at) < 10.0

  // A second bite doesn't start the first one over.
  pasture.start_biting()
  run(edit pasture, east, 6)
  expect pasture.wool.thread is none
  kept = pasture.wool.suit
  run(edit pasture, east, 60)
  expect pasture.wool.suit == kept
}

test "he can bite himself free among thorns, and they leave him be until he moves" {
  var pasture = pasture_in(Field { ..open_field, brambles: [circle(160.0, 300.0, 30.0)] })
  run(edit pasture, east, 18)
  expect pasture.can_bite()
  pasture.start_biting()
  stand(edit pasture, 120)
  expect pasture.wool.thread is none
  run(edit pasture, east, 6)
  expect pasture.wool.thread is not none
}

// One of these walks leaves the thread a hair's breadth short of pulling out another stitch.
test "once he has all but stopped, a bite costs nothing, however taut the thread is" {
  for hundredths in 0..800 {
    var wool = Wool()
    wool.snag(:rump, start.place - east * F64(hundredths) / 100.0)
    var pasture = Pasture(open_field, start, wool, [sheep_at(850.0, 520.0)])
    run(edit pasture, east, 12)
    stand(edit pasture, 18)
    suit = pasture.wool.suit
    pasture.start_biting()
    stand(edit pasture, 60)
    expect pasture.wool.thread is none and pasture.wool.suit == suit
  }
}
