import ./geometry { vec }
import ./helpers { east, pull_out, run, south, stand, west }
import ./sight { Pose }
import ./week { Day }

test "the advice follows him through a hedge, until there's no suit left" {
  job = Day.tuesday.job()
  var pasture = job.begin()
  expect advice(pasture, job).starts_with("Steer with")
  run(edit pasture, east, 60)
  expect advice(pasture, job) == job.tip
  run(edit pasture, east, 170)
  expect advice(pasture, job).starts_with("Snagged! Your rump is unraveling.")

  var bitten = copy pasture
  bitten.start_biting()
  stand(edit bitten, 60)
  expect bitten.wool.suit.is_woolly(:face) and not bitten.wool.suit.is_woolly(:rump)
  expect advice(bitten, job).starts_with("Your rump shows wolf.")

  run(edit pasture, south, 200)
  run(edit pasture, east, 300)
  run(edit pasture, west, 300)
  expect advice(pasture, job).starts_with("Nobody is fooled now.")
}

test "a side that was bare from the start leaves the day's tip in place" {
  job = Day.thursday.job()
  var pasture = job.begin()
  run(edit pasture, east, 10)
  expect advice(pasture, job) == job.tip
}

test "darning is suggested once he's on the yarn, and the advice follows it through" {
  job = Day.thursday.job()
  var pasture = job.begin()
  run(edit pasture, west, 40)
  expect advice(pasture, job) == "Your rump shows wolf. Darn it with the yarn at your feet."
  pasture.choose(:face)
  expect advice(pasture, job).starts_with("Your rump shows wolf. Choose its gauge, and darn it")
  pasture.choose(:rump)
  pasture.toggle_darning()
  expect advice(pasture, job).starts_with("You're darning your rump.")
  stand(edit pasture, 200)
  expect advice(pasture, job).starts_with("There's no yarn in reach")
}

// The rump is down to 25, so one stitch would mend it.
test "darning is suggested only while there's enough yarn that hasn't snapped" {
  (is_snapped, y) = (each(false, true), each(300.0, 400.0))
  job = Day.monday.job()
  var wool = Wool()
  pull_out(edit wool, :rump, 25, vec(100.0, 300.0), east)
  if is_snapped {
    for stitch in copy wool.ground { wool.strain(stitch.to, 1.0) }
  }

  var pasture = Pasture(job.field, Pose { ..job.start, place: vec(200.0, y) }, wool, job.flock)
  stand(edit pasture, 1)
  expect advice(pasture, job).lower_ascii().contains("darn") == not is_snapped
}

test "darning isn't suggested for a side that's frayed but still woolly" {
  job = Day.monday.job()
  var pasture = job.begin()
  pasture.unpick()
  run(edit pasture, east, 30)
  pasture.start_biting()
  stand(edit pasture, 40)
  expect pasture.can_darn() and advice(pasture, job) == job.tip
}
