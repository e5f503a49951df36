import ./geometry { Vec, vec }
import ./sight { Pose }
import ./week { Day }
import ./wolf { Steering }

fn Pasture.run(edit self, heading: Vec, ticks: Int) {
  for _ in 0..ticks { @tick(Steering { heading }) }
}

test "the advice follows him through a hedge, until there's no suit left" {
  job = Day.tuesday.job()
  var pasture = job.begin()
  expect advice(pasture, job).starts_with("Steer with")
  pasture.run(vec(1.0, 0.0), 60)
  expect advice(pasture, job) == job.tip
  pasture.run(vec(1.0, 0.0), 170)
  expect advice(pasture, job).starts_with("Snagged! Your rump is unraveling.")

  var bitten = copy pasture
  bitten.start_biting()
  bitten.run(vec(0.0, 0.0), 60)
  expect bitten.wool.suit.is_woolly(:face) and not bitten.wool.suit.is_woolly(:rump)
  expect advice(bitten, job).starts_with("Your rump shows wolf.")

  pasture.run(vec(0.0, 1.0), 200)
  pasture.run(vec(1.0, 0.0), 300)
  pasture.run(vec(-1.0, 0.0), 300)
  expect advice(pasture, job).starts_with("Nobody is fooled now.")
}

test "a side that was bare from the start leaves the day's tip in place" {
  job = Day.thursday.job()
  var pasture = job.begin()
  pasture.run(vec(1.0, 0.0), 10)
  expect advice(pasture, job) == job.tip
}

test "darning is suggested once he's on the yarn, and the advice follows it through" {
  job = Day.thursday.job()
  var pasture = job.begin()
  pasture.run(vec(-1.0, 0.0), 40)
  expect advice(pasture, job) == "Your rump shows wolf. Darn it with the yarn at your feet."
  pasture.choose(:face)
  expect advice(pasture, job).starts_with("Your rump shows wolf. Choose its gauge, and darn it")
  pasture.choose(:rump)
  pasture.toggle_darning()
  expect advice(pasture, job).starts_with("You're darning your rump.")
  pasture.run(vec(0.0, 0.0), 200)
  expect advice(pasture, job).starts_with("There's no yarn in reach")
}

// The rump is down to 25, so one stitch would mend it.
test "darning is suggested only while there's enough yarn that hasn't snapped" {
  (is_snapped, y) = (each(false, true), each(300.0, 400.0))
  job = Day.monday.job()
  var wool = Wool()
  wool.unravel_along(:rump, [vec(100.0, 300.0), vec(301.0, 300.0)])
  if is_snapped {
    for stitch in copy wool.ground { wool.strain(stitch.to, 1.0) }
  }

  var pasture = Pasture(job.field, Pose { ..job.start, place: vec(200.0, y) }, wool, job.flock)
  pasture.run(vec(0.0, 0.0), 1)
  expect advice(pasture, job).lower_ascii().contains("darn") == not is_snapped
}

test "darning isn't suggested for a side that's frayed but still woolly" {
  job = Day.monday.job()
  var pasture = job.begin()
  pasture.unpick()
  pasture.run(vec(1.0, 0.0), 30)
  pasture.start_biting()
  pasture.run(vec(0.0, 0.0), 40)
  expect pasture.can_darn() and advice(pasture, job) == job.tip
}
