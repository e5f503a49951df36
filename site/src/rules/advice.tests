import ./geometry { Vec, vec }
import ./week { Day }
import ./wolf { Steering }

fn Pasture.run(edit self, heading: Vec, ticks: Int) {
  for _ in 0..ticks { @tick(Steering { heading }) }
}

test "the advice follows him through a hedge, until there's no suit left" {
  job = Day.tuesday.job()
  var pasture = job.begin()
  expect advice(pasture, job).starts_with("Steer with")
  pasture.run(vec(1.0, 0.0), 60)
  expect advice(pasture, job) == job.tip
  pasture.run(vec(1.0, 0.0), 170)
  expect advice(pasture, job).starts_with("Snagged! Your rump is unraveling.")

  var bitten = copy pasture
  bitten.start_biting()
  bitten.run(vec(0.0, 0.0), 60)
  expect bitten.wool.suit.is_woolly(:face) and not bitten.wool.suit.is_woolly(:rump)
  expect advice(bitten, job).starts_with("Your rump shows wolf.")

  pasture.run(vec(0.0, 1.0), 200)
  pasture.run(vec(1.0, 0.0), 300)
  pasture.run(vec(-1.0, 0.0), 300)
  expect advice(pasture, job).starts_with("Nobody is fooled now.")
}

test "a side that was bare from the start leaves the day's tip in place" {
  job = Day.thursday.job()
  var pasture = job.begin()
  pasture.run(vec(1.0, 0.0), 10)
  expect advice(pasture, job) == job.tip
}
