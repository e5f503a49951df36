// A scripted shepherd plays each field, to show that every award can be won.
import ./geometry { direction, distance, limited }
import ./outcome { Award }
import ./pasture { Pasture }
import ./week { Day }
import ./wolf { Steering }

type Move =
  | trot(x: F64, y: F64)   // At full speed.
  | lead(x: F64, y: F64)   // Waiting for whoever is following.
  | back(x: F64, y: F64)   // The same, but with his face to the flock.
  | sidle(x: F64, y: F64)  // The same, but facing whichever way he was.
  | drive(x: F64, y: F64)  // From behind the loose sheep, until they're all near the place.
  | wait_until(seconds: Int)
  | bite

fn is_straggling(pasture: Pasture) -> Bool {
  pasture.flock.any(sheep => {
    gap = distance(sheep.pose.place, pasture.wolf.pose.place)
    pasture.mood_of(sheep) == :following and gap > 150.0
  })
}

// Each of these gives none once its move is done.
fn walking(pasture: Pasture, goal: Vec, waits: Bool, is_sidling: Bool = false) -> Steering? {
  place = pasture.wolf.pose.place
  if distance(place, goal) < 10.0 { return none }
  pace = if waits and is_straggling(pasture) { 0.2 } else { 1.0 }
  Steering { heading: direction(place, goal) * pace, is_sidling }
}

fn backing(pasture: Pasture, goal: Vec) -> Steering? {
  away = direction(goal, pasture.wolf.pose.place)
  if pasture.wolf.pose.facing.dot(away) < 0.9 { return Steering { heading: away * 0.01 } }
  walking(pasture, goal, true, is_sidling: true)
}

fn driving(pasture: Pasture, goal: Vec) -> Steering? {
  loose =
    pasture.flock.map(sheep => sheep.pose.place).filter(place => not pasture.field.pen.holds(place))
  last = try loose.max_by(place => distance(place, goal))
  if distance(last, goal) < 90.0 and not pasture.field.pen.holds(goal) { return none }
  gateway = pasture.field.pen.gateway()
  aim = if pasture.field.pen.holds(goal) and distance(last, gateway) > 50.0 {
    gateway
  } else {
    goal
  }

  (wolf, behind) = (pasture.wolf.pose, last + direction(aim, last) * 100.0)
  Steering {
    heading: limited((behind - wolf.place) / 30.0, 1.0),
    is_sidling: wolf.facing.dot(direction(wolf.place, last)) > 0.8
      and distance(wolf.place, behind) < 60.0,
  }
}

fn Move.steering(self, pasture: Pasture) -> Steering? {
  match self {
    :trot(x, y) => walking(pasture, vec(x, y), false)
    :lead(x, y) => walking(pasture, vec(x, y), true)
    :back(x, y) => backing(pasture, vec(x, y))
    :sidle(x, y) => walking(pasture, vec(x, y), true, is_sidling: true)
    :drive(x, y) => driving(pasture, vec(x, y))
    :wait_until(seconds) => if pasture.seconds() < seconds { Steering {} } else { none }
    :bite => if pasture.is_biting() { Steering {} } else { none }
  }
}

fn wins(day: Day, moves: [Move]) -> List<Award> {
  var pasture = day.job().begin()
  for move in moves {
    if move == :bite { pasture.start_biting() }
    while not pasture.is_over() and move.steering(pasture) is some(steering) {
      pasture.tick(steering)
    }
  }

  while not pasture.is_over() { pasture.tick(Steering {}) }
  pasture.outcome().awards(day.job().targets)
}

test "Monday is won by leading" {
  expect wins(:monday, [
    :trot(300.0, 240.0), :lead(330.0, 360.0), :lead(620.0, 300.0), :lead(850.0, 300.0),
  ]) == Award.all
}

test "Tuesday is won by biting the thread just past the hedge" {
  expect wins(:tuesday, [
    :trot(170.0, 370.0), :lead(350.0, 300.0), :lead(492.0, 310.0), :bite, :lead(800.0, 380.0),
    :lead(810.0, 120.0),
  ]) == Award.all
}

test "Wednesday is won by driving" { expect wins(:wednesday, [:drive(820.0, 300.0)]) == Award.all }

test "Thursday is won by walking backward" {
  expect wins(:thursday, [
    :trot(200.0, 400.0), :back(260.0, 230.0), :back(420.0, 130.0), :back(620.0, 170.0),
    :back(820.0, 260.0), :back(830.0, 520.0),
  ]) == Award.all
}

test "Friday is tidy if he leads the rams" {
  expect wins(:friday, [
    :lead(220.0, 440.0), :lead(300.0, 490.0), :lead(400.0, 480.0), :lead(520.0, 330.0),
    :lead(820.0, 360.0), :lead(830.0, 100.0),
  ]) == [:full_flock, :tidy_suit]
}

test "Friday is brisk if he gives up the suit and drives them" {
  expect wins(:friday, [
    :trot(65.0, 70.0), :trot(140.0, 90.0), :trot(70.0, 80.0), :trot(70.0, 150.0),
    :trot(280.0, 130.0), :trot(60.0, 150.0), :drive(330.0, 500.0), :drive(560.0, 320.0),
    :drive(830.0, 340.0), :drive(830.0, 150.0),
  ]) == [:full_flock, :brisk_work]
}

test "Saturday is won by picking a way between the brambles" {
  expect wins(:saturday, [
    :trot(320.0, 290.0), :trot(380.0, 220.0), :trot(470.0, 215.0), :trot(490.0, 100.0),
    :lead(610.0, 100.0), :lead(680.0, 190.0), :lead(770.0, 170.0), :lead(750.0, 230.0),
    :lead(760.0, 340.0), :lead(760.0, 440.0), :lead(800.0, 475.0), :lead(680.0, 480.0),
    :lead(630.0, 520.0), :lead(520.0, 490.0), :lead(480.0, 390.0), :lead(360.0, 380.0),
    :lead(300.0, 300.0), :lead(70.0, 300.0),
  ]) == Award.all
}

// He waits past the second hedge, since a lamb takes some seconds to get out of the yarn there.
test "Sunday is won by spending the flanks on one hedge, and the hood and rump on the other" {
  expect wins(:sunday, [
    :trot(150.0, 410.0), :lead(150.0, 150.0), :lead(230.0, 200.0), :lead(230.0, 290.0),
    :sidle(385.0, 290.0), :bite, :lead(410.0, 200.0), :lead(420.0, 400.0), :lead(440.0, 500.0),
    :lead(550.0, 520.0), :lead(680.0, 520.0), :bite, :lead(770.0, 500.0), :wait_until(24),
    :lead(840.0, 480.0), :lead(850.0, 300.0), :lead(540.0, 300.0),
  ]) == Award.all
}
