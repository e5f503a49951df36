// Bleating, played on the week's own fields.
import ../geometry { capsule, circle, vec }
import ../helpers { east, facing_east, no_suit, north, run, sheep_at, stand, wool_worn_to }
import ../sheep { Breed }
import ../week { Day }

fn Pasture.gap_to(self, number: Int) -> F64 {
  distance(@wolf.pose.place, @flock[number].pose.place)
}

// He faces east, halfway down Monday's field.
fn meadow(x: F64, flock: [Sheep], wool: Wool = Wool()) -> Pasture {
  Pasture(Day.monday.job().field, facing_east(x, 300.0), wool, flock.list())
}

fn after_bleating(take pasture: Pasture) -> Pasture {
  pasture.bleat()
  pasture
}

test "on Saturday morning one ewe hears him and comes, and the rest go on grazing" {
  var quiet = Day.saturday.job().begin()
  var called = after_bleating(quiet)
  expect (called.gap_to(0).round(), called.gap_to(1).round()) == (419.0, 383.0)
  expect called.last_bleat?.hearers == [1].list()
  stand(edit quiet, 60)
  stand(edit called, 60)
  expect called.gap_to(1).is_near(383.0 - 90.0, 3.0)
  for i, sheep in called.flock { expect (sheep == quiet.flock[i]) == (i != 1) }
}

test "on Friday morning a ram dawdles toward him for three seconds, and then grazes" {
  var pasture = after_bleating(Day.friday.job().begin())
  expect pasture.gap_to(3).round() == 313.0
  stand(edit pasture, 180)
  expect pasture.gap_to(3).is_near(313.0 - 90.0, 3.0)
  stand(edit pasture, 60)
  expect pasture.flock[3].velocity.length() < 13.1
}

test "a ewe goes to where he bleated, though he has moved on, and stops short of it" {
  var pasture = after_bleating(meadow(150.0, [sheep_at(450.0, 300.0)]))
  for _ in 0..180 {
    pasture.tick(Steering { heading: (vec(150.0, 60.0) - pasture.wolf.pose.place) / 40.0 })
    expect pasture.flock[0].pose.place.y == 300.0
  }

  expect distance(pasture.wolf.pose.place, vec(150.0, 60.0)) < 1.0
  expect 150.0 + 45.0 < pasture.flock[0].pose.place.x < 150.0 + 60.0
}

test "a ewe in the pen and one that's far off do just what they would have done" {
  var quiet = meadow(560.0, [sheep_at(850.0, 300.0), sheep_at(60.0, 60.0)])
  var called = after_bleating(quiet)
  for _ in 0..180 {
    stand(edit quiet, 1)
    stand(edit called, 1)
    expect called.flock == quiet.flock
  }
}

test "it carries just 400, and a sheep that strays into earshot afterward isn't called" {
  var quiet = meadow(430.0, [sheep_at(750.0, 540.0), sheep_at(29.99, 300.0)])
  var called = after_bleating(quiet)
  expect called.gap_to(0) == 400.0 and called.last_bleat?.hearers == [0].list()
  stand(edit quiet, 180)
  stand(edit called, 180)
  expect called.gap_to(1) < 380.0 and called.flock[1] == quiet.flock[1]
}

test "a called sheep goes at its following pace for just 180 ticks, even along the boundary" (
  breed: Breed,
) {
  // A wall keeps it from arriving, so that it still wants to hurry when the call ends.
  field = Field { ..Day.monday.job().field, walls: [capsule(400.0, 0.0, 400.0, 600.0, 10.0)] }
  wolf = facing_east(100.0, 40.0)
  var pasture = Pasture(field, wolf, Wool(), [sheep_at(480.0, 40.0, breed: breed)])
  pasture.bleat()
  stand(edit pasture, 180)
  expect distance(pasture.flock[0].velocity, -east * breed.following_speed) < 0.001
  stand(edit pasture, 1)
  expect distance(pasture.flock[0].velocity, -east * breed.following_speed) > 2.0
}

test "a called sheep stops at a fence, and doesn't wear it" (breed: Breed) {
  var wool = Wool()
  wool.unravel_along(:rump, [vec(400.0, 200.0), vec(400.0, 400.0)])
  var pasture = after_bleating(meadow(150.0, [sheep_at(480.0, 300.0, breed: breed)], wool: wool))
  stand(edit pasture, 180)
  expect pasture.flock[0].pose.place.x.is_near(400.0 + breed.radius, 1.0)
  expect pasture.wool == wool
}

test "a wall, a pond or a rail stops a called ewe" {
  open = Day.monday.job().field
  field = each(
    Field { ..open, walls: [capsule(390.0, 200.0, 390.0, 400.0, 10.0)] },
    Field { ..open, ponds: [circle(360.0, 300.0, 40.0)] },
    Field { pen: Pen { west: 250.0, north: 200.0, east: 396.0, south: 400.0, gate: :north } },
  )
  wolf = facing_east(150.0, 300.0)
  var pasture = after_bleating(Pasture(field, wolf, Wool(), [sheep_at(480.0, 300.0)]))
  stand(edit pasture, 180)
  expect distance(pasture.flock[0].pose.place, vec(413.0, 300.0)) < 0.01
}

test "a sheep that can see him follows or flees just as if he hadn't bleated" (breed: Breed) {
  var quiet =
    meadow(150.0, [sheep_at(240.0, 300.0, breed: breed)], wool: each(Wool(), wool_worn_to(no_suit)))
  var called = after_bleating(quiet)
  expect called.last_bleat?.hearers == [0].list()
  for _ in 0..40 {
    run(edit quiet, north, 1)
    run(edit called, north, 1)
    expect called.flock == quiet.flock
  }
}

test "a naked wolf can call a sheep, but only as far as the edge of its sight" (breed: Breed) {
  var pasture = after_bleating(
    meadow(150.0, [sheep_at(400.0, 300.0, breed: breed)], wool: wool_worn_to(no_suit))
  )
  for _ in 0..180 {
    stand(edit pasture, 1)
    expect pasture.gap_to(0) > 178.0
  }

  expect pasture.gap_to(0).is_near(190.0, 3.0)
}

test "he's ready each morning, and again 600 ticks after a bleat" (day: Day, delay: u8) {
  var pasture = day.job().begin()
  expect pasture.can_bleat()
  stand(edit pasture, Int(delay))
  pasture.bleat()
  stand(edit pasture, 599)
  expect not pasture.can_bleat() and after_bleating(pasture) == pasture
  stand(edit pasture, 1)
  expect after_bleating(pasture).last_bleat?.made_at == Int(delay) + 600
}

test "he bleats while he darns, and it costs no stitches" {
  var pasture = Day.thursday.job().begin()
  pasture.toggle_darning()
  pasture.bleat()
  stand(edit pasture, 180)
  expect pasture.last_bleat is not none
    and pasture.is_darning()
    and pasture.wool.suit.total() == 150
}

test "he can bleat while a thread runs, but not while he bites it" {
  var pasture = Day.monday.job().begin()
  pasture.unpick()
  expect pasture.can_bleat() and after_bleating(pasture).wool == pasture.wool
  pasture.start_biting()
  for _ in 0..40 {
    expect after_bleating(pasture) == pasture
    stand(edit pasture, 1)
  }

  expect after_bleating(pasture).last_bleat?.made_at == 40
}

test "a called sheep keeps coming once she's through the gate" {
  var pasture = after_bleating(meadow(900.0, [sheep_at(620.0, 300.0), sheep_at(60.0, 60.0)]))
  while pasture.head_count() == 0 and pasture.ticks < 180 { stand(edit pasture, 1) }
  stand(edit pasture, 4)
  expect pasture.head_count() == 1 and pasture.gap_to(0) > 190.0
  expect pasture.flock[0].velocity.x > 103.0
}

// The velocity that a call asks for, worked out from the rule's own words.
fn pace_toward(spot: Vec, sheep: Sheep) -> Vec {
  way = spot - sheep.pose.place
  if way.length() <= 52.0 { return Vec.zero() }
  way / way.length() * sheep.breed.following_speed * min(1.0, (way.length() - 52.0) / 30.0)
}

type Across = Int where 40 <= it <= 920
type Down = Int where 140 <= it <= 560

test "wherever he bleats and then runs, a lone sheep answers just when the rule says" (
  x: Across,
  place: (Across, Down),
  breed: Breed,
  direction: u8,
  is_naked: Bool,
) {
  sheep = sheep_at(F64(place.0), F64(place.1), breed: breed)
  var quiet = meadow(F64(x), [sheep], wool: if is_naked { wool_worn_to(no_suit) } else { Wool() })
  var called = after_bleating(quiet), has_answered = false
  is_penned = 700 < place.0 < 930 and 195 < place.1 < 405
  hears = (place.0 - x).pow(2) + (place.1 - 300).pow(2) <= 160_000 and not is_penned
  steering = Steering { heading: from_angle(F64(direction)) }
  while called.ticks < 180 and not called.is_over() {
    before = called.flock[0]
    quiet.tick(steering)
    called.tick(steering)
    if hears and called.mood_of(before) == :grazing {
      eased = before.velocity.mix(pace_toward(vec(F64(x), 300.0), before), 7.0 / 60.0)
      expect distance(called.flock[0].velocity, eased) < 0.000001
      has_answered = true
    }

    expect has_answered or called.flock == quiet.flock
  }
}
