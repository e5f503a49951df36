import ./field { boundary, clear_of, height, width }
import ./geometry { distance, from_angle }
import ./pen { gate_width }
import ./suit { Suit }
import ./wolf { Steering, wolf_radius }

test "each day begins with the pen empty, and everyone on open ground" {
  for day in Day.all {
    pasture = day.job().begin()
    (field, start) = (pasture.field, pasture.wolf.pose.place)
    expect pasture.head_count() == 0 and pasture.wool.thread is none
    expect clear_of(field.barriers(), start, wolf_radius) == start
    expect field.thorn_touching(start, wolf_radius) is none
    for sheep in pasture.flock {
      expect clear_of(field.barriers(), sheep.pose.place, sheep.breed.radius) == sheep.pose.place
    }
  }
}

test "no pen leaves a crack along the boundary, where a sheep could hide from him" {
  for day in Day.all {
    pen = day.job().field.pen
    for from_edge in [pen.west, pen.north, width - pen.east, height - pen.south] {
      expect from_edge - boundary <= 14.0 or from_edge - boundary >= 100.0
    }
  }
}

expect Day.monday.job().begin().wool.suit == Suit {}
expect Day.wednesday.job().begin().wool.suit == Suit { face: 0, left: 0, right: 0 }
expect Day.thursday.job().begin().wool.suit == Suit { rump: 0 }
expect Day.saturday.next() == :sunday and Day.sunday.next() is none

// The player chases one sheep, or else runs off in some direction, for up to four seconds.
type Lunge { chases: u8?, direction: u8, ticks: u8, is_sidling: Bool, bites: Bool }

fn Lunge.steering(self, pasture: Pasture) -> Steering {
  heading = match @chases {
    some(number) =>
      pasture.flock[Int(number) % pasture.flock.size].pose.place - pasture.wolf.pose.place
    none => from_angle(F64(@direction))
  }

  Steering { heading, is_sidling: @is_sidling }
}

test "however he runs about, sheep pass no wall, and enter or leave the pen only by its gate" (
  day: Day,
  lunges: [Lunge; 10],
) {
  var pasture = day.job().begin()
  (pen, barriers) = (pasture.field.pen, pasture.field.barriers())
  for lunge in lunges {
    if lunge.bites { pasture.start_biting() }
    for _ in 0..Int(lunge.ticks) {
      before = pasture.flock.map(sheep => sheep.pose.place)
      pasture.tick(lunge.steering(pasture))
      expect barriers.all(barrier => barrier.gap_to(pasture.wolf.pose.place) > 4.0)
      for i, sheep in pasture.flock {
        place = sheep.pose.place
        expect barriers.all(barrier => barrier.gap_to(place) > 4.0)
        expect distance(place, before[i]) < 8.0
        if pen.holds(place) != pen.holds(before[i]) {
          expect distance(place, pen.gateway()) < gate_width / 2.0
        }
      }
    }
  }
}

// Plays the lunges on a day's field, and shows `check` the pasture before and after each tick.
fn play(day: Day, lunges: [Lunge], check: fn(Pasture, Pasture)) {
  var pasture = day.job().begin()
  for lunge in lunges {
    if lunge.bites { pasture.start_biting() }
    for _ in 0..Int(lunge.ticks) {
      if pasture.is_over() { return }
      before = copy pasture
      pasture.tick(lunge.steering(pasture))
      check(before, pasture)
    }
  }
}

// The proofs about what a sheep sees take these for granted.
test "however he runs about, everyone stays on the field, and he faces one way or another" (
  day: Day,
  lunges: [Lunge; 10],
) {
  play(day, lunges, (_, now) => {
    expect now.wolf.pose.facing.length().is_near(1.0, 0.000001)
    for place in now.flock.map(sheep => sheep.pose.place) + [now.wolf.pose.place] {
      expect 16.0 < place.x < 944.0 and 16.0 < place.y < 584.0
    }
  })
}

// Whether a sheep is a step or more from the wolf, the yarn, the barriers and the boundary.
fn has_a_clear_way(pasture: Pasture, sheep: Sheep) -> Bool {
  (place, reach) = (sheep.pose.place, sheep.breed.radius + 6.0)
  distance(place, pasture.wolf.pose.place) > wolf_radius + reach + 3.0
    and 16.0 + reach < place.x < 944.0 - reach
    and 16.0 + reach < place.y < 584.0 - reach
    and pasture.field.barriers().all(barrier => barrier.gap_to(place) > reach)
    and pasture.wool.ground.all(
      stitch => stitch.wear >= 1.0 or distance(place, stitch.to) > reach + 8.0
    )
}

// The proof that a sheep reacts stops at its velocity, and this carries on from there.
test "however he runs about, a sheep with nothing in its way goes where its velocity takes it" (
  day: Day,
  lunges: [Lunge; 10],
) {
  play(day, lunges, (before, now) => {
    if now.wool.ground.size > before.wool.ground.size { return }
    for i, sheep in before.flock {
      if not has_a_clear_way(before, sheep) { continue }
      step = now.flock[i].pose.place - sheep.pose.place
      expect distance(step, now.flock[i].velocity / 60.0) < 0.000001
    }
  })
}
