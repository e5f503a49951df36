import ./field { boundary, clear_of, height, width }
import ./geometry { distance, from_angle }
import ./pen { gate_width }
import ./suit { Suit }
import ./wolf { Steering, wolf_radius }

test "each day begins with the pen empty, and everyone on open ground" {
  for day in Day.all {
    pasture = day.job().begin()
    (field, start) = (pasture.field, pasture.wolf.pose.place)
    expect pasture.head_count() == 0 and pasture.wool.thread is none
    expect clear_of(field.barriers(), start, wolf_radius) == start
    expect field.thorn_touching(start, wolf_radius) is none
    for sheep in pasture.flock {
      expect clear_of(field.barriers(), sheep.pose.place, sheep.breed.radius) == sheep.pose.place
    }
  }
}

test "no pen leaves a crack along the boundary, where a sheep could hide from him" {
  for day in Day.all {
    pen = day.job().field.pen
    for from_edge in [pen.west, pen.north, width - pen.east, height - pen.south] {
      expect from_edge - boundary <= 14.0 or from_edge - boundary >= 100.0
    }
  }
}

expect Day.monday.job().begin().wool.suit == Suit {}
expect Day.wednesday.job().begin().wool.suit == Suit { face: 0, left: 0, right: 0 }
expect Day.thursday.job().begin().wool.suit == Suit { rump: 0 }
expect Day.saturday.next() == :sunday and Day.sunday.next() is none

// The player chases one sheep, or else runs off in some direction, for up to four seconds.
type Lunge { chases: u8?, direction: u8, ticks: u8, is_sidling: Bool, bites: Bool }

fn Lunge.steering(self, pasture: Pasture) -> Steering {
  heading = match @chases {
    some(number) =>
      pasture.flock[Int(number) % pasture.flock.size].pose.place - pasture.wolf.pose.place
    none => from_angle(F64(@direction))
  }

  Steering { heading, is_sidling: @is_sidling }
}

test "however he runs about, sheep pass no wall, and enter or leave the pen only by its gate" (
  day: Day,
  lunges: [Lunge; 10],
) {
  var pasture = day.job().begin()
  (pen, barriers) = (pasture.field.pen, pasture.field.barriers())
  for lunge in lunges {
    if lunge.bites { pasture.start_biting() }
    for _ in 0..Int(lunge.ticks) {
      before = pasture.flock.map(sheep => sheep.pose.place)
      pasture.tick(lunge.steering(pasture))
      expect barriers.all(barrier => barrier.gap_to(pasture.wolf.pose.place) > 4.0)
      for i, sheep in pasture.flock {
        place = sheep.pose.place
        expect barriers.all(barrier => barrier.gap_to(place) > 4.0)
        expect distance(place, before[i]) < 8.0
        if pen.holds(place) != pen.holds(before[i]) {
          expect distance(place, pen.gateway()) < gate_width / 2.0
        }
      }
    }
  }
}
