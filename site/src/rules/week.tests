import ./field { boundary, clear_of, height, width }
import ./suit { Suit }
import ./wolf { wolf_radius }

test "each day begins with the pen empty, and everyone on open ground" {
  for day in Day.all {
    pasture = day.job().begin()
    (field, start) = (pasture.field, pasture.wolf.pose.place)
    expect pasture.head_count() == 0 and pasture.wool.thread is none
    expect clear_of(field.barriers(), start, wolf_radius) == start
    expect field.thorn_touching(start, wolf_radius) is none
    for sheep in pasture.flock {
      expect clear_of(field.barriers(), sheep.pose.place, sheep.breed.radius) == sheep.pose.place
    }
  }
}

test "no pen leaves a crack along the boundary, where a sheep could hide from him" {
  for day in Day.all {
    pen = day.job().field.pen
    for from_edge in [pen.west, pen.north, width - pen.east, height - pen.south] {
      expect from_edge - boundary <= 14.0 or from_edge - boundary >= 100.0
    }
  }
}

expect Day.monday.job().begin().wool.suit == Suit {}
expect Day.wednesday.job().begin().wool.suit == Suit { face: 0, left: 0, right: 0 }
expect Day.thursday.job().begin().wool.suit == Suit { rump: 0 }
expect Day.saturday.next() == :sunday and Day.sunday.next() is none
