// Generated play, for the tests of rules that hold however he runs about.
import ./geometry { from_angle }
import ./pasture { Pasture }
import ./week { Day }
import ./wolf { Steering }

// The player chases one sheep, or else runs off in some direction, for up to four seconds.
pub data Lunge {
  chases: u8?,
  direction: u8,
  ticks: u8,
  is_sidling: Bool,
  bites: Bool,
  bleats: Bool,
}

pub fn Lunge.steering(self, pasture: Pasture) -> Steering {
  heading = match @chases {
    some(number) =>
      pasture.flock[Int(number) % pasture.flock.size].pose.place - pasture.wolf.pose.place
    none => from_angle(F64(@direction))
  }

  Steering { heading, is_sidling: @is_sidling }
}

// Plays the lunges on a day's field, and shows `check` the pasture before and after each tick.
pub fn play(day: Day, lunges: [Lunge], check: fn(Pasture, Pasture)) {
  var pasture = day.job().begin()
  for lunge in lunges {
    if lunge.bleats { pasture.bleat() }
    if lunge.bites { pasture.start_biting() }
    for _ in 0..Int(lunge.ticks) {
      if pasture.is_over() { return }
      before = copy pasture
      pasture.tick(lunge.steering(pasture))
      check(before, pasture)
    }
  }
}
