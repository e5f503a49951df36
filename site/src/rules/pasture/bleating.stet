// When he can bleat, and which sheep are being called.
part of pasture

pub fn Pasture.can_bleat(self) -> Bool {
  if @is_biting() { return false }
  last = @last_bleat else return true
  @ticks - last.made_at >= ticks_between_bleats
}

pub fn Pasture.bleat(edit self) {
  spec is_out_of_breath = old @last_bleat is some(last) and old @ticks < last.made_at + 600
  claim if @bite is :chewing(_, _) or is_out_of_breath {
    identical(self, old self)
  } else {
    identical(@last_bleat, some(Bleat(@wolf.pose.place, @ticks, @flock, @field.pen)))
  }

  // It costs no stitches, and interrupts nothing.
  claim identical(self, Pasture { ..old self, last_bleat: @last_bleat })

  if @can_bleat() {
    @last_bleat = Bleat(@wolf.pose.place, @ticks, @flock, @field.pen)
  }
}

// The spot that a sheep is being called to, if it is.
fn Pasture.call_to(self, number: Int) -> Vec? {
  last = try @last_bleat
  if last.is_calling(number, @ticks) { last.spot } else { none }
}

// A sheep wants just what it would with no bleat if it didn't hear him, if that was more than three
// seconds ago, or if it can see him.
pub proof fn a_bleat_moves_only_the_called(called: Pasture, quiet: Pasture, number: Int) {
  require identical(quiet, Pasture { ..called, last_bleat: none })
  require 0 <= number < called.flock.size

  spec sheep = called.flock[number]
  claim if called.scene().spot_heard_by(number) is none
      or called.wolf.pose.is_seen_from(sheep.pose.place) {
    identical(called.wish_of(sheep, number), quiet.wish_of(sheep, number))
  }
}

// No sheep comes to hear a bleat later, and no call is drawn out.
spec fn bleat_stays_as_it_was_made(before: Pasture, after: Pasture) -> Bool {
  identical(after.last_bleat, before.last_bleat)
}
