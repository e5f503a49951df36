// Biting through a thread.
part of pasture

// He has to stand still for this long to chew through a thread.
pub const ticks_to_bite = ticks_per_second * 2 / 3

// He's getting nowhere if a stride takes him less far than this.
const least_headway = 1.0 / 16.0

pub fn Pasture.is_biting(self) -> Bool { @biting_ticks_left > 0 }

pub fn Pasture.can_bite(self) -> Bool { @wool.thread is not none and not @is_biting() }

pub fn Pasture.start_biting(edit self) {
  claim identical(self, Pasture {
    ..old self,
    biting_ticks_left: @biting_ticks_left,
    is_resting: @is_resting,
  })

  claim if old @wool.thread is not none and old @biting_ticks_left <= 0 {
    @biting_ticks_left == 40
  } else {
    identical(self, old self)
  }

  if not @can_bite() { return }
  @biting_ticks_left = ticks_to_bite
  @is_resting = not @gets_anywhere(@wolf.velocity * tick_seconds)
}

fn Pasture.gets_anywhere(self, stride: Vec) -> Bool {
  place = @wolf.pose.place
  distance(place, clear_of(@barriers, place + stride, wolf_radius)) >= least_headway
}
