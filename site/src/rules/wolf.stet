// How the wolf gets about. Speeds are in units a second.
import ./clock { tick_seconds }
import ./geometry { Vec, from_angle, limited }
import ./sight { Pose }

pub const wolf_radius = 19.0

const trotting_speed = 150.0
const sidling_speed = 92.0
const turn_per_tick = 0.15

// What the player asks of him. He goes along `heading`, at full speed if its length is 1 or more.
// While he's sidling he keeps facing the same way, and so walks sideways or backward.
pub data Steering { heading: Vec = Vec.zero(), is_sidling: Bool = false }

pub data Wolf { pose: Pose, velocity: Vec = Vec.zero(), distance_walked: F64 = 0.0 }

// Turns him and changes his pace for one tick. It's for the pasture to move him.
pub fn Wolf.steer(edit self, steering: Steering) {
  heading = limited(steering.heading, 1.0)
  if not steering.is_sidling { @turn_toward(heading) }

  // He trots only as far as he's already facing the right way, so a tap turns him on the spot.
  wanted = if steering.is_sidling {
    heading * sidling_speed
  } else {
    heading * trotting_speed * max(0.0, @pose.facing.dot(heading.normalize_or_zero()))
  }

  @velocity = @velocity.mix(wanted, 14.0 * tick_seconds)
}

fn Wolf.turn_toward(edit self, heading: Vec) {
  if heading.length_squared() == 0.0 { return }
  angle = @pose.facing.cross(heading).atan2(@pose.facing.dot(heading))
  turn = from_angle(angle.clamp(-turn_per_tick, turn_per_tick))
  @pose.facing = @pose.facing.rotate(turn).normalize_or_zero()
}
