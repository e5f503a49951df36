// The game moves in equal ticks, so that it plays the same on any screen.

pub const ticks_per_second = 60
pub const tick_seconds = 1.0 / F64(ticks_per_second)
