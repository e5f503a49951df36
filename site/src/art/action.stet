// Everything in a field that moves, which is painted afresh for each frame.
import browser
import ../rules/clock { tick_seconds }
import ../rules/field { height, width }
import ../rules/pasture { Pasture }
import ./animals { paint_sheep, paint_wolf }
import ./brush { Brush }

pub fn paint_action(brush: Brush, pasture: Pasture) {
  seconds = F64(pasture.ticks) * tick_seconds
  brush.clear_rect(0, 0, width, height)
  for sheep in pasture.flock { paint_sheep(brush, sheep, seconds) }
  head_shake = if pasture.is_biting() { (seconds * 38.0).sin() * 0.14 } else { 0.0 }
  paint_wolf(brush, pasture.wolf, pasture.wool.suit, head_shake)
}
