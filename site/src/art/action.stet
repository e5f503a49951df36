// Everything in a field that moves, which is painted afresh for each frame.
import browser
import math { pi, tau }
import ../rules/bleat { Bleat, call_ticks, earshot }
import ../rules/clock { tick_seconds }
import ../rules/field { height, width }
import ../rules/geometry { Vec, angle_of, distance, from_angle, vec }
import ../rules/pasture { Pasture, daylight_ticks, ticks_to_shut_gate }
import ../rules/pen { Pen, gate_width }
import ../rules/sight { Mood, Pose, sight_range }
import ../rules/suit { Side, Suit }
import ../rules/wool { Stitch, Wool, darning_reach }
import ./animals { paint_sheep, paint_wolf, wool_shade }
import ./brush {
  Brush, berry, cream, curve, darning_blue, dot, ink, line, outline, placed, running_stitch, shadow,
  shape,
}

// The field may be turned on the screen, and `turn` says how far.
pub fn paint_action(brush: Brush, pasture: Pasture, turn: F64) {
  seconds = F64(pasture.ticks) * tick_seconds
  brush.clear_rect(0, 0, width, height)
  for side in Side.all {
    paint_quarter(brush, pasture.wolf.pose, pasture.wool.suit, side)
  }

  if pasture.is_darning() { paint_reach(brush, pasture.wolf.pose.place) }
  paint_yarn(brush, pasture.wool, pasture.wolf.pose.place)
  paint_gate(brush, pasture.field.pen, F64(pasture.ticks_all_in) / F64(ticks_to_shut_gate))
  for sheep in pasture.flock { paint_sheep(brush, sheep, seconds) }
  head_shake = if pasture.is_biting() { (seconds * 38.0).sin() * 0.14 } else { 0.0 }
  paint_wolf(brush, pasture.wolf, pasture.wool.suit, head_shake)
  for sheep in pasture.flock {
    paint_mood(brush, sheep.pose.place, pasture.mood_of(sheep), -turn)
  }

  if pasture.last_bleat is some(last) { paint_bleat(brush, last, pasture.ticks, -turn) }
  paint_dusk(brush, F64(daylight_ticks - pasture.ticks) * tick_seconds)
}

// It shows for as long as it calls, and fades over the last third of that.
fn paint_bleat(brush: Brush, call: Bleat, ticks: Int, angle: F64) {
  age = ticks - call.made_at
  if age >= call_ticks { return }
  brush.save()
  brush.global_alpha = min(1.0, 3.0 * F64(call_ticks - age) / F64(call_ticks))
  brush.begin_path()
  brush.arc(call.spot.x, call.spot.y, earshot, 0, tau)
  outline(brush, "#f0c04f", 5.0)
  running_stitch(brush, ink, 1.6)

  // The word goes just above the spot, so as not to hide him, but never off the field.
  above = call.spot - from_angle(angle).perpendicular() * 42.0
  room = vec(56.0, 24.0).rotate(from_angle(angle)).map(F64.abs)
  place = vec(above.x.clamp(room.x, width - room.x), above.y.clamp(room.y, height - room.y))
  placed(brush, place, angle, 1.0, () => paint_baa(brush, F64(age) * tick_seconds))
  brush.restore()
}

fn paint_baa(brush: Brush, seconds: F64) {
  brush.font = "italic 700 38px Georgia, 'Times New Roman', serif"
  brush.text_align = :center
  brush.fill_style = cream
  brush.stroke_style = ink
  brush.line_width = 6.0
  for i, letter in ["B", "a", "a", "?"] {
    wobble = seconds * 11.0 + F64(i) * 1.9
    placed(brush, vec((F64(i) - 1.5) * 24.0, wobble.sin() * 3.5), wobble.cos() * 0.16, 1.0, () => {
      brush.stroke_text(letter, 0, 12)
      brush.fill_text(letter, 0, 12)
    })
  }
}

// The light turns to evening over the last minute.
fn paint_dusk(brush: Brush, seconds_left: F64) {
  if seconds_left >= 60.0 { return }
  brush.fill_style = "rgb(110 36 70 / {0.4 * (1.0 - seconds_left / 60.0)})"
  brush.fill_rect(0, 0, width, height)
}

// A cross-stitch marks where he has been sent, until he's nearly there.
pub fn paint_destination(brush: Brush, place: Vec, wolf_place: Vec) {
  if distance(place, wolf_place) < 50.0 { return }
  placed(brush, place, 0.0, 1.0, () => {
    cross = "M-6 -6L6 6M6 -6L-6 6"
    curve(brush, cream, 6.0, cross)
    curve(brush, berry, 3.0, cross)
  })
}

table quarter_turns(side: Side) -> F64 {
  :face  => 0.0
  :right => 1.0
  :rump  => 2.0
  :left  => 3.0
}

// The ground from which one side can be seen. It's pale if that side is woolly, and otherwise it's
// dark and edged with teeth.
fn paint_quarter(brush: Brush, wolf: Pose, suit: Suit, side: Side) {
  is_woolly = suit.is_woolly(side)
  placed(brush, wolf.place, angle_of(wolf.facing) + quarter_turns(side) * tau / 4.0, 1.0, () => {
    brush.begin_path()
    brush.move_to(0, 0)
    brush.arc(0, 0, sight_range, -tau / 8.0, tau / 8.0)
    brush.close_path()
    brush.fill_style = if is_woolly { "rgb(255 250 225 / 0.19)" } else { "rgb(96 14 48 / 0.36)" }
    brush.fill()
    if is_woolly {
      running_stitch(brush, "rgb(255 250 225 / 0.5)", 1.5)
    } else {
      paint_teeth(brush)
    }
  })
}

fn paint_teeth(brush: Brush) {
  brush.begin_path()
  for i in 0..=36 {
    tip = from_angle((F64(i) / 36.0 - 0.5) * tau / 4.0) * (sight_range - F64(i % 2) * 10.0)
    brush.line_to(tip.x, tip.y)
  }

  brush.arc(0, 0, sight_range, tau / 8.0, -tau / 8.0, counterclockwise: true)
  brush.fill_style = "rgb(226 74 58 / 0.85)"
  brush.fill()
}

fn paint_reach(brush: Brush, wolf_place: Vec) {
  brush.begin_path()
  brush.arc(wolf_place.x, wolf_place.y, darning_reach, 0, tau)
  outline(brush, darning_blue, 3.6)
  running_stitch(brush, cream, 1.4)
}

fn paint_yarn(brush: Brush, wool: Wool, wolf_place: Vec) {
  brush.begin_path()
  for stitch in wool.ground {
    if not stitch.is_snapped() { trace_kink(brush, stitch) }
  }

  if wool.thread is some(thread) {
    brush.move_to(thread.end.x, thread.end.y)
    brush.line_to(wolf_place.x, wolf_place.y)
  }

  outline(brush, "rgb(40 44 24 / 0.5)", 5.6)
  outline(brush, cream, 3.2)
  for stitch in wool.ground {
    if stitch.wear > 0.0 { paint_wear(brush, stitch) }
  }
}

// Yarn that has been knitted keeps its kinks.
fn trace_kink(brush: Brush, stitch: Stitch) {
  sideways = (stitch.to - stitch.from).perpendicular()
    * if stitch.number % 2 == 0 { 0.5 } else { -0.5 }
  bend = stitch.from.mix(stitch.to, 0.5) + sideways
  brush.move_to(stitch.from.x, stitch.from.y)
  brush.quadratic_curve_to(bend.x, bend.y, stitch.to.x, stitch.to.y)
}

// Yarn reddens as it's strained, and lies in little curls once it has snapped.
fn paint_wear(brush: Brush, stitch: Stitch) {
  brush.begin_path()
  if stitch.is_snapped() {
    twist = F64(stitch.number)
    curl = stitch.to + from_angle(twist * 2.4) * 7.0
    brush.arc(curl.x, curl.y, 2.8, twist, twist + 4.2)
    outline(brush, wool_shade, 1.6)
  } else {
    trace_kink(brush, stitch)
    outline(brush, "rgb(226 74 58 / {stitch.wear})", 3.2)
  }
}

// The two leaves lie folded back along the rails, and swing outward to meet in the middle.
fn paint_gate(brush: Brush, pen: Pen, share_shut: F64) {
  swing = pi * (0.93 - 0.93 * share_shut * share_shut)
  (first_post, second_post) = pen.gateposts()
  for post in [first_post, second_post] {
    across = pen.gateway() - post
    tip = post + across * swing.cos() + pen.outward() * gate_width / 2.0 * swing.sin()
    line(brush, shadow, post + 2.0, tip + 2.0, 6.0)
    line(brush, berry, post, tip, 5.5)
    running_stitch(brush, cream, 1.3)
    dot(brush, berry, post, 7.5)
    dot(brush, cream, post, 3.0)
  }
}

fn paint_mood(brush: Brush, place: Vec, mood: Mood, angle: F64) {
  if mood == :grazing { return }
  placed(brush, place, angle, 1.0, () => {
    brush.translate(0, -23)
    if mood == :following {
      heart = "M0 5C-9 -1 -4 -8 0 -3C4 -8 9 -1 0 5Z"
      curve(brush, "#ffffff", 2.6, heart)
      shape(brush, "#e8648a", heart)
    } else {
      dot(brush, "#ffd23f", vec(0.0, -1.0), 7.5)
      curve(brush, ink, 2.4, "M0 -5.5V-1M0 3v0.1")
    }
  })
}
