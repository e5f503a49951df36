// The wolf and his flock from above. Each is drawn facing along the x axis, and then turned.
import browser
import math { pi, tau }
import ../rules/geometry { Vec, angle_of, from_angle, vec }
import ../rules/sheep { Sheep }
import ../rules/suit { Side, Suit, stitches_per_side }
import ../rules/wolf { Wolf }
import ./brush {
  Brush, berry, cream, curve, dot, dots, ink, oval, paint_darn, placed, shadow, shape,
}

pub const fur = "#666b7e"
pub const dark_fur = "#454859"
pub const pale_fur = "#c5c7d1"
pub const wool_shade = "#cdb98f"

const fleece: List<Vec> = List.filled_by(9, i => from_angle(F64(i) * tau / 9.0) * vec(9.5, 7.0))

pub fn paint_sheep(brush: Brush, sheep: Sheep, seconds: F64) {
  (place, size) = (sheep.pose.place, sheep.breed.radius / 13.0)
  stride = (seconds * 17.0 + place.x / 40.0).sin() * min(1.0, sheep.velocity.length() / 50.0)
  dot(brush, shadow, place + vec(2.0, 4.0), 14.5 * size)
  placed(brush, place, angle_of(sheep.pose.facing) + stride * 0.07, size, () => {
    for side in [-1.0, 1.0] {
      dots(
        brush,
        ink,
        [vec(6.0 + stride * side * 4.0, side * 11.0), vec(-7.0 - stride * side * 4.0, side * 11.0)],
        2.4,
      )
    }

    dots(brush, "#cfd0cc", fleece, 5.8)
    dot(brush, "#ffffff", vec(-15.5, 0.0), 3.4)
    dots(brush, "#ffffff", fleece.map(puff => puff * 0.92) + [vec(-2.0, 0.0), vec(3.0, 0.0)], 5.4)
    curve(brush, "#d8d8d2", 1.0, "M-6 -4a2.5 2.5 0 1 1 3 2M-1 5a2.5 2.5 0 1 1 3 -2")
    paint_sheep_head(brush, sheep)
  })
}

fn paint_sheep_head(brush: Brush, sheep: Sheep) {
  skin = if sheep.breed == :lamb { "#d9a08f" } else { ink }
  for side in [-1.0, 1.0] {
    oval(brush, skin, 12.0, side * 7.0, 2.2, 4.4, tilt: side * 0.5)
  }

  oval(brush, skin, 15.5, 0.0, 7.0, 5.2)
  dots(brush, "#ffffff", [vec(16.5, -2.8), vec(16.5, 2.8)], 1.6)
  dots(brush, ink, [vec(17.1, -2.8), vec(17.1, 2.8)], 0.9)
  dot(brush, "#ffffff", vec(10.5, 0.0), 3.8)
  if sheep.breed == :ram {
    curve(
      brush,
      "#b98a45",
      3.4,
      "M13 -4c-1 -9 -10 -9 -9 -3c1 3 4 2 4 0M13 4c-1 9 -10 9 -9 3c1 -3 4 -2 4 0",
    )
  }
}

// Where each of a side's stitches sits on him. The last in each list is the first to go.
fn stitch_places(side: Side) -> List<Vec> {
  List.filled_by(stitches_per_side, i => {
    (row, across) = (F64(i / 5), F64(i % 5))
    flank = vec(11.0 - row * 2.7, (1.6 + across * 3.3) * (1.0 - (row - 5.0).powi(2) / 130.0))
    match side {
      :face => vec(20.0, 0.0) + from_angle(F64(i) * 2.4) * F64(i).sqrt() * 1.45
      :left => vec(flank.x, -flank.y)
      :right => flank
      :rump =>
        vec(-14.5, 0.0) + from_angle(pi * (0.55 + F64(i % 10) * 0.1)) * (2.5 + F64(i / 10) * 2.7)
    }
  })
}

const suit_pattern: List<List<Vec>> = Side.all.map(side => stitch_places(side))

pub fn paint_wolf(brush: Brush, wolf: Wolf, suit: Suit, head_shake: F64) {
  stride = (wolf.distance_walked / 7.0).sin() * min(1.0, wolf.velocity.length() / 50.0)
  angle = angle_of(wolf.pose.facing)
  oval(brush, shadow, wolf.pose.place.x + 2.0, wolf.pose.place.y + 5.0, 35.0, 20.0, tilt: angle)
  placed(brush, wolf.pose.place, angle + stride * 0.04 + head_shake, 1.12, () => {
    placed(brush, vec(-25.0, 0.0), stride * 0.3, 1.0, () => paint_tail(brush, suit))
    paint_legs(brush, suit.is_woolly(:left), -1.0, stride)
    paint_legs(brush, suit.is_woolly(:right), 1.0, -stride)
    oval(brush, fur, -6.0, 0.0, 22.0, 14.5)
    oval(brush, dark_fur, -7.0, 0.0, 18.0, 5.0)
    for side in [Side.rump, Side.left, Side.right] { paint_panel(brush, suit, side) }
    oval(brush, berry, 12.0, 0.0, 4.0, 12.0)
    paint_muzzle(brush, suit.is_woolly(:face))
    paint_panel(brush, suit, :face)
    paint_ears(brush, suit.is_woolly(:face))
  })
}

fn paint_panel(brush: Brush, suit: Suit, side: Side) {
  places = suit_pattern[Int(side)][..suit.stitches(side)]
  dots(brush, wool_shade, places, 2.9)
  dots(brush, cream, places, 1.9)

  // From this far up, one lump covers about three stitches.
  for i in suit.kept(side)..places.size by 3 { paint_darn(brush, places[i], 7.0, i) }
}

fn paint_tail(brush: Brush, suit: Suit) {
  if suit.is_woolly(:rump) {
    dot(brush, wool_shade, vec(-6.0, 0.0), 6.0)
    dot(brush, cream, vec(-6.0, 0.0), 4.8)
  } else {
    shape(brush, fur, "M2 -3Q-10 -11 -20 -5L-18 -3L-29 0L-18 3L-20 5Q-10 11 2 3Z")
    shape(brush, pale_fur, "M-20 -5L-18 -3L-29 0L-18 3L-20 5L-14 2L-16 0L-14 -2Z")
  }
}

// A woolly side has felt hooves. A bare one has paws, and its hackles stand out.
fn paint_legs(brush: Brush, is_woolly: Bool, side: F64, stride: F64) {
  for x in [6.0 + stride * 5.0, -16.0 - stride * 5.0] {
    oval(brush, if is_woolly { ink } else { dark_fur }, x, side * 16.0, 4.4, 3.2)
  }

  if is_woolly { return }
  brush.save()
  brush.scale(1, side)
  shape(brush, fur, "M10 9L2 19L2 14L-6 21L-5 14L-14 20L-12 13L-21 16L-17 8Z")
  brush.restore()
}

fn paint_muzzle(brush: Brush, is_woolly: Bool) {
  dot(brush, fur, vec(20.0, 0.0), 10.5)
  if is_woolly {
    oval(brush, ink, 31.0, 0.0, 8.0, 6.4)
    oval(brush, fur, 39.0, 0.0, 2.6, 2.8)
  } else {
    shape(brush, "#ffffff", "M31 -6l3 -2l1 3l3 -1l0 3L38 3l0 3l-3 -1l-1 3l-3 -2Z")
    shape(brush, fur, "M24 -9L41 -2.6Q44 0 41 2.6L24 9Z")
    oval(brush, pale_fur, 35.0, 0.0, 6.0, 2.0)
    dot(brush, ink, vec(42.0, 0.0), 2.7)
  }
}

fn paint_ears(brush: Brush, is_woolly: Bool) {
  if is_woolly {
    for side in [-1.0, 1.0] {
      oval(brush, ink, 21.0, side * 14.0, 3.0, 5.6, tilt: side * 0.5)
    }
  } else {
    shape(brush, dark_fur, "M23 -7L12 -19L14 -4ZM23 7L12 19L14 4Z")
  }

  eye_x = if is_woolly { 33.5 } else { 28.0 }
  dots(brush, "#ffd23f", [vec(eye_x, -3.8), vec(eye_x, 3.8)], 2.0)
  dots(brush, ink, [vec(eye_x + 0.6, -3.8), vec(eye_x + 0.6, 3.8)], 0.9)
}
