// The wolf standing up for his portrait, with every stitch that he still wears. The origin is at
// his throat. He faces us, so his left is on our right.
import browser
import math { pi, tau }
import ../rules/geometry { Vec, from_angle, vec }
import ../rules/suit { Side, Suit }
import ./animals { dark_fur, fur, pale_fur, wool_shade }
import ./brush {
  Brush, berry, cream, curve, darning_blue, dot, dots, ink, knit_stitch, oval, paint_darn, placed,
  shape,
}

const stitch_size = 13.0

// A block of stitches, row by row from the top, whose first is at `corner`.
fn block(corner: Vec, columns: Size, rows: Size, next_column: Vec, next_row: Vec) -> List<Vec> {
  List.filled_by(
    columns * rows,
    i => corner + next_column * F64(i % columns) + next_row * F64(i / columns),
  )
}

fn ring(center: Vec, radius: F64, count: Size, turn: F64) -> List<Vec> {
  // They alternate from side to side, going up, so a hood unravels from its crown.
  List.filled_by(count, i => {
    way_round = (F64(i / 2) + 0.5) * turn / F64(count) + (tau - turn) / 2.0
    center + from_angle(pi / 2.0 + way_round * (if i % 2 == 0 { 1.0 } else { -1.0 })) * radius
  })
}

// Where each of a side's stitches is worn. The last in each list is the first to go.
pub fn stitch_places(side: Side) -> List<Vec> {
  (across, down) = (vec(12.0, 0.0), vec(0.0, 9.5))
  half_cardigan = block(vec(6.5, 8.0), 4, 10, across, down)
    + block(vec(53.0, 20.0), 2, 5, vec(9.0, -6.0), vec(5.0, 9.0))
  match side {
    :face => ring(vec(0.0, -48.0), 42.0, 22, 5.6) + ring(vec(0.0, -48.0), 53.0, 28, 5.4)
    :left => half_cardigan
    :right => half_cardigan.map(place => vec(-place.x, place.y))
    :rump => block(vec(-42.0, 105.0), 8, 3, across, down)
      + block(vec(-39.0, 133.5), 3, 3, across, down)
      + block(vec(15.0, 133.5), 3, 3, across, down)
      + ring(vec(62.0, 120.0), 8.0, 8, tau)
  }
}

pub fn paint_figure(brush: Brush, suit: Suit, is_pleased: Bool) {
  curve(brush, "#8a5a32", 7.0, "M-88 176V-40a17 17 0 1 0 -34 0q0 9 5 14")
  paint_body(brush, suit)
  for side in [Side.rump, Side.left, Side.right] { paint_panel(brush, suit, side) }
  paint_head(brush, suit.is_woolly(:face))
  paint_panel(brush, suit, :face)
  paint_face(brush, suit.is_woolly(:face), is_pleased)
  shape(brush, berry, "M0 2L-19 -7V11ZM0 2L19 -7V11Z")
  dot(brush, "#e9b44c", vec(0.0, 4.0), 6.5)
}

fn paint_panel(brush: Brush, suit: Suit, side: Side) {
  places = stitch_places(side)[..suit.stitches(side)].list()
  dots(brush, wool_shade, places, stitch_size * 0.66)
  for i, place in places[..suit.kept(side)] {
    // The cardigan has a row of red across its chest.
    is_stripe = side is :left | :right and i / 4 == 3
    knit_stitch(brush, if is_stripe { berry } else { cream }, place, stitch_size)
  }

  for i in suit.kept(side)..places.size { paint_darn(brush, places[i], stitch_size, i) }
  if suit.darned(side) > 0 { paint_thread_end(brush, places[places.size - 1]) }
}

// He never trims the end of his thread, which dangles away from his middle.
fn paint_thread_end(brush: Brush, place: Vec) {
  placed(brush, place, 0.0, 1.0, () => {
    brush.scale(place.x.sign(), 1)
    curve(brush, darning_blue, 1.6, "M4 4q10 2 8 10t-6 2t9 8")
  })
}

fn paint_body(brush: Brush, suit: Suit) {
  if not suit.is_woolly(:rump) {
    shape(brush, fur, "M36 128Q96 146 112 96L104 98L112 70L96 84L94 74Q80 108 38 106Z")
    shape(brush, pale_fur, "M112 96L104 98L112 70L96 84L94 74L88 90L97 94L98 106L106 110Z")
  } else {
    oval(brush, fur, 54.0, 120.0, 17.0, 9.0)
  }

  curve(brush, fur, 27.0, "M-26 120V164M26 120V164")
  curve(brush, fur, 19.0, "M-44 16L-62 22L-82 60M44 16L62 22L82 60")
  shape(brush, fur, "M-30 -6H30Q46 0 46 30V110Q46 132 20 132H-20Q-46 132 -46 110V30Q-46 0 -30 -6Z")
  shape(brush, pale_fur, "M-20 4H20L28 34L22 32Q34 90 16 112H-16Q-34 90 -22 32L-28 34Z")
  curve(brush, fur, 2.0, "M-9 30l4 7l5 -7l5 7l4 -7M0 92v2")
  paint_paw(brush, vec(-85.0, 66.0), suit.is_woolly(:right))
  paint_paw(brush, vec(85.0, 66.0), suit.is_woolly(:left))
  for x in [-28.0, 28.0] {
    paint_paw(brush, vec(x, 170.0), suit.is_woolly(:rump), size: 1.35)
  }
}

fn paint_paw(brush: Brush, place: Vec, is_in_felt_hoof: Bool, size: F64 = 1.0) {
  placed(brush, place, 0.0, size, () => {
    if is_in_felt_hoof {
      shape(brush, ink, "M-10 -7H10L12 9H2L0 2L-2 9H-12Z")
    } else {
      shape(brush, "#ffffff", "M-10 4l2 9l4 -7l4 9l4 -9l4 7l2 -9Z")
      oval(brush, dark_fur, 0.0, 0.0, 12.0, 8.5)
    }
  })
}

fn paint_head(brush: Brush, is_woolly: Bool) {
  if is_woolly {
    for side in [-1.0, 1.0] {
      oval(brush, ink, side * 63.0, -55.0, 27.0, 10.0, tilt: side * 0.5)
      oval(brush, "#d9a08f", side * 70.0, -51.0, 13.0, 4.5, tilt: side * 0.5)
    }
  } else {
    shape(brush, fur, "M-42 -62L-48 -124L-8 -86ZM42 -62L48 -124L8 -86Z")
    shape(brush, "#d9a08f", "M-36 -76L-40 -108L-19 -86ZM36 -76L40 -108L19 -86Z")
    shape(
      brush,
      fur,
      "M-40 -58L-62 -36L-48 -36L-56 -20L-26 -16ZM40 -58L62 -36L48 -36L56 -20L26 -16Z",
    )
  }

  dot(brush, fur, vec(0.0, -48.0), 44.0)
}

fn paint_face(brush: Brush, is_woolly: Bool, is_pleased: Bool) {
  for side in [-1.0, 1.0] {
    oval(brush, "#ffd23f", side * 16.0, -58.0, 9.0, 7.5, tilt: side * -0.2)
    dot(brush, ink, vec(side * 16.0 + 2.5, -57.5), 3.8)
  }

  curve(
    brush,
    ink,
    3.2,
    if is_pleased {
      "M-26 -70q9 -5 18 1M26 -73q-9 -6 -18 0"
    } else {
      "M-26 -67l17 -7M26 -67l-17 -7"
    },
  )
  if is_woolly {
    // A felt sheep's nose is tied on over his own, and doesn't quite hide one fang.
    curve(brush, cream, 1.5, "M-36 -44L-16 -34M36 -44L16 -34")
    shape(brush, "#ffffff", "M7 -17l4 11l5 -14Z")
    oval(brush, ink, 0.0, -32.0, 21.0, 17.0)
    curve(brush, "#e9b3c0", 2.4, "M-7 -39l7 6l7 -6M0 -33v6")
    curve(brush, "#e9b3c0", 2.4, if is_pleased { "M-9 -26q9 7 18 0" } else { "M-7 -22q7 -6 14 0" })
  } else {
    oval(brush, pale_fur, 0.0, -29.0, 27.0, 21.0)
    shape(
      brush,
      "#5b1f2c",
      if is_pleased {
        "M-22 -31Q0 -22 22 -31Q16 -11 0 -11Q-16 -11 -22 -31Z"
      } else {
        "M-21 -29Q0 -25 21 -29L19 -18Q0 -22 -19 -18Z"
      },
    )
    shape(
      brush,
      "#ffffff",
      "M-20 -30l5 11l4 -8l4 6l3.5 -5.5l3.5 5.5l3.5 -5.5l3.5 5.5l4 -6l4 8l5 -11Q0 -23 -20 -30Z",
    )
    shape(brush, ink, "M-11 -46Q0 -51 11 -46Q10 -35 0 -33Q-10 -35 -11 -46Z")
  }
}
