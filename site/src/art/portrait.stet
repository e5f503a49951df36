// A portrait of what remains, sewn in an embroidery hoop. Every stitch of the suit is in it, either
// on the wolf or in the heap at his feet, and so is every sheep that he penned.
import browser
import math { tau }
import ../rules/captions { portrait_title }
import ../rules/geometry { Vec, from_angle, vec }
import ../rules/outcome { Outcome }
import ../rules/suit { Side, Suit, stitches_per_side }
import ./animals { wool_shade }
import ./brush {
  Brush, berry, cream, curve, dot, dots, ink, outline, oval, placed, running_stitch, shape,
}
import ./figure { paint_figure, stitch_places }

pub const portrait_width = 440
pub const portrait_height = 480

const center = vec(220.0, 236.0)
const hoop_radius = 204.0
const throat = vec(220.0, 190.0)
const heap_foot = vec(318.0, 372.0)

pub fn paint_portrait(brush: Brush, outcome: Outcome) {
  brush.save()
  trace_hoop(brush, hoop_radius)
  brush.clip()
  paint_backdrop(brush)
  for i in reverse 0..outcome.penned { paint_sitter(brush, seat(i)) }

  // He smiles at the start of a day, and at the end of a good one.
  is_pleased = outcome.seconds == 0 or outcome.is_full_flock()
  placed(brush, throat, 0.0, 1.0, () => paint_figure(brush, outcome.suit, is_pleased))
  paint_loose_ends(brush, outcome.suit)
  paint_heap(brush, outcome.stitches_lost())
  brush.restore()
  paint_hoop(brush)
  paint_ribbon(brush, portrait_title(outcome.suit))
}

fn trace_hoop(brush: Brush, radius: F64) {
  brush.begin_path()
  brush.arc(center.x, center.y, radius, 0, tau)
}

fn paint_backdrop(brush: Brush) {
  dot(brush, "#b5d6dc", center, hoop_radius)
  dot(brush, "#f3d66b", vec(338.0, 112.0), 24.0)
  oval(brush, "#8db56c", 90.0, 330.0, 230.0, 140.0)
  oval(brush, "#7aa85b", 370.0, 350.0, 230.0, 150.0)
  oval(brush, "#5d8c47", 220.0, 440.0, 280.0, 110.0)

  // The weave of the cloth shows through.
  brush.begin_path()
  for at in 0..portrait_height by 5 {
    brush.move_to(at, 0)
    brush.line_to(at, portrait_height)
    brush.move_to(0, at)
    brush.line_to(portrait_width, at)
  }

  outline(brush, "rgb(255 255 255 / 0.13)", 1.0)
}

// The flock sits in rows on either side of him, as for a school photograph.
fn seat(number: Int) -> Vec {
  (pair, side) = (number / 2, if number % 2 == 0 { -1.0 } else { 1.0 })
  (row, is_outer) = (F64(pair / 2), pair % 2 == 1)
  out = if is_outer { 158.0 + min(row, 1.0) * 12.0 } else { 118.0 + min(row, 1.0) * 10.0 }
  vec(center.x + side * out, 312.0 - row * 38.0 - (if is_outer { 14.0 } else { 0.0 }))
}

fn paint_sitter(brush: Brush, place: Vec) {
  placed(brush, place, (place.x + place.y).sin() * 0.14, 1.0, () => {
    puffs = List.filled_by(9, i => from_angle(F64(i) * tau / 9.0) * 14.0 + vec(0.0, 4.0))
    dots(brush, "#cfd0cc", puffs, 9.0)
    dots(brush, "#ffffff", puffs + [vec(0.0, 4.0)], 7.8)
    for side in [-1.0, 1.0] {
      oval(brush, ink, side * 11.0, -2.0, 6.0, 2.8, tilt: side * 0.4)
    }

    oval(brush, ink, 0.0, 3.0, 8.0, 10.5)
    dots(brush, "#ffffff", [vec(-3.6, 1.0), vec(3.6, 1.0)], 2.5)
    dots(brush, "#ffffff", [vec(-3.0, -7.5), vec(3.0, -7.5)], 4.2)
    glance = (center.x - place.x).sign()
    dots(brush, ink, [vec(-3.6 + glance, 0.8), vec(3.6 + glance, 0.8)], 1.2)
  })
}

// A thread hangs from each side that's partly undone, down to the heap.
fn paint_loose_ends(brush: Brush, suit: Suit) {
  for side in Side.all {
    if not (0 < suit.stitches(side) < stitches_per_side) { continue }
    end = throat + stitch_places(side)[suit.stitches(side) - 1]
    brush.begin_path()
    brush.move_to(end.x, end.y)
    brush.bezier_curve_to(
      end.x + 70.0,
      end.y + 20.0,
      end.x - 30.0,
      heap_foot.y,
      heap_foot.x,
      heap_foot.y,
    )
    outline(brush, wool_shade, 2.6)
    outline(brush, cream, 1.4)
  }
}

// The heap has one curl for each stitch, and grows outward from its foot.
fn paint_heap(brush: Brush, stitches: Int) {
  for i in reverse 0..stitches {
    out = from_angle(F64(i) * 2.4) * F64(i).sqrt()
    curl = heap_foot + vec(out.x * 3.6, -out.y.abs() * 2.9)
    brush.begin_path()
    brush.arc(curl.x, curl.y, 5.0, F64(i), F64(i) + 4.8)
    outline(brush, wool_shade, 4.0)
    outline(brush, cream, 2.2)
  }
}

fn paint_hoop(brush: Brush) {
  shape(brush, "#b08a3e", "M200 8h14v22h-14ZM226 8h14v22h-14Z")
  curve(brush, "#8b6b2b", 4.0, "M194 16H252M252 10v12")
  trace_hoop(brush, hoop_radius + 3.0)
  outline(brush, "#a9773f", 15.0)
  outline(brush, "#d9ad6f", 11.0)
  outline(brush, "#a9773f", 1.2)
}

fn paint_ribbon(brush: Brush, title: Str) {
  shape(brush, "#8f2a1f", "M8 420H70V462H8L24 441ZM432 420H370V462H432L416 441Z")
  shape(brush, berry, "M46 408H394V452H46Z")
  brush.begin_path()
  brush.rect(51, 413, 338, 34)
  running_stitch(brush, cream, 1.2)
  brush.font = "italic 600 22px Georgia, 'Times New Roman', serif"
  brush.text_align = :center
  brush.fill_style = cream
  brush.fill_text(title, center.x, 437, max_width: 320)
}
