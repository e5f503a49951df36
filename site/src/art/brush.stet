// Short ways to put common shapes on a canvas.
import browser
import math { tau }
import ../rules/geometry { Capsule, Vec, from_angle }

pub type Brush = CanvasRenderingContext2D

pub const cream = "#fff6e0"
pub const ink = "#2e2733"
pub const shadow = "rgb(24 40 22 / 0.26)"
pub const berry = "#c8402f"
pub const darning_blue = "#2f6fb3"

pub fn oval(brush: Brush, color: Str, x: F64, y: F64, across: F64, down: F64, tilt: F64 = 0.0) {
  brush.fill_style = color
  brush.begin_path()
  brush.ellipse(x, y, across, down, tilt, 0, tau)
  brush.fill()
}

pub fn dot(brush: Brush, color: Str, place: Vec, radius: F64) {
  oval(brush, color, place.x, place.y, radius, radius)
}

// Many dots of one color, in a single fill.
pub fn dots(brush: Brush, color: Str, places: [Vec], radius: F64) {
  brush.fill_style = color
  brush.begin_path()
  for place in places {
    brush.move_to(place.x + radius, place.y)
    brush.arc(place.x, place.y, radius, 0, tau)
  }

  brush.fill()
}

// Draws along the path that has just been traced.
pub fn outline(brush: Brush, color: Str, width: F64) {
  brush.stroke_style = color
  brush.line_width = width
  brush.line_cap = :round
  brush.line_join = :round
  brush.stroke()
}

pub fn running_stitch(brush: Brush, color: Str, width: F64) {
  brush.set_line_dash([width * 2.5, width * 3.0])
  outline(brush, color, width)
  brush.set_line_dash(List<F64>())
}

pub fn line(brush: Brush, color: Str, from: Vec, to: Vec, width: F64) {
  brush.begin_path()
  brush.move_to(from.x, from.y)
  brush.line_to(to.x, to.y)
  outline(brush, color, width)
}

// These two take a path as SVG writes it.
pub fn shape(brush: Brush, color: Str, path: Str) {
  brush.fill_style = color
  brush.fill(Path2D(path))
}

pub fn curve(brush: Brush, color: Str, width: F64, path: Str) {
  brush.begin_path()
  outline(brush, color, width)
  brush.stroke(Path2D(path))
}

// Traces a capsule's edge, moved outward by `margin`.
pub fn trace_capsule(brush: Brush, capsule: Capsule, margin: F64) {
  along = capsule.to - capsule.from
  angle = along.y.atan2(along.x)
  radius = capsule.radius + margin
  brush.begin_path()
  brush.arc(capsule.to.x, capsule.to.y, radius, angle - tau / 4.0, angle + tau / 4.0)
  brush.arc(capsule.from.x, capsule.from.y, radius, angle + tau / 4.0, angle - tau / 4.0)
  brush.close_path()
}

pub fn patch(brush: Brush, color: Str, capsule: Capsule, margin: F64) {
  trace_capsule(brush, capsule, margin)
  brush.fill_style = color
  brush.fill()
}

// One stitch of stocking knit, which is a V of two loops.
pub fn knit_stitch(brush: Brush, color: Str, place: Vec, size: F64) {
  oval(brush, color, place.x - size * 0.24, place.y, size * 0.23, size * 0.52, tilt: -0.42)
  oval(brush, color, place.x + size * 0.24, place.y, size * 0.23, size * 0.52, tilt: 0.42)
}

// A lump of reused yarn, tacked on with a cross of blue thread. No two numbers come out alike.
pub fn paint_darn(brush: Brush, place: Vec, size: F64, number: Int) {
  wobble = (F64(number) * 2.4).sin()
  placed(
    brush,
    place + from_angle(F64(number) * 1.9) * size * 0.08,
    wobble * 0.55,
    size / 13.0,
    () => {
      oval(brush, "#dbe8f3", 0.0, 0.0, 7.6 + wobble, 6.2)
      curve(brush, darning_blue, 2.0, "M-4.5 -3.5L5 4M3.5 -4.5L-4 4.5")
    },
  )
}

// Runs `paint` with the origin at `place`, and the x axis turned by `angle`.
pub fn placed(brush: Brush, place: Vec, angle: F64, size: F64, paint: fn()) {
  brush.save()
  brush.translate(place.x, place.y)
  brush.rotate(angle)
  brush.scale(size, size)
  paint()
  brush.restore()
}
