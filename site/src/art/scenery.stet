// The parts of a field that never move, as if they were knitted and sewn onto a blanket.
import browser
import math { tau }
import random { Rng }
import ../rules/field { Field, boundary, height, width }
import ../rules/geometry { Capsule, Vec, angle_of, capsule, distance, from_angle, vec }
import ../rules/pen { Pen }
import ./brush {
  Brush, cream, dot, dots, knit_stitch, line, outline, oval, patch, placed, running_stitch, shadow,
  trace_capsule,
}

const knit_size = 12.0

pub fn paint_scenery(brush: Brush, field: Field) {
  var rng = random.new(7)
  paint_grass(brush, field.pen, edit rng)
  paint_flowers(brush, field.pen, edit rng)
  for pond in field.ponds { paint_pond(brush, pond, edit rng) }
  for bramble in field.brambles { patch(brush, "#27382b", bramble, -6.0) }
  for bramble in field.brambles { paint_bramble(brush, bramble, edit rng) }
  for wall in field.walls + boundary_walls() { paint_wall(brush, wall, edit rng) }
  paint_trough(brush, field.pen, edit rng)
  for rail in field.pen.rails() { paint_rail(brush, rail) }
}

fn paint_grass(brush: Brush, pen: Pen, edit rng: Rng) {
  brush.fill_style = "#5d8c47"
  brush.fill_rect(0, 0, width, height)
  brush.fill_style = "#bf9f55"
  brush.fill_rect(pen.west, pen.north, pen.east - pen.west, pen.south - pen.north)
  for row in 0..=60 {
    for column in 0..=80 {
      place = vec(F64(column) * knit_size, F64(row) * 10.0)
      swell = (place.x / 130.0 + (place.y / 90.0).sin()).sin() * (place.y / 110.0 + 1.0).cos()
      light = swell * 2.6 + rng.float() * 2.4
      color = if pen.holds(place) {
        "hsl(44 56% {61.0 + light}%)"
      } else {
        "hsl({97.0 - swell * 8.0} 34% {46.0 + light}%)"
      }

      knit_stitch(brush, color, place, knit_size)
    }
  }
}

fn paint_flowers(brush: Brush, pen: Pen, edit rng: Rng) {
  for i in 0..46 {
    place = vec(rng.float() * width, rng.float() * height)
    if pen.holds(place) { continue }
    petals = List.filled_by(5, petal => place + from_angle(F64(petal + i) * tau / 5.0) * 2.7)
    dots(brush, ["#f3d66b", "#e9b3c0", "#b9cdf0"][i % 3], petals, 1.7)
    dot(brush, "#8a6a2c", place, 1.2)
  }
}

// A random place within a capsule, at least `inset` from its edge.
fn somewhere_in(area: Capsule, inset: F64, edit rng: Rng) -> Vec {
  (low, high) = (area.from.min(area.to) - area.radius, area.from.max(area.to) + area.radius)
  loop {
    place = low + (high - low) * vec(rng.float(), rng.float())
    if area.gap_to(place) <= -min(inset, area.radius / 2.0) { return place }
  }
}

// How many things to scatter over a capsule, if each has this much ground to itself.
fn room_for(area: Capsule, each: F64) -> Int {
  length = distance(area.from, area.to)
  (area.radius * (2.0 * length + 3.14 * area.radius) / each).to_int_clamped(1, 1000)
}

fn paint_pond(brush: Brush, pond: Capsule, edit rng: Rng) {
  patch(brush, "#3f6f8c", pond, 2.0)
  patch(brush, "#6aa5c4", pond, -1.0)
  trace_capsule(brush, pond, -7.0)
  running_stitch(brush, "#dff0f7", 1.8)
  for _ in 0..room_for(pond, 1500.0) {
    ripple = somewhere_in(pond, 24.0, edit rng)
    brush.begin_path()
    brush.arc(ripple.x - 5.0, ripple.y, 5.0, 0.3, 2.8)
    brush.move_to(ripple.x + 9.8, ripple.y + 1.5)
    brush.arc(ripple.x + 5.0, ripple.y, 5.0, 0.3, 2.8)
    outline(brush, "#a9d3e6", 1.6)
  }

  pad = somewhere_in(pond, 22.0, edit rng)
  dot(brush, "#4f8a52", pad, 9.0)
  dot(brush, "#f2b8c6", pad + vec(2.0, -1.0), 3.6)
}

fn paint_bramble(brush: Brush, bramble: Capsule, edit rng: Rng) {
  for i in 0..room_for(bramble, 34.0) {
    leaf = somewhere_in(bramble, 2.0, edit rng)
    oval(brush, ["#35553a", "#2d4834", "#436a41"][i % 3], leaf.x, leaf.y, 7.0, 3.8, tilt: F64(i))
  }

  for _ in 0..room_for(bramble, 250.0) {
    paint_cane(brush, somewhere_in(bramble, 8.0, edit rng), rng.float() * tau)
  }

  for i in 0..room_for(bramble, 520.0) {
    fruit = somewhere_in(bramble, 6.0, edit rng)
    pips = List.filled_by(5, pip => fruit + from_angle(F64(pip) * tau / 5.0) * 2.2)
    dots(brush, if i % 3 == 0 { "#d2485a" } else { "#1d1430" }, pips, 2.1)
    dot(brush, "rgb(255 255 255 / 0.6)", fruit - 1.0, 0.9)
  }
}

// A curl of stem, with thorns along its outside.
fn paint_cane(brush: Brush, center: Vec, angle: F64) {
  brush.begin_path()
  brush.arc(center.x, center.y, 11.0, angle, angle + 3.4)
  outline(brush, "#8b4a6e", 2.2)
  for thorn in 0..4 {
    out = from_angle(angle + 0.4 + F64(thorn) * 0.85)
    line(brush, "#d9a5b4", center + out * 12.0, center + out * 15.5 + out.perpendicular(), 1.2)
  }
}

fn boundary_walls() -> List<Capsule> {
  half = boundary / 2.0 - 1.0
  (east, south) = (width - half, height - half)
  [
    capsule(half, half, east, half, half + 2.0),
    capsule(half, south, east, south, half + 2.0),
    capsule(half, half, half, south, half + 2.0),
    capsule(east, half, east, south, half + 2.0),
  ]
}

fn paint_wall(brush: Brush, wall: Capsule, edit rng: Rng) {
  patch(brush, shadow, wall, 3.0)
  patch(brush, "#615d5c", wall, 0.0)
  stones = (distance(wall.from, wall.to) / 19.0).to_int_clamped(1, 100)
  for i in 0..=stones {
    place = wall.from.mix(wall.to, F64(i) / F64(stones))
    tilt = angle_of(wall.to - wall.from) + rng.float() * 0.5 - 0.25
    color = "hsl({25.0 + rng.float() * 25.0} 11% {58.0 + rng.float() * 14.0}%)"
    oval(brush, color, place.x, place.y, 9.0 + rng.float() * 2.0, wall.radius - 1.0, tilt: tilt)
    oval(brush, "rgb(255 255 255 / 0.2)", place.x - 1.5, place.y - 2.0, 5.0, 2.6, tilt: tilt)
  }
}

fn paint_trough(brush: Brush, pen: Pen, edit rng: Rng) {
  half = pen.outward().perpendicular() * 44.0
  hay = Capsule { from: pen.trough() - half, to: pen.trough() + half, radius: 15.0 }
  for i in 0..150 {
    straw = somewhere_in(hay, 0.0, edit rng)
    color = ["#f4dc86", "#b8903c", "#e6c262"][i % 3]
    line(brush, color, straw, straw + from_angle(rng.float() * tau) * 9.0, 1.6)
  }
}

fn paint_rail(brush: Brush, rail: Capsule) {
  line(brush, shadow, rail.from + 3.0, rail.to + 3.0, 8.0)
  line(brush, "#7b4f2e", rail.from, rail.to, 7.0)
  running_stitch(brush, "#b98853", 1.5)
  posts = (distance(rail.from, rail.to) / 50.0).round().to_int_clamped(1, 20)
  for i in 0..=posts {
    post = rail.from.mix(rail.to, F64(i) / F64(posts))
    dot(brush, "#5a3720", post, 6.5)
    dot(brush, "#c79a62", post, 4.0)
  }
}
