// How the field lies on the screen. On a tall screen it stands upright, with its east at the top.
import math { tau }
import ./rules/field { height, width }
import ./rules/geometry { Vec, vec }

// More pixels than this along the field would only slow the painting down.
const most_pixels = 2000.0

pub data Lens { is_upright: Bool = false, pixels_per_unit: F64 = 1.0 }

// For a field that's shown at this size, in the screen's own pixels.
pub fn Lens.fitting(size: Vec) -> Lens {
  Lens {
    is_upright: size.y > size.x,
    pixels_per_unit: max(size.x, size.y).clamp(100.0, most_pixels) / width,
  }
}

// How far the field is turned clockwise, in radians.
pub fn Lens.turn(self) -> F64 {
  if @is_upright { -tau / 4.0 } else { 0.0 }
}

pub fn Lens.canvas_size(self) -> Vec {
  (if @is_upright { vec(height, width) } else { vec(width, height) }) * @pixels_per_unit
}

pub fn Lens.way_on_field(self, way_on_screen: Vec) -> Vec {
  if @is_upright { way_on_screen.perpendicular() } else { way_on_screen }
}

// `share` goes from 0 at the picture's top left corner to 1 at its bottom right.
pub fn Lens.place_on_field(self, share: Vec) -> Vec {
  (@way_on_field(share - 0.5) + 0.5) * vec(width, height)
}

expect Lens {}.place_on_field(vec(0.25, 1.0)) == vec(240.0, 600.0)
expect Lens { is_upright: true }.place_on_field(vec(0.25, 1.0)) == vec(0.0, 150.0)
