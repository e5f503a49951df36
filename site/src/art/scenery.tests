import test_tabs
import ../helpers { color_of, open_game }
import ../rules/pen { Compass }
import ../rules/week { Day }

with test_tabs

test "each day's pen is drawn where sheep are counted, with rails all round but for the gate" {
  set_time_limit(120s)
  tab = open_game()
  for day in Day.all {
    tab.click("{day.label}, 0 of 3 buttons")
    pen = day.job().field.pen
    (middle, half) = (pen.middle(), vec(pen.east - pen.west, pen.south - pen.north) / 2.0)
    for side in Compass.all {
      out = vec(side.x, side.y)
      (edge, along) = (middle + out * half, out.perpendicular())
      for offset in [-80.0, -30.0, 30.0, 80.0] {
        // A rail is dark brown beside its line of stitching, unlike the grass and the straw.
        place = edge + along * offset - out * 2.0
        color = color_of(tab, ".scenery", place.x, place.y)
        is_rail = color.r > color.g + 25 and color.g < 150
        expect is_rail == (side != pen.gate or offset.abs() > 52.0)
      }

      inside = edge + along * 70.0 - out * 14.0
      straw = color_of(tab, ".scenery", inside.x, inside.y)
      expect straw.r > straw.g and straw.g > 150
    }

    outside = pen.gateway() + pen.outward() * 14.0
    grass = color_of(tab, ".scenery", outside.x, outside.y)
    expect grass.g > grass.r
  }
}
