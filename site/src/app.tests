import test_tabs { css, role, wait }
import ./helpers {
  color_of, has_a_cross, hold, is_solid_at, open_game, point_at, send_wolf, snag_on_monday,
  start_day, text_of,
}
import ./rules/geometry { vec }

with test_tabs

test "the field is green, and its pen is strewn with straw" {
  tab = open_game()
  (grass, straw) =
    (color_of(tab, ".scenery", 600.0, 300.0), color_of(tab, ".scenery", 760.0, 300.0))
  expect grass.g > grass.r and straw.r > straw.g
}

test "he trots while a key is held, but not before work has started" {
  tab = open_game()
  hold(tab, "down", 1s)
  expect is_solid_at(tab, 90.0, 300.0)
  tab.click("Start work")
  wait(200ms)
  hold(tab, "w", 1s)
  wait(1s)
  expect is_solid_at(tab, 95.0, 170.0) and not is_solid_at(tab, 90.0, 300.0)
}

test "a click sends him to a place, and moving the pointer afterward doesn't" {
  tab = start_day(:monday)
  send_wolf(tab, 100.0, 100.0, 200ms)
  point_at(tab, 600.0, 300.0)
  wait(3s)
  expect is_solid_at(tab, 100.0, 108.0)
}

test "opposite keys cancel out, and the clock waits until one is let go" {
  tab = start_day(:monday)
  for key in ["left", "right"] { tab.key_down(key) }
  wait(2s)
  expect is_solid_at(tab, 90.0, 300.0) and text_of(tab, ".time") == "0:00"
  for key in ["left", "right"] {
    tab.key_up(key)
    wait(1s)
  }

  expect is_solid_at(tab, 240.0, 300.0) and text_of(tab, ".time") == "0:02"
}

test "a cross marks where he has been sent, until a key takes over" {
  tab = start_day(:monday)
  send_wolf(tab, 600.0, 300.0, 1s)
  expect has_a_cross(tab, vec(600.0, 300.0))
  hold(tab, "up", 200ms)
  wait(4s)
  expect not has_a_cross(tab, vec(600.0, 300.0)) and is_solid_at(tab, 245.0, 285.0)
}

test "he follows a drag, and stops if the touch is interrupted" {
  tab = start_day(:monday)
  tab.finger_down(css("#field"), 100.0, 500.0)
  tab.finger_move(css("#field"), 100.0, 40.0)
  wait(1s)
  tab.cancel_touch()
  wait(2s)
  expect is_solid_at(tab, 95.0, 170.0)
}

test "the ground is dark on the side that shows wolf, and the dark turns with him" {
  tab = start_day(:monday)

  snag_on_monday(tab)
  tab.press("space")
  wait(1s)
  send_wolf(tab, 250.0, 300.0, 3s)
  expect color_of(tab, ".action", 215.0, 450.0).r < 120
  expect color_of(tab, ".action", 215.0, 150.0).r > 240
  send_wolf(tab, 250.0, 350.0, 1s)
  expect color_of(tab, ".action", 215.0, 190.0).r < 120
  expect color_of(tab, ".action", 200.0, 490.0).r > 240
}

test "the wolf and his yarn are drawn from the stitches that each has" {
  tab = open_game()
  tab.click("Wednesday, 0 of 3 buttons")

  // He stands at 70 and 300 facing east, with a woolly rump and bare flanks.
  expect color_of(tab, ".action", 46.0, 300.0).r > 195
  expect color_of(tab, ".action", 70.0, 290.0).r < 130

  // The left flank's yarn runs from 334 and 80 to 520 and 140.
  expect color_of(tab, ".action", 425.4, 109.5).r > 240 and is_solid_at(tab, 425.4, 109.5)
  expect not is_solid_at(tab, 425.4, 125.0)

  tab.click("Thursday, 0 of 3 buttons")
  expect color_of(tab, ".action", 226.0, 80.0).r < 130
  expect color_of(tab, ".action", 250.0, 70.0).r > 195
  expect not is_solid_at(tab, 425.4, 109.5)
}

test "the page survives being clicked about at random" {
  set_time_limit(120s)
  open_game().run_random_steps(40)
}

test "a bare left flank darkens the ground to his left, and not to his right" {
  tab = start_day(:monday)
  snag_on_monday(tab)
  send_wolf(tab, 660.0, 545.0, 4s)
  expect color_of(tab, ".action", 650.0, 400.0).r < 120
  expect color_of(tab, ".action", 650.0, 590.0).r > 240
}

test "a heart shows over the one lamb that can see him on Sunday morning" {
  tab = open_game()
  tab.click("Sunday, 0 of 3 buttons")

  // That lamb is at 154 and 459, and the next is at 150 and 510.
  heart = color_of(tab, ".action", 154.5, 436.0)
  expect heart.r > 220 and heart.g < 120 and heart.b > 120
  expect not is_solid_at(tab, 150.0, 487.0)
}

test "each gauge is as full as its own side" {
  tab = open_game()
  tab.click("Thursday, 0 of 3 buttons")
  expect tab.texts(css(".gauges .bare")) == ["Rump 0, wolf"]
  expect tab.attribute(css(".bare .gauge .kept"), "style") == "width: 0%;"
  expect tab.attribute(css(".gauges li:first-child .gauge .kept"), "style") == "width: 100%;"
}

test "the steps in README.md win Monday, with all three buttons" {
  tab = start_day(:monday)
  tab.set_frame_rate(20)
  hold(tab, "right", 1500ms)
  hold(tab, "up", 500ms)
  hold(tab, "down", 750ms)
  for _ in 0..4 {
    hold(tab, "right", 1s)
    wait(1s)
  }

  wait(4s)
  expect text_of(tab, ".sampler h2") == "6 of 6 in the pen" and tab.count(css(".goals li.won")) == 3
  expect tab.is_visible(role(:img, "Portrait: Every Inch a Sheep"))
}
