import test_tabs { css, wait }
import ./helpers { hold, open_on_phone, start_day }

with test_tabs

test "the field and every button fit a screen of any shape while he works" {
  set_time_limit(120s)
  (across, down) = each(
    (390, 700),
    (360, 560),
    (320, 568),
    (844, 390),
    (667, 320),
    (568, 320),
    (768, 1024),
    (920, 700),
    (1366, 640),
    (1280, 610),
  )
  tab = open_on_phone(across, down)
  expect not tab.overflows_horizontally(css("html"))
  expect not tab.overflows_horizontally(css(".week"))
  tab.tap("Start work")
  for box in tab.bounding_boxes(css("html, #field, .panel, .panel button, .advice")) {
    expect box.x >= 0.0 and box.x + box.width <= F64(across)
    expect box.y >= 0.0 and box.y + box.height <= F64(down)
  }
}

test "on an upright field, a tap and a key still send him where they point" {
  tab = start_day(:monday, phone: (390, 700))
  box = tab.bounding_box(css("#field"))
  (x, y) = (box.width * 0.15, box.height * 0.85)
  expect box.height > box.width
  tab.finger_down(css("#field"), x, y)
  tab.finger_up()
  wait(3s)
  expect tab.color_at(css(".action"), x + 4.0, y).a == 255
  hold(tab, "up", 1s)
  wait(1s)
  expect tab.color_at(css(".action"), x + 2.0, y - box.height * 0.14).a == 255
}
