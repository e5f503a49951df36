// Presses that come just after a card's button has started play. Spots are in the screen's pixels.
import test_tabs { BrowserTab, css, wait }
import ./helpers { is_solid_at, open_game, open_on_phone, send_wolf, start_monday, text_of }
import ./rules/geometry { Vec, vec }

with test_tabs

type Tool = mouse | finger

fn middle_of(tab: BrowserTab, target: Str) -> Vec {
  box = tab.bounding_box(target)
  vec(box.x + box.width / 2.0, box.y + box.height / 2.0).map(F64.round)
}

fn press(tab: BrowserTab, tool: Tool, spot: Vec) {
  if tool == :finger {
    tab.finger_down(css("html"), spot.x, spot.y)
    tab.finger_up()
  } else {
    tab.point_at(css("html"), spot.x, spot.y)
    tab.pointer_down()
    tab.pointer_up()
  }
}

fn press_twice(tab: BrowserTab, tool: Tool, button: Str, gap: Duration) {
  spot = middle_of(tab, button)
  press(tab, tool, spot)
  wait(gap)
  press(tab, tool, spot)
}

fn expect_him_at_the_start(tab: BrowserTab) {
  expect tab.count(css(".sampler")) == 0 and is_solid_at(tab, 90.0, 300.0)
  expect text_of(tab, ".kept-count") == "200" and text_of(tab, ".time") == "0:00"
}

test "a double click on Start work or Try again leaves him at the start, with the clock waiting" {
  tab = open_game()
  press_twice(tab, :mouse, "Start work", 130ms)
  wait(4s)
  expect_him_at_the_start(tab)
  tab.click("Count heads")
  press_twice(tab, :mouse, "Try again", 130ms)
  wait(4s)
  expect_him_at_the_start(tab)
}

test "so does a double tap on a sideways phone" {
  tab = open_on_phone(844, 390)
  press_twice(tab, :finger, "Start work", 130ms)
  wait(4s)
  expect_him_at_the_start(tab)
}

test "after a double click on Back to work, he stays where he was standing" {
  tab = start_monday()
  send_wolf(tab, 100.0, 100.0, 3s)
  tab.click("Pause")
  press_twice(tab, :mouse, "Back to work", 130ms)
  wait(4s)
  expect tab.count(css(".sampler")) == 0 and is_solid_at(tab, 100.0, 108.0)
}

test "a quick click elsewhere on the field sends him there" {
  tab = start_monday()
  wait(100ms)
  send_wolf(tab, 300.0, 230.0, 3s)
  expect text_of(tab, ".time") == "0:03" and is_solid_at(tab, 294.0, 232.0)
}

test "a click in the same spot sends him there once it's 600 ms later" {
  tab = open_game()
  spot = middle_of(tab, "Start work")
  press_twice(tab, :mouse, "Start work", 600ms)
  wait(6s)
  field = tab.bounding_box(css("#field"))
  expect text_of(tab, ".time") == "0:06"
  expect tab.color_at(css(".action"), spot.x - field.x, spot.y - field.y).a == 255
}
