// Presses that come just after a card's button has started play. Spots are in the screen's pixels.
import test_tabs { BrowserTab, css, wait }
import ./helpers {
  chosen, is_solid_at, open_game, open_on_phone, point_at, send_wolf, start_day, text_of,
}
import ./rules/geometry { Vec, vec }

with test_tabs

type Tool = mouse | finger

fn middle_of(tab: BrowserTab, target: Str) -> Vec {
  box = tab.bounding_box(target)
  vec(box.x + box.width / 2.0, box.y + box.height / 2.0).map(F64.round)
}

fn press(tab: BrowserTab, tool: Tool, spot: Vec, length: Duration = 0s) {
  if tool == :finger {
    tab.finger_down(css("html"), spot.x, spot.y)
    wait(length)
    tab.finger_up()
  } else {
    tab.point_at(css("html"), spot.x, spot.y)
    tab.pointer_down()
    wait(length)
    tab.pointer_up()
  }
}

fn press_twice(tab: BrowserTab, tool: Tool, button: Str, gap: Duration) {
  spot = middle_of(tab, button)
  press(tab, tool, spot)
  wait(gap)
  press(tab, tool, spot)
}

fn expect_him_at_the_start(tab: BrowserTab) {
  expect tab.count(css(".sampler")) == 0 and is_solid_at(tab, 90.0, 300.0)
  expect text_of(tab, ".kept-count") == "200" and text_of(tab, ".time") == "0:00"
}

test "a double click on Start work or Try again leaves him at the start, with the clock waiting" {
  tab = open_game()
  press_twice(tab, :mouse, "Start work", 130ms)
  wait(4s)
  expect_him_at_the_start(tab)
  tab.click("Count heads")
  press_twice(tab, :mouse, "Try again", 130ms)
  wait(4s)
  expect_him_at_the_start(tab)
}

test "so does a double tap on a sideways phone" {
  tab = open_on_phone(844, 390)
  press_twice(tab, :finger, "Start work", 130ms)
  wait(4s)
  expect_him_at_the_start(tab)
}

test "after a double click on Back to work, he stays where he was standing" {
  tab = start_day(:monday)
  send_wolf(tab, 100.0, 100.0, 3s)
  tab.click("Pause")
  press_twice(tab, :mouse, "Back to work", 130ms)
  wait(4s)
  expect tab.count(css(".sampler")) == 0 and is_solid_at(tab, 100.0, 108.0)
}

test "a quick click elsewhere on the field sends him there" {
  tab = open_game()
  tab.click("Start work")
  wait(100ms)
  send_wolf(tab, 300.0, 230.0, 3s)
  expect text_of(tab, ".time") == "0:03" and is_solid_at(tab, 294.0, 232.0)
}

test "a click in the same spot sends him there once it's 600 ms later" {
  tab = open_game()
  spot = middle_of(tab, "Start work")
  press_twice(tab, :mouse, "Start work", 600ms)
  wait(6s)
  field = tab.bounding_box(css("#field"))
  expect text_of(tab, ".time") == "0:06"
  expect tab.color_at(css(".action"), spot.x - field.x, spot.y - field.y).a == 255
}

table Starter  | label: Str {
  start_work   | "Start work"
  back_to_work | "Back to work"
  start_over   | "Start over"
  try_again    | "Try again"
}

// Begins Monday afresh, and scrolls to the button on its card.
fn bring_up(tab: BrowserTab, starter: Starter) {
  if tab.count(css(".sampler")) == 0 { tab.press("p") }
  tab.click("Monday, 0 of 3 buttons")
  if starter != :start_work { tab.press_in("Start work", "enter") }
  if starter is :back_to_work | :start_over { tab.press("p") }
  if starter == :try_again { tab.click("Count heads") }
  tab.hover(starter.label)
}

// A press this far from the button's middle and this long after its click, held for `length`.
data Echo { x: F64 = 0.0, y: F64 = 0.0, delay: Duration = 130ms, length: Duration = 0s }

fn press_again(tab: BrowserTab, tool: Tool, spot: Vec, echo: Echo) {
  wait(echo.delay)
  press(tab, tool, spot + vec(echo.x, echo.y), length: echo.length)
  wait(1600ms - echo.delay - echo.length)
}

// On the phones, some of the cards' buttons lie over the panel, and not the field.
test "whatever is under it, a press does nothing within half a second and 30 px, and else acts" {
  set_time_limit(120s)
  (across, down, tool) =
    each((1280, 800, Tool.mouse), (568, 320, Tool.finger), (320, 568, Tool.finger))
  starter = each(Starter.all)
  tab = if tool == :finger { open_on_phone(across, down) } else { open_game() }

  // A key is never followed by a stray press, so it shows what the page should do.
  bring_up(tab, starter)
  tab.press_in(starter.label, "enter")
  wait(1600ms)
  untouched = tab.screen()
  for echo in [Echo { delay: 490ms, length: 100ms }, Echo { x: 21.0, y: 21.0 }, Echo { y: -29.0 }] {
    bring_up(tab, starter)
    spot = middle_of(tab, starter.label)
    press(tab, tool, spot)
    press_again(tab, tool, spot, echo)
    expect tab.screen() == untouched and tab.is_focused(css("#field"))
  }

  for echo in [Echo { delay: 510ms }, Echo { x: 22.0, y: -22.0 }] {
    bring_up(tab, starter)
    spot = middle_of(tab, starter.label)
    tab.press_in(starter.label, "enter")
    press_again(tab, tool, spot, echo)
    pressed = tab.screen()
    bring_up(tab, starter)
    press(tab, tool, spot)
    press_again(tab, tool, spot, echo)
    expect tab.screen() == pressed
  }
}

test "a stray press that's held and dragged steers nobody, and keys work all the while" {
  tab = open_game()
  press(tab, :mouse, middle_of(tab, "Start work"))
  tab.pointer_down()
  tab.press("2")
  expect chosen(tab) == "Left flank"
  tab.press_in("Unpick", "enter")
  expect text_of(tab, ".running b") == "Left flank"
  wait(1s)
  point_at(tab, 300.0, 100.0)
  wait(2s)
  expect_him_at_the_start(tab)
}

test "a press in between doesn't let a stray one through" {
  tab = open_game()
  spot = middle_of(tab, "Start work")
  press(tab, :mouse, spot)
  tab.click("Keep facing")
  press(tab, :mouse, spot)
  wait(2s)
  expect tab.attribute("Keep facing", "aria-pressed") == "true"
  expect_him_at_the_start(tab)
}

test "a stray press doesn't click a button either, however long it's held" {
  tool = each(Tool.all)
  tab = start_day(:monday)
  tab.click("Pause")
  spot = middle_of(tab, "Back to work")
  press(tab, tool, spot)
  tab.press("p")
  press(tab, tool, spot, length: 600ms)
  expect tab.is_visible("Tea break")
  press(tab, tool, spot)
  expect not tab.is_visible("Tea break")
}
