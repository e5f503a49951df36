import test_tabs { BrowserTab, css, wait }
import ./helpers {
  chosen, hold, is_darning, is_solid_at, send_wolf, snag_on_monday, start_day, text_of,
}

with test_tabs

fn numbers_in(tab: BrowserTab, selector: Str) -> List<Int> {
  text_of(tab, selector).replace(",", " ").words().list().filter_map(word => word.to_int())
}

test "the clock waits for his first step, and stops for a pause" {
  tab = start_day(:monday)
  wait(3s)
  expect text_of(tab, ".time") == "0:00"
  hold(tab, "up", 400ms)
  wait(2s)
  expect text_of(tab, ".time") == "0:02"
  tab.press("p")
  wait(5s)
  expect tab.is_visible("Tea break") and text_of(tab, ".time") == "0:02"
  tab.press("p")
  wait(2200ms)
  expect not tab.is_visible("Tea break") and text_of(tab, ".time") == "0:04"
}

test "at one frame a second, the game slows down and doesn't jump ahead" {
  tab = start_day(:monday)
  tab.set_frame_rate(1)
  hold(tab, "up", 1s)
  for time in ["0:05", "0:10"] {
    wait(25s)
    expect text_of(tab, ".time") == time
  }
}

test "leaving the tab pauses the game, and lets go of the keys" {
  tab = start_day(:monday)
  tab.key_down("up")
  wait(600ms)
  tab.hide()
  tab.show()
  tab.click("Back to work")
  wait(2s)
  expect is_solid_at(tab, 95.0, 230.0)
}

test "the gauges and the sum follow the suit as it unravels" {
  tab = start_day(:monday)
  expect text_of(tab, ".ledger") == "200 on the suit + 0 on the ground = 200 stitches"
  snag_on_monday(tab)
  send_wolf(tab, 600.0, 545.0, 0s)
  for _ in 0..8 {
    [on_suit, on_ground, 200] = numbers_in(tab, ".ledger") else panic("the sum has another form")
    expect on_ground > 0 and on_suit + on_ground == 200
    expect numbers_in(tab, ".gauges li").sum() == on_suit
    wait(400ms)
  }

  expect tab.texts(css(".gauges li")).has("Rump 0, wolf")
  expect tab.texts(css(".gauges li")).has("Right flank 50, woolly")
}

test "the thread can be bitten only while it runs, by the button or by Space with Shift held" {
  by_key = each(true, false)
  tab = start_day(:monday)
  expect tab.is_disabled("Bite thread")
  snag_on_monday(tab)
  expect tab.has_text(css(".advice"), "Snagged! Your rump is unraveling.")
  if by_key { tab.press("shift+space") } else { tab.click("Bite thread") }
  wait(1s)
  kept = text_of(tab, ".ledger")
  send_wolf(tab, 250.0, 300.0, 2s)
  expect tab.is_disabled("Bite thread") and text_of(tab, ".ledger") == kept
}

test "with Shift held or Keep facing on, he goes north with his nose still to the east" {
  by_key = each(true, false)
  tab = start_day(:monday)
  if by_key { tab.key_down("shift") } else { tab.click("Keep facing") }
  expect tab.attribute("Keep facing", "aria-pressed") == "true"
  send_wolf(tab, 90.0, 150.0, 3s)
  expect is_solid_at(tab, 125.0, 160.0) and not is_solid_at(tab, 90.0, 125.0)
}

test "starting over knits the suit up again, and turns Keep facing off" {
  tab = start_day(:monday)
  snag_on_monday(tab)
  tab.press("f")
  tab.press("r")
  wait(1s)
  expect numbers_in(tab, ".ledger") == [200, 0, 200] and text_of(tab, ".time") == "0:00"
  expect tab.attribute("Keep facing", "aria-pressed") == "false"
}

test "the count rises as sheep come in, and falls as they follow him out" {
  tab = start_day(:monday)
  send_wolf(tab, 330.0, 380.0, 3s)
  send_wolf(tab, 520.0, 315.0, 2s)
  send_wolf(tab, 680.0, 300.0, 2s)
  send_wolf(tab, 860.0, 300.0, 4s)
  expect text_of(tab, ".penned") == "3 of 6"
  send_wolf(tab, 720.0, 300.0, 2s)
  send_wolf(tab, 560.0, 320.0, 4s)
  expect text_of(tab, ".penned") == "0 of 6"
}

test "the keys still work after a button has been clicked, and Space doesn't press it again" {
  tab = start_day(:monday)
  snag_on_monday(tab)
  tab.click("Keep facing")
  tab.press("space")
  expect tab.attribute("Keep facing", "aria-pressed") == "true" and tab.is_disabled("Bite thread")
  wait(1s)
  hold(tab, "up", 1s)
  expect not is_solid_at(tab, 240.0, 545.0)
}

test "a second finger can bite while the first is still steering" {
  tab = start_day(:monday)
  snag_on_monday(tab)
  tab.finger_down(css("#field"), 300.0, 550.0)
  tab.finger_down("Bite thread", 20.0, 10.0, finger: 2)
  tab.finger_up(finger: 2)
  expect tab.is_disabled("Bite thread")
}

// If one kept the focus, Space would press it again.
test "each control that acts as it's pressed also works by Enter, and doesn't keep the focus" {
  set_time_limit(120s)
  by_key = each(false, true)
  tab = start_day(:thursday)
  hood = css(".gauges button", showing: "Hood")
  for control in ["Darn", "Bleat", hood, "Unpick", "Bite thread"] {
    expect tab.is_enabled(control) and tab.attribute(control, "aria-pressed") != "true"
    if by_key { tab.press_in(control, "enter") } else { tab.click(control) }
    expect tab.is_disabled(control) or tab.attribute(control, "aria-pressed") == "true"
    expect not tab.is_focused(control)
  }
}

test "a gauge acts as it's pressed and again as it's let go, but Darn only as it's pressed" {
  tab = start_day(:thursday)
  tab.hover("Darn")
  tab.pointer_down()
  expect is_darning(tab)
  tab.press("e")
  tab.pointer_up()
  expect not is_darning(tab)

  tab.hover(css(".gauges button", showing: "Hood"))
  tab.pointer_down()
  expect chosen(tab) == "Hood"
  tab.press("2")
  expect chosen(tab) == "Left flank"
  tab.pointer_up()
  expect chosen(tab) == "Hood"
}

test "a right click works a gauge and Bite thread, but not the field, Unpick or Bleat" {
  tab = start_day(:monday)
  for target in [css("#field"), "Unpick", "Bleat"] { tab.right_click(target) }
  wait(2s)
  expect text_of(tab, ".time") == "0:00" and tab.count(css(".running")) == 0
  expect tab.is_enabled("Bleat")
  tab.right_click(css(".gauges button", showing: "Hood"))
  expect chosen(tab) == "Hood"
  tab.press("q")
  expect text_of(tab, ".running b") == "Hood"
  tab.right_click("Bite thread")
  wait(1600ms)
  expect tab.count(css(".running")) == 0 and text_of(tab, ".time") == "0:01"
}

test "a right click leaves Darn off" {
  tab = start_day(:thursday)
  tab.right_click("Darn")
  expect tab.is_enabled("Darn") and not is_darning(tab)
}

test "Shift still keeps him facing when it's been held through starting over" {
  tab = start_day(:monday)
  tab.key_down("shift")
  tab.press("r")
  wait(200ms)
  hold(tab, "up", 1600ms)
  expect tab.attribute("Keep facing", "aria-pressed") == "true"
  expect is_solid_at(tab, 125.0, 155.0) and not is_solid_at(tab, 90.0, 120.0)
}

type Interlude = briefing | pause | start_over | album | another_tab

// Does `meanwhile` at a time when he isn't being steered, or just before it, and goes back to work.
fn break_off(tab: BrowserTab, interlude: Interlude, meanwhile: fn()) {
  match interlude {
    :briefing => tab.click("Monday, 0 of 3 buttons")
    :pause => tab.press("p")
    :album => tab.click("Album")
    :start_over | :another_tab => {}
  }

  meanwhile()
  if interlude == :album { tab.click("Close") }
  if interlude == :another_tab {
    tab.hide()
    tab.show()
  }

  match interlude {
    :briefing => tab.click("Start work")
    :start_over => tab.press("r")
    :pause | :album | :another_tab => tab.click("Back to work")
  }
}

test "he keeps facing just when Shift is down, whenever it was pressed or let go" {
  set_time_limit(120s)
  (interlude, is_down, by_key) = (each(Interlude.all), each(true, false), each(true, false))
  tab = start_day(:monday)
  if not is_down { tab.key_down("shift") }
  break_off(tab, interlude, () => if is_down { tab.key_down("shift") } else { tab.key_up("shift") })
  if by_key { hold(tab, "up", 200ms) } else { send_wolf(tab, 90.0, 150.0, 200ms) }
  expect tab.attribute("Keep facing", "aria-pressed") == "{is_down}"
}
