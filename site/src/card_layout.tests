// How the cards and the header share the screen.
import test_tabs { BoundingBox, BrowserTab, css, wait }
import ./helpers { open_game, open_on_phone, start_day, stray_press_wait, text_of }

with test_tabs

fn bottom(box: BoundingBox) -> F64 { box.y + box.height }

fn is_within(inner: BoundingBox, outer: BoundingBox) -> Bool {
  outer.x <= inner.x
    and inner.x + inner.width <= outer.x + outer.width
    and outer.y <= inner.y
    and bottom(inner) <= bottom(outer)
}

// Whether every match is wholly in the part of the veil that shows, and clear of the header.
fn is_readable(tab: BrowserTab, target: Str) -> Bool {
  (header, veil) = (tab.bounding_box(css(".game > header")), tab.bounding_box(css(".veil")))
  tab.bounding_boxes(target).all(box => is_within(box, veil) and not box.overlaps(header))
}

const heading = css(".sampler :is(h2, hgroup p)")

test "on a sideways phone, the field's name and the head count can be read as their cards open" {
  set_time_limit(120s)
  (across, down) = each((568, 320), (740, 360))
  tab = open_on_phone(across, down)
  expect text_of(tab, ".sampler h2") == "Home Meadow" and is_readable(tab, heading)
  tab.tap("Start work")
  wait(stray_press_wait)
  tab.tap("Count heads")
  expect tab.texts(heading) == ["Monday's head count, after 0:00", "0 of 6 in the pen"]
  expect is_readable(tab, heading)
  tab.scroll_by(css(".veil"), 0.0, 1000.0)
  expect is_readable(tab, "Try again") and is_readable(tab, "Save the portrait")
}

test "so can Sunday's longer head count" {
  tab = start_day(:sunday, phone: (844, 340))
  tab.tap("Count heads")
  expect tab.texts(heading) == ["Sunday's head count, after 0:00", "0 of 16 in the pen"]
  expect is_readable(tab, heading)
}

// This leaves the card scrolled to its end, which the next one mustn't inherit.
fn expect_the_card_to_read(tab: BrowserTab, screen: BoundingBox) {
  expect is_readable(tab, heading)
  (header, veil) = (tab.bounding_box(css(".game > header")), tab.bounding_box(css(".veil")))
  expect is_within(veil, screen) and not tab.overflows_horizontally(css(".veil, .sampler"))

  controls = tab.bounding_boxes(css(".game > header :is(h1, button)"))
  expect controls.size == 11 and is_within(header, screen)
  for i, control in controls {
    expect is_within(control, header) and control.width >= 28.0
    expect controls[..i].all(other => not other.overlaps(control))
  }

  tab.scroll_by(css(".veil"), 0.0, -1000.0)
  expect tab.bounding_box(css(".sampler")).y >= max(veil.y, bottom(header))
  tab.scroll_by(css(".veil"), 0.0, 1000.0)
  expect bottom(tab.bounding_box(css(".sampler"))) <= bottom(veil)
  expect is_readable(tab, css(".sampler button"))
}

// These are the smallest screens, common phones, and both sides of each change of layout.
test "on any screen, every card opens at its heading and scrolls to its ends, clear of the header" {
  set_time_limit(120s)
  (across, down) = each(
    (568, 320),
    (640, 360),
    (740, 360),
    (844, 340),
    (1400, 320),
    (568, 567),
    (568, 568),
    (320, 568),
    (360, 568),
    (390, 664),
    (1056, 609),
    (1057, 608),
    (1057, 609),
    (1057, 1400),
  )
  tab = if each(true, false) { open_on_phone(across, down) } else { open_game() }
  tab.resize(across, down)
  screen = BoundingBox { x: 0.0, y: 0.0, width: F64(across), height: F64(down) }

  // Sunday has the longest head count, and its briefing is shown both before and after that.
  tab.click("Sunday, 0 of 3 buttons")
  expect_the_card_to_read(tab, screen)
  tab.press("enter")
  tab.press("p")
  expect_the_card_to_read(tab, screen)
  tab.press("enter")
  tab.click("Count heads")
  expect_the_card_to_read(tab, screen)
  tab.click("Sunday, 0 of 3 buttons")
  expect_the_card_to_read(tab, screen)
}
