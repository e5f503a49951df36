// How the cards and the header share the screen.
import test_tabs { BoundingBox, BrowserTab, css, wait }
import ./helpers { open_on_phone, text_of }

with test_tabs

fn bottom(box: BoundingBox) -> F64 { box.y + box.height }

fn is_within(inner: BoundingBox, outer: BoundingBox) -> Bool {
  outer.x <= inner.x
    and inner.x + inner.width <= outer.x + outer.width
    and outer.y <= inner.y
    and bottom(inner) <= bottom(outer)
}

// Whether every match is wholly in the part of the veil that shows, and clear of the header.
fn is_readable(tab: BrowserTab, target: Str) -> Bool {
  (header, veil) = (tab.bounding_box(css(".game > header")), tab.bounding_box(css(".veil")))
  tab.bounding_boxes(target).all(box => is_within(box, veil) and not box.overlaps(header))
}

const heading = css(".sampler :is(h2, hgroup p)")

test "on a sideways phone, the field's name and the head count can be read as their cards open" {
  set_time_limit(120s)
  (across, down) = each((568, 320), (740, 360))
  tab = open_on_phone(across, down)
  expect text_of(tab, ".sampler h2") == "Home Meadow" and is_readable(tab, heading)
  tab.tap("Start work")
  wait(600ms)
  tab.tap("Count heads")
  expect tab.texts(heading) == ["Monday's head count, after 0:00", "0 of 6 in the pen"]
  expect is_readable(tab, heading)
  tab.scroll_by(css(".veil"), 0.0, 1000.0)
  expect is_readable(tab, "Try again") and is_readable(tab, "Save the portrait")
}

test "so can Sunday's longer head count" {
  tab = open_on_phone(844, 340)
  tab.tap("Sunday, 0 of 3 buttons")
  tab.tap("Start work")
  wait(600ms)
  tab.tap("Count heads")
  expect tab.texts(heading) == ["Sunday's head count, after 0:00", "0 of 16 in the pen"]
  expect is_readable(tab, heading)
}
