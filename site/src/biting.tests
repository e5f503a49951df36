// Biting in Tuesday's hedge, at its ends and on the way through.
import test_tabs { BrowserTab, css, wait }
import ./helpers { is_solid_at, send_wolf, start_day, text_of }

with test_tabs

fn is_snagged(tab: BrowserTab) -> Bool { tab.has_text(css(".advice"), "Snagged!") }

test "where the hedge meets the wall, one bite frees him for nothing, until he walks out" {
  set_time_limit(120s)
  (x, y, time) = each((440.0, 8.0, 5s), (480.0, 595.0, 9s))
  tab = start_day(:tuesday)
  send_wolf(tab, x, y, time)
  expect is_snagged(tab)
  kept = text_of(tab, ".kept-count")
  tab.press("space")
  wait(12s)
  expect not is_snagged(tab) and tab.count(css(".running")) == 0 and tab.is_disabled("Bite thread")
  expect text_of(tab, ".kept-count") == kept
  send_wolf(tab, 300.0, 60.0, 1s)
  expect is_snagged(tab)
}

test "if he bites on his way through the hedge, he carries on and is caught again" {
  tab = start_day(:tuesday)
  send_wolf(tab, 600.0, 200.0, 2800ms)
  expect is_snagged(tab)
  tab.press("space")
  expect tab.is_disabled("Bite thread")
  wait(4s)
  expect is_snagged(tab) and tab.is_enabled("Bite thread") and is_solid_at(tab, 600.0, 200.0)
}
