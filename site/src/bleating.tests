// Bleating, by keys, mouse and touch.
import test_tabs { css, wait }
import ./helpers { Twins, is_darning, is_solid_at, open_game, start_day, text_of }

with test_tabs

test "a bleat starts the clock, and the one ewe who hears it on Saturday comes" {
  var twins = Twins(:saturday)
  expect is_solid_at(twins.tab, 513.0, 94.0)
  twins.bleat()
  twins.stand(5)
  expect text_of(twins.tab, ".time") == "0:01" and not is_solid_at(twins.tab, 513.0, 94.0)
  for sheep in twins.pasture.flock { expect twins.color_at(sheep.pose.place).a == 255 }
}

test "he waits ten seconds between bleats, however long the pause, unless he starts over" {
  tab = start_day(:monday)
  tab.click("Bleat")
  wait(1s)
  tab.press("p")
  wait(1m)
  tab.click("Back to work")
  wait(8800ms)
  expect tab.is_disabled("Bleat") and text_of(tab, ".time") == "0:09"
  tab.press("b")
  wait(200ms)
  expect not tab.is_disabled("Bleat") and text_of(tab, ".time") == "0:10"
  tab.press("b")
  expect tab.is_disabled("Bleat")
  tab.press("r")
  expect not tab.is_disabled("Bleat")
}

test "he can't bleat before work or during a pause" {
  tab = open_game()
  for resume in ["Start work", "Back to work"] {
    expect tab.is_disabled("Bleat")
    tab.press("b")
    tab.click(resume)
    expect not tab.is_disabled("Bleat")
    tab.press("p")
  }
}

test "Shift and B bleats while he darns, and costs no stitches" {
  tab = start_day(:thursday)
  tab.click("Darn")
  tab.press("shift+b")
  wait(1s)
  expect tab.is_disabled("Bleat") and is_darning(tab)
  expect text_of(tab, ".ledger") == "150 on the suit + 50 on the ground = 200 stitches"
}

test "B does nothing while he bites, and works as soon as he has finished" {
  tab = start_day(:thursday)
  for key in ["1", "q", "space", "b"] { tab.press(key) }
  wait(600ms)
  expect tab.is_disabled("Bleat")
  wait(200ms)
  expect not tab.is_disabled("Bleat")
  tab.press("b")
  expect tab.is_disabled("Bleat")
}

test "a second finger can bleat while the first is still steering" {
  tab = start_day(:monday)
  tab.finger_down(css("#field"), 300.0, 150.0)
  tab.finger_down("Bleat", 20.0, 10.0, finger: 2)
  tab.finger_up(finger: 2)
  expect tab.is_disabled("Bleat")
}
