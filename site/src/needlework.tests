// Choosing, unpicking and darning, by keys, mouse and touch. On Thursday his rump is bare, so he
// can darn at once.
import test_tabs { css, role, wait }
import ./helpers { chosen, is_darning, send_wolf, start_day, text_of, win_monday }

with test_tabs

test "a gauge or its key chooses a side, and each try begins with the rump" {
  tab = start_day(:monday)
  expect chosen(tab) == "Rump"
  for i, label in ["Hood", "Left flank", "Right flank", "Rump"] {
    tab.press("{i + 1}")
    expect chosen(tab) == label
  }

  for label in ["Right flank", "Hood", "Rump", "Left flank"] {
    tab.click(css(".gauges button", showing: label))
    expect chosen(tab) == label
  }

  tab.press("r")
  expect chosen(tab) == "Rump"
}

test "the keys that choose, unpick and darn work with Shift held, and none starts the clock" {
  tab = start_day(:thursday)
  tab.key_down("shift")
  tab.press("e")
  wait(2s)
  expect is_darning(tab) and tab.is_disabled("Unpick")
  tab.press("3")
  expect chosen(tab) == "Right flank" and not is_darning(tab) and tab.is_disabled("Darn")
  tab.press("q")
  wait(2s)
  expect text_of(tab, ".running b") == "Right flank" and text_of(tab, ".time") == "0:00"
}

test "a thread that's unpicked before his first step can be bitten, which starts the clock" {
  tab = start_day(:monday)
  tab.click("Unpick")
  expect tab.is_disabled("Unpick")
  tab.press("space")
  wait(1600ms)
  expect not tab.is_disabled("Unpick") and text_of(tab, ".time") == "0:01"
}

test "a pause keeps darning on and takes no needlework, and a new try begins with it off" {
  tab = start_day(:thursday)
  tab.press("e")
  tab.press("p")
  for key in ["e", "1", "q"] { tab.press(key) }
  tab.click("Back to work")
  expect is_darning(tab) and chosen(tab) == "Rump"
  tab.press("r")
  expect not is_darning(tab)
}

test "each press of Darn turns it on or off just once, however it's pressed" {
  tab = start_day(:thursday, phone: (1280, 800))
  tab.click("Darn")
  expect is_darning(tab)
  tab.tap("Darn")
  expect not is_darning(tab)
  tab.press_in("Darn", "enter")
  expect is_darning(tab)
  tab.key_down("e")
  tab.key_repeat("e")
  tab.key_up("e")
  expect not is_darning(tab)
}

test "a second finger can darn, choose and unpick while the first is still steering" {
  tab = start_day(:thursday)
  tab.finger_down(css("#field"), 300.0, 150.0)
  tab.finger_down("Darn", 20.0, 10.0, finger: 2)
  tab.finger_up(finger: 2)
  expect is_darning(tab)
  tab.finger_down(css(".gauges button", showing: "Hood"), 20.0, 10.0, finger: 2)
  tab.finger_up(finger: 2)
  tab.finger_down("Unpick", 20.0, 10.0, finger: 2)
  tab.finger_up(finger: 2)
  expect text_of(tab, ".running b") == "Hood"
}

test "a bramble turns darning off, and E and Q do nothing until he has bitten through" {
  tab = start_day(:thursday)
  tab.click("Darn")
  send_wolf(tab, 630.0, 60.0, 7s)
  expect text_of(tab, ".running b") == "Hood"
  for key in ["3", "q", "4", "e", "space", "e", "q"] {
    tab.press(key)
    expect not is_darning(tab) and text_of(tab, ".running b") == "Hood"
    expect tab.is_disabled("Darn") and tab.is_disabled("Unpick")
  }

  wait(1s)
  tab.press("e")
  expect is_darning(tab) and tab.count(css(".running")) == 0
}

test "the kept stitches and the time show beside their targets, and darns don't count as kept" {
  tab = start_day(:thursday)
  tab.press("e")
  send_wolf(tab, 130.0, 80.0, 3s)
  [on_suit, _, _] = tab.texts(css(".ledger b")) else panic("the sum has another form")
  expect on_suit.to_int() is some(171..=180)
  expect tab.texts(css(".tallies dd")) == ["0 of 9", "150", "target 150", "0:03", "target 0:25"]
}

test "he unpicks a flank, darns it back and fills the pen, and the album remembers" {
  set_time_limit(120s)
  tab = start_day(:monday)
  tab.press("2")
  tab.press("q")
  send_wolf(tab, 340.0, 300.0, 3s)
  tab.press("space")
  wait(1s)
  expect tab.texts(css(".gauges li"))
    == ["Hood 50, woolly", "Left flank 20, wolf", "Right flank 50, woolly", "Rump 50, woolly"]

  tab.click("Darn")
  send_wolf(tab, 90.0, 300.0, 5s)
  expect tab.texts(css(".gauges li"))[1] == "Left flank 50, woolly, 30 darned"
    and not is_darning(tab)
  expect tab.attribute(css(".gauges li:nth-child(2) .kept"), "style") == "width: 40%;"
  expect tab.attribute(css(".gauges li:nth-child(2) .darned"), "style") == "width: 60%;"

  send_wolf(tab, 300.0, 150.0, 3s)
  win_monday(tab)
  expect text_of(tab, ".remains") == "Stitches: 170 kept, 30 darned and 0 on the ground."
  expect tab.texts(css(".goals li.won")) == ["Pen the whole flock (won)"]
  tab.reload()
  tab.click("Album")
  expect tab.texts(css("figcaption"))[0] == "Monday 6 of 6 sheep, 200 stitches, 30 of them darned"
  expect tab.is_visible(role(:img, "Portrait: Make Do and Mend"))
}
