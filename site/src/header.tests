import test_tabs { css, role, wait }
import ./helpers { hold, open_game, start_day, text_of }

with test_tabs

test "any day can be chosen, even in the middle of another, and some begin half undone" {
  tab = start_day(:monday)
  hold(tab, "up", 1s)
  tab.click("Wednesday, 0 of 3 buttons")
  expect text_of(tab, ".sampler h2") == "Washing Day" and text_of(tab, ".time") == "0:00"
  expect text_of(tab, ".ledger") == "50 on the suit + 150 on the ground = 200 stitches"
  expect tab.is_visible(role(:img, "Portrait: Wolf in Sheep's Trousers"))
  expect tab.texts(css(".goals li"))
    == ["Pen the whole flock", "…with 50 stitches kept", "…in 0:25 or less"]
}

test "opening the album stops the clock" {
  tab = start_day(:monday)
  hold(tab, "up", 600ms)
  tab.click("Album")
  wait(3s)
  tab.press("escape")
  expect tab.is_visible("Tea break") and text_of(tab, ".time") == "0:00"
}

test "the help lists the keys, and they do nothing while it's open" {
  tab = start_day(:monday)
  tab.click("How to play")
  for words in [
    "Start the field over",
    "Unpick starts a fence",
    "Darn sews loose yarn",
    "Choose the hood",
    "Bleat calls the strays",
    "Bleat to call the strays",
  ] {
    expect tab.has_text(role(:dialog), words)
  }

  tab.press("p")
  tab.click("Close")
  expect tab.is_visible("Tea break")
}

test "the sound stays off once it's been turned off" {
  tab = open_game()
  expect tab.attribute("Sound", "aria-pressed") == "true"
  tab.click("Sound")
  tab.reload()
  expect tab.attribute("Sound", "aria-pressed") == "false"
  tab.press("m")
  expect tab.attribute("Sound", "aria-pressed") == "true"
}
