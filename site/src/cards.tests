import test_tabs { BrowserTab, css, role, wait }
import ./helpers {
  hold, lead_mondays_flock, open_game, send_wolf, snag_on_monday, start_day, text_of, win_monday,
}

with test_tabs

// Whether the portrait is pale at a point of its 440 by 480, as wool is and fur and grass aren't.
fn is_pale_at(tab: BrowserTab, x: F64, y: F64) -> Bool {
  scale = tab.bounding_box(css(".portrait")).width / 440.0
  tab.color_at(css(".portrait"), x * scale, y * scale).r > 195
}

type Mouth = smiling | turned_down | unclear

// The mouth on his felt nose is a pale line on black, and this goes by where its corners are.
fn mouth(tab: BrowserTab) -> Mouth {
  is_up = is_pale_at(tab, 211.5, 164.4) and is_pale_at(tab, 228.5, 164.4)
  is_down = is_pale_at(tab, 213.2, 167.9) and is_pale_at(tab, 226.8, 167.9)
  if is_up == is_down { :unclear } else if is_up { :smiling } else { :turned_down }
}

test "a full pen ends the day with a head count and a portrait, and leads on to the next" {
  tab = start_day(:monday)
  win_monday(tab)
  expect text_of(tab, ".sampler h2") == "6 of 6 in the pen"
  expect tab.texts(css(".heads span")) == ["1", "2", "3", "4", "5", "6"]
  expect text_of(tab, ".remains") == "Stitches: 200 kept, 0 darned and 0 on the ground."
  expect tab.count(css(".goals li.won")) == 3
  expect tab.is_visible(role(:img, "Portrait: Every Inch a Sheep"))

  // He has his trousers, there's no heap, and the third pair of sheep is the last.
  expect is_pale_at(tab, 193.0, 333.0) and not is_pale_at(tab, 318.0, 366.0)
  expect is_pale_at(tab, 348.0, 259.0) and not is_pale_at(tab, 390.0, 245.0)
  expect is_pale_at(tab, 102.0, 331.0)
  tab.press("enter")
  expect text_of(tab, ".sampler h2") == "The Long Hedge" and text_of(tab, ".penned") == "0 of 8"
}

test "from the last sheep's coming in, the advice is to keep them there, and then he smiles" {
  tab = start_day(:monday)
  lead_mondays_flock(tab)
  send_wolf(tab, 860.0, 300.0, 0s)
  var frames_all_in = 0
  while tab.count(css(".sampler")) == 0 {
    is_all_in = text_of(tab, ".penned") == "6 of 6"
    advice = text_of(tab, ".advice")
    expect (advice == "That's everyone. Keep them in while the gate shuts.") == is_all_in
    if is_all_in { frames_all_in += 1 }
    wait(200ms)
  }

  // The gate takes a second and a half, which is seven frames and a half.
  expect frames_all_in is 7 | 8
  expect text_of(tab, ".advice") == "" and mouth(tab) == :smiling
}

test "he smiles on the briefing, and not at a head count of none that's taken during a pause" {
  expect mouth(open_game()) == :smiling
  tab = start_day(:monday)
  hold(tab, "up", 600ms)
  wait(2600ms)
  tab.press("p")
  tab.click("Count heads")
  expect text_of(tab, ".sampler hgroup p") == "Monday's head count, after 0:03"
  expect text_of(tab, ".sampler h2") == "0 of 6 in the pen" and mouth(tab) == :turned_down
}

test "a thread that's never bitten takes the whole suit, and he sits for his portrait nude" {
  tab = start_day(:monday)
  tab.press("q")
  for (x, y) in [(620.0, 320.0), (90.0, 320.0), (620.0, 340.0)] { send_wolf(tab, x, y, 5s) }
  send_wolf(tab, 300.0, 340.0, 4s)
  expect text_of(tab, ".ledger") == "0 on the suit + 200 on the ground = 200 stitches"
  expect text_of(tab, ".advice")
    == "Nobody is fooled now. Drive the flock through the gate, or darn a side with loose yarn."
  tab.click("Count heads")
  expect tab.is_visible(role(:img, "Portrait: Nude with Crook"))
}

test "counting heads early shows who's missing, and what remains of the suit" {
  tab = start_day(:monday)
  snag_on_monday(tab)
  send_wolf(tab, 600.0, 545.0, 3s)
  [on_suit, on_ground, _] = tab.texts(css(".ledger b")) else panic("the sum has another form")
  tab.click("Count heads")
  expect text_of(tab, ".sampler h2") == "0 of 6 in the pen"
    and tab.count(css(".heads .missing")) == 6
  expect text_of(tab, ".remains")
    == "Stitches: {on_suit} kept, 0 darned and {on_ground} on the ground."
  expect tab.count(css(".goals li.won")) == 0

  // His trousers and the left of his cardigan are in the heap, and he still has the right.
  expect not is_pale_at(tab, 193.0, 333.0) and is_pale_at(tab, 318.0, 366.0)
  expect not is_pale_at(tab, 260.0, 274.0) and is_pale_at(tab, 180.0, 274.0)

  // Nobody was penned, so nobody sits with him.
  expect not is_pale_at(tab, 102.0, 331.0)
  expect tab.is_focused("Try again") and tab.is_disabled("Count heads")
}

test "the head count is of the sheep in the pen when it's taken, and not of those that have been" {
  set_time_limit(120s)
  goes_back_out = each(false, true)
  tab = start_day(:monday)
  send_wolf(tab, 330.0, 380.0, 3s)
  send_wolf(tab, 520.0, 315.0, 2s)
  send_wolf(tab, 680.0, 300.0, 2s)
  send_wolf(tab, 860.0, 300.0, 4s)
  if goes_back_out {
    send_wolf(tab, 720.0, 300.0, 2s)
    send_wolf(tab, 560.0, 320.0, 4s)
  }

  tab.click("Count heads")
  (count, heads) = if goes_back_out { (0, "??????") } else { (3, "123???") }
  expect text_of(tab, ".sampler h2") == "{count} of 6 in the pen"
  expect tab.texts(css(".heads span")).join("") == heads
  tab.click("Album")
  expect tab.texts(css("figcaption"))[0] == "Monday {count} of 6 sheep, 200 stitches"
}

test "the sun sets after three minutes, with half a minute's warning" {
  set_time_limit(120s)
  tab = start_day(:monday)
  hold(tab, "up", 600ms)
  wait(160s)
  expect tab.is_visible("Sunset in") and text_of(tab, ".time") == "0:20"
  expect text_of(tab, ".late .target") == "2:40 of 0:15"
  wait(20s)
  expect tab.is_visible("Monday's head count, after 3:00")
}

test "Space that's still held from a bite doesn't dismiss the head count" {
  tab = start_day(:monday)
  snag_on_monday(tab)
  tab.key_down("space")
  tab.click("Count heads")
  tab.key_repeat("space")
  tab.key_up("space")
  expect text_of(tab, ".sampler h2") == "0 of 6 in the pen"
}

test "a card waits for a fresh press, whatever key was held when it appeared" {
  set_time_limit(120s)
  key = each("space", "enter", "r", "p")
  (button, title) = each(
    ("Count heads", "0 of 6 in the pen"),
    ("Pause", "Tea break"),
    ("Friday, 0 of 3 buttons", "The Rams' Walk"),
  )
  tab = start_day(:monday)
  tab.key_down(key)
  if key == "p" { tab.click("Back to work") }
  tab.click(button)
  for _ in 0..3 { tab.key_repeat(key) }
  tab.key_up(key)
  expect text_of(tab, ".sampler h2") == title
  tab.press("space")
  expect tab.count(css(".sampler")) == 0
}
