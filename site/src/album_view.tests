// What goes into the album, and what it shows after a reload.
import test_tabs { becomes_true, css, role, wait }
import ./helpers {
  album_of, open_game, open_saved_album, send_wolf, start_day, text_of, win_monday,
}

with test_tabs

test "a win outlasts a worse try and a reload, and he picks up on the next day" {
  set_time_limit(120s)
  tab = start_day(:monday)
  win_monday(tab)
  tab.click("Try again")
  tab.click("Count heads")
  expect tab.count(css(".goals li.won")) == 0
  tab.reload()
  expect text_of(tab, ".sampler h2") == "The Long Hedge"
  expect tab.is_visible("Monday, 3 of 3 buttons")
  tab.click("Album")
  expect text_of(tab, ".award-count") == "3 of 21 buttons sewn on"
  expect tab.texts(css("figcaption"))[..2]
    == ["Monday 6 of 6 sheep, 200 stitches", "Tuesday Not worked yet"]
}

test "a day's buttons go by its own targets" {
  set_time_limit(120s)
  tab = start_day(:tuesday)
  send_wolf(tab, 170.0, 370.0, 3s)
  send_wolf(tab, 350.0, 300.0, 2s)
  send_wolf(tab, 500.0, 310.0, 2s)
  tab.press("space")
  wait(1s)
  send_wolf(tab, 650.0, 350.0, 2s)
  send_wolf(tab, 810.0, 370.0, 2s)
  send_wolf(tab, 810.0, 100.0, 6s)

  // That's within Tuesday's 150 stitches and 20 seconds, but not Monday's 200 and 15.
  expect text_of(tab, ".remains") == "Stitches: 163 kept, 0 darned and 37 on the ground."
  expect text_of(tab, ".time") == "0:16" and tab.count(css(".goals li.won")) == 3
  expect tab.is_visible("Tuesday, 3 of 3 buttons") and tab.is_visible("Monday, 0 of 3 buttons")
}

test "two tabs add to the same album" {
  (first, second) = (open_game(), open_game())
  second.click("Friday, 0 of 3 buttons")
  for tab in [first, second] { tab.click("Start work") }
  for tab in [first, second] { tab.click("Count heads") }
  first.click("Album")
  expect first.count(css(".gallery .portrait")) == 2
}

test "an album with an impossible flock in it is set aside" {
  portrait = `{"penned":99999999,"flock_size":99999999,"suit":{},"seconds":1}`
  tab = open_saved_album(album_of(:monday, portrait))
  expect tab.count(css(".empty-hoop")) == 7
}

test "an album with more darns on a side than stitches is set aside" {
  portrait = `{"penned":1,"flock_size":6,"suit":{"left":3,"darns":{"left":4}},"seconds":1}`
  tab = open_saved_album(album_of(:monday, portrait))
  expect tab.count(css(".empty-hoop")) == 7
}

test "an album from before there was darning opens with its buttons and portraits, undarned" {
  tab = open_saved_album(
    `{"entries":{"monday":{"portrait":{"penned":6,"flock_size":6,`
      + `"suit":{"face":50,"left":50,"right":50,"rump":50},"seconds":12},`
      + `"awards":["full_flock","tidy_suit","brisk_work"]},`
      + `"tuesday":{"portrait":{"penned":8,"flock_size":8,`
      + `"suit":{"face":31,"left":50,"right":50,"rump":0},"seconds":41},"awards":["full_flock"]}}}`
  )
  expect text_of(tab, ".award-count") == "4 of 21 buttons sewn on"
  expect tab.texts(css("figcaption"))[..2]
    == ["Monday 6 of 6 sheep, 200 stitches", "Tuesday 8 of 8 sheep, 131 stitches"]
  expect tab.is_visible(role(:img, "Portrait: Every Inch a Sheep"))
  expect tab.is_visible(role(:img, "Portrait: Best Seen from the Front"))
}

test "Sunday's portrait can be saved, and leads to the album" {
  tab = start_day(:sunday)
  tab.click("Count heads")
  tab.click("Save the portrait")
  expect becomes_true(5s, () => tab.downloads().size == 1)
  expect tab.downloads()[0].name == "sheep-suit-sunday.png"
    and tab.downloads()[0].body.size > 20_000
  tab.click("See the week's album")
  expect tab.texts(css("figcaption"))[6] == "Sunday 0 of 16 sheep, 200 stitches"
}
