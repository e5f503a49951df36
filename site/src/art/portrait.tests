import json
import test_tabs { BrowserTab, TestColor, css }
import ../helpers { album_of, open_saved_album }
import ../rules/suit { Darns }

with test_tabs

// Opens the album with just this portrait in it.
fn sit_for(outcome: Outcome) -> BrowserTab {
  open_saved_album(album_of(:sunday, json.encode(outcome)))
}

fn sample(tab: BrowserTab, place: Vec) -> TestColor {
  scale = tab.bounding_box(css(".gallery .portrait")).width / 440.0
  tab.color_at(css(".gallery .portrait"), place.x * scale, place.y * scale)
}

// Wool is warm, unlike his pale chest and the sky.
fn is_wool(color: TestColor) -> Bool { color.r > 195 and color.g > 170 and color.r > color.b + 20 }

// Loose threads hang across him, but one is too thin to cover all three of these points.
fn shows_stitch(tab: BrowserTab, place: Vec) -> Bool {
  [vec(-3.0, -1.0), vec(3.0, -1.0), vec(0.0, 4.0)].all(
    off => is_wool(sample(tab, throat + place + off))
  )
}

test "the portrait wears each side down to its own last stitch, and the heap has the rest" {
  suit = Suit { face: 35, left: 27, right: 7, rump: 19 }
  tab = sit_for(Outcome { penned: 0, flock_size: 16, suit, seconds: 60 })
  for side in Side.all {
    (places, worn) = (stitch_places(side), suit.stitches(side))
    expect shows_stitch(tab, places[worn - 1]) and not shows_stitch(tab, places[worn])
  }

  // A heap of 112 curls reaches about 43 from its foot, and one of half as many about 32.
  expect is_wool(sample(tab, heap_foot + vec(38.0, -6.0)))
  expect not is_wool(sample(tab, heap_foot + vec(50.0, -6.0)))
}

test "the portrait seats as many sheep as were penned, and its caption says so" {
  penned = each(1, 9, 16)
  tab = sit_for(Outcome { penned: Size(penned), flock_size: 16, suit: Suit {}, seconds: 60 })
  for number in 0..18 {
    muzzle = sample(tab, seat(number) + vec(0.0, 8.0))
    expect (muzzle.r + muzzle.g + muzzle.b < 180) == (number < penned)
  }

  expect tab.texts(css("figcaption"))[6] == "Sunday {penned} of 16 sheep, 200 stitches"
}

// A darn is blue with a blue cross, and either may be under the point.
fn shows_darn(tab: BrowserTab, place: Vec) -> Bool {
  color = sample(tab, throat + place)
  color.b > 160 and color.b > color.r + 15
}

test "the portrait shows each side's last stitches as darns, and the rest as knitting" {
  suit = Suit { darns: Darns { face: 12, left: 30, right: 1, rump: 31 } }
  tab = sit_for(Outcome { penned: 0, flock_size: 16, suit, seconds: 60 })
  for side in Side.all {
    (places, kept) = (stitch_places(side), suit.kept(side))
    expect shows_darn(tab, places[kept]) and shows_darn(tab, places[49])
    expect not shows_darn(tab, places[kept - 1]) and not shows_darn(tab, places[5])
  }
}
