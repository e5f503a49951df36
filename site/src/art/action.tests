import test_tabs { TestColor, wait }
import ../helpers {
  Twins, break_wednesdays_fence, color_of, hold, is_solid_at, start_day, text_of, win_monday,
}
import ../rules/sheep { Sheep }

with test_tabs

fn is_like(color: TestColor, r: Int, g: Int, b: Int) -> Bool {
  color.a > 200 and (color.r - r).abs() + (color.g - g).abs() + (color.b - b).abs() < 40
}

// The mood that a player would read from what's over a sheep: a pink heart, a yellow alarm or
// nothing.
fn mood_shown(twins: Twins, sheep: Sheep) -> Mood {
  color = twins.color_at(sheep.pose.place + vec(2.8, -24.5))
  if is_like(color, 232, 100, 138) { return :following }
  if is_like(color, 255, 210, 63) { :fleeing } else { :grazing }
}

test "every sheep is drawn where it stands, with a heart if it follows and an alarm if it flees" {
  twins = break_wednesdays_fence()
  flock = twins.pasture.flock
  moods = flock.map(sheep => twins.pasture.mood_of(sheep))
  expect Mood.all.all(mood => moods.has(mood))
  expect flock.map(sheep => mood_shown(twins, sheep)) == moods

  // A fleece is white with gray curls, where yarn is cream.
  for sheep in flock {
    fleece = twins.color_at(sheep.pose.place)
    expect fleece.a == 255 and fleece.b > 200 and fleece.r - fleece.b < 10
  }
}

// Whether any pixel within half a unit passes, since a thin line can fall between two of them.
fn shows_near(twins: Twins, place: Vec, passes: fn(TestColor) -> Bool) -> Bool {
  [vec(0.0, 0.0), vec(0.5, 0.5), vec(-0.5, 0.5), vec(0.5, -0.5), vec(-0.5, -0.5)].any(
    nudge => passes(twins.color_at(place + nudge))
  )
}

fn is_cream(color: TestColor) -> Bool { is_like(color, 255, 246, 224) }

// Whether no animal, nor the mark over a sheep, is painted over a place.
fn is_in_view(pasture: Pasture, place: Vec) -> Bool {
  distance(place, pasture.wolf.pose.place) > 50.0
    and pasture.flock.all(sheep => distance(place, sheep.pose.place - vec(0.0, 4.0)) > 28.0)
}

test "every stitch on the ground is drawn, whether it's sound, strained or snapped" {
  set_time_limit(120s)
  var twins = break_wednesdays_fence()
  twins.stand(2)
  twins.trot(:down, 3)
  expect text_of(twins.tab, ".ledger") == "50 on the suit + 150 on the ground = 200 stitches"

  ground = twins.pasture.wool.ground
  var sound = 0, strained = 0, snapped = 0
  for i, stitch in ground {
    if not is_in_view(twins.pasture, stitch.to) { continue }
    kink = (stitch.to - stitch.from).perpendicular() * if i % 2 == 0 { 0.25 } else { -0.25 }
    middle = twins.color_at(stitch.from.mix(stitch.to, 0.5) + kink)
    if stitch.wear >= 1.0 {
      // It lies in a curl to one side, and no longer looks like a fence.
      curl = stitch.to + from_angle(F64(i) * 2.4) * 7.0 + from_angle(F64(i) + 2.1) * 2.8
      expect shows_near(twins, curl, color => is_like(color, 205, 185, 143))
      expect not is_cream(middle)
      snapped += 1
    } else if stitch.wear > 0.5 {
      expect middle.a == 255 and middle.r > 220 and middle.g < 170
      strained += 1
    } else {
      expect middle.a == 255 and middle.r > 235 and middle.g > 150
      sound += 1
    }
  }

  expect sound > 100 and strained >= 3 and snapped >= 5
}

test "the ground is pale or dark as far as a sheep can see, and turns dark at half a side" {
  var twins = Twins(:tuesday)
  twins.trot(:right, 17)
  expect twins.pasture.wool.suit == Suit { face: 26, rump: 24 }

  // He faces east. These are the degrees at each edge of his face, his right flank and his rump.
  wolf = twins.pasture.wolf.pose.place
  for (degrees, is_woolly) in [
    (-20.0, true), (42.0, true), (48.0, true), (132.0, true), (138.0, false), (200.0, false),
  ] {
    way = from_angle(degrees.to_radians())
    ground = twins.color_at(wolf + way * 176.0)
    expect ground.a > 30 and (ground.r > 240) == is_woolly
    expect twins.color_at(wolf + way * 187.0).a > 30 and twins.color_at(wolf + way * 194.0).a == 0
  }
}

test "the gate stands open until the whole flock is in, and is shut at the head count" {
  tab = start_day(:monday)
  expect not is_solid_at(tab, 700.0, 285.0) and not is_solid_at(tab, 700.0, 315.0)
  win_monday(tab)
  expect is_solid_at(tab, 700.0, 285.0) and is_solid_at(tab, 700.0, 315.0)
}

test "his reach is ringed just while he darns, even before the clock has started" {
  var twins = Twins(:thursday)
  edge = twins.pasture.wolf.pose.place + vec(0.0, 40.0)
  for is_darning in [true, false] {
    twins.darn(:rump)
    expect (twins.color_at(edge).a == 255) == is_darning
  }
}

// He breaks Wednesday's southern fence, and then darns with the northern, which was laid first.
test "snapped yarn is drawn just where it was, however much other yarn he has picked up" {
  set_time_limit(120s)
  var twins = Twins(:wednesday)
  twins.trot(:right, 14)
  twins.trot(:down, 3)
  twins.stand(14)
  before = copy twins.pasture.wool.ground
  twins.trot(:up, 10)
  twins.darn(:face)
  twins.stand(3)
  expect twins.pasture.wool.suit.darned(:face) == 6

  var curls = 0
  for i, stitch in before {
    if not stitch.is_snapped() or not is_in_view(twins.pasture, stitch.to) { continue }
    curl = stitch.to + from_angle(F64(i) * 2.4) * 7.0 + from_angle(F64(i) + 2.1) * 2.8
    expect i >= 50 and shows_near(twins, curl, color => is_like(color, 205, 185, 143))
    curls += 1
  }

  expect curls >= 3
}

// Whether the dark edge of a letter lies somewhere on a line across `place`.
fn shows_lettering(twins: Twins, place: Vec) -> Bool {
  List
    .filled_by(16, i => place + vec(F64(i * 3 - 24), 0.0))
    .any(point => is_like(twins.color_at(point), 46, 39, 51))
}

test "a bleat's word and its ring stay where he made it, until the call is over" {
  var twins = Twins(:monday)
  (word, edge) = (vec(90.0, 260.0), vec(490.0, 300.0))
  expect not shows_lettering(twins, word) and twins.color_at(edge).a == 0
  twins.bleat()
  expect shows_lettering(twins, word) and twins.color_at(edge).a == 255
  twins.trot(:down, 4)
  expect shows_lettering(twins, word) and twins.color_at(edge).a == 255
  for x in [484.0, 496.0] { expect twins.color_at(vec(x, 300.0)).a == 0 }
  twins.stand(10)
  expect twins.color_at(edge).a > 0
  twins.stand(1)
  expect not shows_lettering(twins, word) and twins.color_at(edge).a == 0
}

// A canvas rounds the color of a pixel that's mostly clear.
fn is_plum(color: TestColor) -> Bool { is_like(TestColor { ..color, a: 255 }, 110, 36, 70) }

test "dusk falls over the last minute, until it's two fifths opaque" {
  set_time_limit(120s)
  tab = start_day(:monday)
  hold(tab, "up", 600ms)
  wait(118400ms)
  expect text_of(tab, ".time") == "1:59" and color_of(tab, ".action", 900.0, 550.0).a == 0
  wait(31s)
  halfway = color_of(tab, ".action", 900.0, 550.0)
  expect text_of(tab, ".late .target") == "2:30 of 0:15" and is_plum(halfway) and halfway.a == 51
  wait(30s)
  sunset = color_of(tab, ".action", 900.0, 550.0)
  expect tab.is_visible("Monday's head count, after 3:00") and is_plum(sunset) and sunset.a == 102
}
