// Several fingers on the field at once, on an upright phone.
import random
import test_tabs { BrowserTab, css, wait }
import ./helpers { has_a_cross, is_solid_at, spot_of, start_day }
import ./rules/geometry { Vec, vec }

with test_tabs

const upright = (390, 664)

fn put_down(tab: BrowserTab, finger: Int, place: Vec) {
  spot = spot_of(tab, place.x, place.y)
  tab.finger_down(css("#field"), spot.x, spot.y, finger: finger)
}

fn slide(tab: BrowserTab, finger: Int, place: Vec) {
  spot = spot_of(tab, place.x, place.y)
  tab.finger_move(css("#field"), spot.x, spot.y, finger: finger)
}

test "he follows the first finger after a second has brushed the field, and never turns to that" {
  tab = start_day(:monday, phone: upright)
  put_down(tab, 1, vec(200.0, 300.0))
  wait(2s)
  put_down(tab, 2, vec(60.0, 100.0))
  wait(80ms)
  tab.finger_up(finger: 2)
  wait(400ms)
  expect is_solid_at(tab, 225.0, 300.0)  // That's his nose.
  slide(tab, 1, vec(400.0, 300.0))
  wait(3s)
  expect is_solid_at(tab, 400.0, 300.0) and is_solid_at(tab, 425.0, 300.0)
}

test "a second finger waits its turn, and takes over when the first is lifted" {
  tab = start_day(:monday, phone: upright)
  put_down(tab, 1, vec(200.0, 300.0))
  put_down(tab, 2, vec(60.0, 100.0))
  wait(2s)
  expect is_solid_at(tab, 200.0, 300.0)
  tab.finger_up(finger: 1)
  wait(3s)
  expect is_solid_at(tab, 60.0, 100.0) and not is_solid_at(tab, 200.0, 300.0)
}

// Each touch has a place of its own, too far off for him to reach, so a cross marks it if he's
// sent.
fn place_for(turn: Int) -> Vec { vec(650.0, 60.0 + 50.0 * F64(turn)) }

test "however fingers come and go, he's sent just where the earliest that's still down last was" {
  set_time_limit(120s)

  // A run takes seconds in Chromium, so there are a dozen seeds in place of generated inputs.
  var rng = random.new(each(0..12))
  tab = start_day(:monday, phone: upright)

  // The turns at which each finger that's down arrived, and last moved.
  var down = Map<Int, (Int, Int)>(), steered_at = 0
  for turn in 0..10 {
    (finger, slides) = (1 + rng.below(3), rng.below(2) == 0)
    match down.get(finger) {
      none => {
        put_down(tab, finger, place_for(turn))
        down[finger] = (turn, turn)
      }
      some((arrived, _)) if slides => {
        slide(tab, finger, place_for(turn))
        down[finger] = (arrived, turn)
      }
      some(_) => {
        tab.finger_up(finger: finger)
        _ = down.swap_remove(finger)
      }
    }

    if down.values().min() is some((_, moved)) { steered_at = moved }
    wait(200ms)
    expect has_a_cross(tab, place_for(steered_at))
  }
}

test "a finger that's lifted off the field's edge, or interrupted, doesn't keep the next one waiting" {
  is_interrupted = each(false, true)
  tab = start_day(:monday, phone: upright)
  for finger in 1..=2 { put_down(tab, finger, place_for(finger)) }
  if is_interrupted {
    tab.cancel_touch()
  } else {
    // This replaces the canvases that the fingers came down on.
    tab.resize(390, 660)
    for finger in reverse 1..=2 {
      slide(tab, finger, vec(-100.0, 300.0))
      tab.finger_up(finger: finger)
    }
  }

  wait(1s)
  expect is_solid_at(tab, 90.0, 300.0) == is_interrupted
  put_down(tab, 3, place_for(3))
  wait(200ms)
  expect has_a_cross(tab, place_for(3))
}
