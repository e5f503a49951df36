// Several fingers on the field at once, on an upright phone.
import test_tabs { BrowserTab, css, wait }
import ./helpers { is_solid_at, open_on_phone, spot_of }
import ./rules/geometry { Vec, vec }

with test_tabs

fn start_on_phone() -> BrowserTab {
  tab = open_on_phone(390, 664)
  tab.tap("Start work")
  wait(600ms)
  tab
}

fn put_down(tab: BrowserTab, finger: Int, place: Vec) {
  spot = spot_of(tab, place.x, place.y)
  tab.finger_down(css("#field"), spot.x, spot.y, finger: finger)
}

fn slide(tab: BrowserTab, finger: Int, place: Vec) {
  spot = spot_of(tab, place.x, place.y)
  tab.finger_move(css("#field"), spot.x, spot.y, finger: finger)
}

test "he follows the first finger after a second has brushed the field, and never turns to that" {
  tab = start_on_phone()
  put_down(tab, 1, vec(200.0, 300.0))
  wait(2s)
  put_down(tab, 2, vec(60.0, 100.0))
  wait(80ms)
  tab.finger_up(finger: 2)
  wait(400ms)
  expect is_solid_at(tab, 225.0, 300.0)  // That's his nose.
  slide(tab, 1, vec(400.0, 300.0))
  wait(3s)
  expect is_solid_at(tab, 400.0, 300.0) and is_solid_at(tab, 425.0, 300.0)
}

test "a second finger waits its turn, and takes over when the first is lifted" {
  tab = start_on_phone()
  put_down(tab, 1, vec(200.0, 300.0))
  put_down(tab, 2, vec(60.0, 100.0))
  wait(2s)
  expect is_solid_at(tab, 200.0, 300.0)
  tab.finger_up(finger: 1)
  wait(3s)
  expect is_solid_at(tab, 60.0, 100.0) and not is_solid_at(tab, 200.0, 300.0)
}
