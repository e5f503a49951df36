// Steps and questions that the page's tests share. Places are in the field's units.
import test_tabs { BrowserTab, TestColor, css, open_blank_tab, open_tab, wait }
import ./rules/geometry { Vec, vec }
import ./rules/pasture { Pasture }
import ./rules/suit { Side }
import ./rules/week { Day }
import ./rules/wolf { Steering }

// The game plays the same at any frame rate, and a low one makes the tests quick.
pub fn open_game() -> BrowserTab {
  tab = open_tab("/")
  tab.set_frame_rate(5)
  tab
}

pub fn open_on_phone(across: Int, down: Int) -> BrowserTab {
  tab = open_blank_tab()
  tab.add_touch_screen()
  tab.resize(across, down)
  tab.visit("/")
  tab.set_frame_rate(5)
  tab
}

// For half a second after a card's button has started play, a press near it is taken for the second
// half of a double click. This wait outlasts that, and is a whole number of frames.
pub const stray_press_wait = 600ms

// Starts work on a fresh day, by mouse or on a phone of this size, and waits until any press
// counts.
pub fn start_day(day: Day, phone: (Int, Int)? = none) -> BrowserTab {
  tab = if phone is some((across, down)) { open_on_phone(across, down) } else { open_game() }
  for label in ["{day.label}, 0 of 3 buttons", "Start work"] {
    if phone is none { tab.click(label) } else { tab.tap(label) }
  }

  wait(stray_press_wait)
  tab
}

// Opens the album in a browser that has saved this JSON.
pub fn open_saved_album(album: Str) -> BrowserTab {
  tab = open_blank_tab()
  tab.store(:local, "album", album)
  tab.visit("/")
  tab.click("Album")
  tab
}

// The JSON of an album that has just this portrait, and no buttons.
pub fn album_of(day: Day, portrait: Str) -> Text {
  `{"entries":{"` + day.name + `":{"awards":[],"portrait":` + portrait + "}}}"
}

// Where a place is drawn, in pixels from the field's top left corner. Upright, its east is at the
// top.
pub fn spot_of(tab: BrowserTab, x: F64, y: F64) -> Vec {
  box = tab.bounding_box(css("#field"))
  if box.height > box.width {
    vec(y, 960.0 - x) * (box.height / 960.0)
  } else {
    vec(x, y) * (box.width / 960.0)
  }
}

pub fn point_at(tab: BrowserTab, x: F64, y: F64) {
  spot = spot_of(tab, x, y)
  tab.point_at(css("#field"), spot.x, spot.y)
}

pub fn send_wolf(tab: BrowserTab, x: F64, y: F64, time: Duration) {
  point_at(tab, x, y)
  tab.pointer_down()
  tab.pointer_up()
  wait(time)
}

pub fn hold(tab: BrowserTab, key: Str, time: Duration) {
  tab.key_down(key)
  wait(time)
  tab.key_up(key)
}

pub fn color_of(tab: BrowserTab, layer: Str, x: F64, y: F64) -> TestColor {
  spot = spot_of(tab, x, y)
  tab.color_at(css(layer), spot.x, spot.y)
}

// Only the animals and the yarn are painted solid.
pub fn is_solid_at(tab: BrowserTab, x: F64, y: F64) -> Bool {
  color_of(tab, ".action", x, y).a == 255
}

pub fn text_of(tab: BrowserTab, selector: Str) -> Text { tab.texts(css(selector)).join(" | ") }

pub fn chosen(tab: BrowserTab) -> Text { text_of(tab, `.gauges [aria-pressed="true"] b`) }

pub fn is_darning(tab: BrowserTab) -> Bool { tab.attribute("Darn", "aria-pressed") == "true" }

// The red cross marks where he has been sent.
pub fn has_a_cross(tab: BrowserTab, place: Vec) -> Bool {
  color = color_of(tab, ".action", place.x, place.y)
  color.a == 255 and color.r > 170 and color.g < 150
}

// Gathers both of Monday's huddles and leads them to the gate, well clear of the brambles.
pub fn lead_mondays_flock(tab: BrowserTab) {
  send_wolf(tab, 300.0, 230.0, 2400ms)
  send_wolf(tab, 330.0, 350.0, 1600ms)
  send_wolf(tab, 520.0, 315.0, 2s)
  send_wolf(tab, 680.0, 300.0, 1600ms)
}

pub fn win_monday(tab: BrowserTab) {
  lead_mondays_flock(tab)
  send_wolf(tab, 860.0, 300.0, 5s)
}

// Runs through the bramble in Monday's south-west corner, and stops with the thread still on.
pub fn snag_on_monday(tab: BrowserTab) {
  send_wolf(tab, 130.0, 545.0, 3s)
  send_wolf(tab, 250.0, 545.0, 2s)
}

// A day on the page, beside a pasture that's given the same keys, which says what should be
// showing.
pub data Twins { tab: BrowserTab, pasture: Pasture }

pub fn Twins.new(day: Day) -> Twins { Twins { tab: start_day(day), pasture: day.job().begin() } }

pub table Arrow | x: F64 | y: F64 {
  up            | 0.0    | -1.0
  down          | 0.0    | 1.0
  left          | -1.0   | 0.0
  right         | 1.0    | 0.0
}

// A frame is a fifth of a second.
pub fn Twins.trot(edit self, arrow: Arrow, frames: Int) {
  hold(@tab, arrow.name, 200ms * frames)
  for _ in 0..frames * 12 { @pasture.tick(Steering { heading: vec(arrow.x, arrow.y) }) }
}

pub fn Twins.stand(edit self, frames: Int) {
  wait(200ms * frames)
  for _ in 0..frames * 12 { @pasture.tick(Steering {}) }
}

pub fn Twins.darn(edit self, side: Side) {
  @tab.press("{Int(side) + 1}")
  @tab.press("e")
  @pasture.choose(side)
  @pasture.toggle_darning()
}

pub fn Twins.bleat(edit self) {
  @tab.press("b")
  @pasture.bleat()
}

pub fn Twins.color_at(self, place: Vec) -> TestColor { color_of(@tab, ".action", place.x, place.y) }

// He scatters Wednesday's flock, and then turns north and presses half of it against the yarn until
// that snaps. Two of the others come after his woolly rump.
pub fn break_wednesdays_fence() -> Twins {
  var twins = Twins(:wednesday)
  twins.trot(:right, 14)
  twins.trot(:up, 3)
  twins.stand(8)
  twins
}
