// A card vanishes at the click that starts play, so the second half of a double click would land on
// whatever was under it. That stray press is stopped here, before any other handler hears it.
import browser
import ./rules/geometry { Vec, distance, vec }

const stray_time = 500ms
const stray_pixels = 30.0

data Click { spot: Vec, made_at: MonotonicTime }

var starting_click: Click? = none

// A press is judged as it goes down, though its click may come much later.
var is_press_stray = false

// A key makes a click too, but that one has no count.
pub fn note_start(click: PointerEvent) {
  if click.click_count == 0 { return }
  @starting_click = Click { spot: vec(click.client_x, click.client_y), made_at: Clock.monotonic() }
}

fn is_stray(spot: Vec) -> Bool {
  click = @starting_click else return false
  Clock.monotonic() - click.made_at <= stray_time and distance(click.spot, spot) <= stray_pixels
}

// Its default would be to take the focus from the field, or to select a word.
fn stop_if_stray(event: Event) {
  if not @is_press_stray { return }
  event.stop_propagation()
  event.prevent_default()
}

fn judge_press(press: browser.PointerEvent) {
  @is_press_stray = is_stray(vec(press.client_x, press.client_y))
  stop_if_stray(press)
}

pub fn stop_stray_presses() {
  window.on_pointerdown(press => judge_press(press), capture: true)
  window.on_mousedown(press => stop_if_stray(press), capture: true)
  window.on_click(click => if click.detail > 0 { stop_if_stray(click) }, capture: true)
}
