// The keys that are held and the place that was pointed at, and how they steer the wolf.
import ./rules/geometry { Vec, distance, vec }
import ./rules/wolf { Steering }
import ./stage

// He stops this near to where he was sent, so that he doesn't overshoot and spin round.
const near_enough = 12.0

data Pointer { id: Int, place: Vec }

var held_keys = Set<Text>()
pub var destination: Vec? = none
var is_facing_locked = false

// Those that are down on the field, earliest first. Only the first steers.
var pointers = List<Pointer>()

// Shift may have gone down while nobody was listening, so each event that steers is asked about it.
var is_shift_down = false

pub live is_sidling = @is_facing_locked or @is_shift_down

// Keys go by their place on the keyboard, so that W, A, S and D work in any layout.
fn way_of(code: Str) -> Vec? {
  match code {
    "ArrowUp" | "KeyW" => vec(0.0, -1.0)
    "ArrowLeft" | "KeyA" => vec(-1.0, 0.0)
    "ArrowDown" | "KeyS" => vec(0.0, 1.0)
    "ArrowRight" | "KeyD" => vec(1.0, 0.0)
    else => none
  }
}

pub fn steers(event: KeyEvent) -> Bool { way_of(event.code) is not none }

pub fn press_key(event: KeyEvent) {
  // A Mac doesn't report keys that are let go while its Command key is down.
  if event.meta { let_go() }
  if event.ctrl or event.meta or event.alt { return }
  @is_shift_down = event.shift
  if steers(event) {
    @held_keys.add(event.code)
    event.prevent_default()
    @destination = none
  }
}

pub fn release_key(event: KeyEvent) {
  @held_keys.swap_remove(event.code)
  if not event.shift { @is_shift_down = false }
}

pub fn toggle_facing_lock() { @is_facing_locked = not @is_facing_locked }

pub fn press_pointer(event: PointerEvent, place: Vec) {
  // A mouse keeps its id, and its last release may have gone to a menu.
  release_pointer(event.id)
  @pointers.push(Pointer { id: event.id, place })
  move_pointer(event, place)
}

fn is_steering(id: Int) -> Bool { @pointers.first()?.id == id }

pub fn move_pointer(event: PointerEvent, place: Vec) {
  turn = @pointers.find_where(pointer => pointer.id == event.id) else return
  @pointers[turn].place = place
  if not is_steering(event.id) { return }
  @destination = place
  @is_shift_down = event.shift
}

// If none takes over, he carries on to the last place, so a tap is enough to send him there.
pub fn release_pointer(id: Int) {
  if is_steering(id) and @pointers.get(1) is some(next) { @destination = next.place }
  @pointers.retain(pointer => pointer.id != id)
}

pub fn cancel_pointer(id: Int) {
  if is_steering(id) { @destination = none }
  release_pointer(id)
}

// A key that's let go in a dialog or another window is never reported.
pub fn let_go() {
  @held_keys = Set<Text>()
  @is_shift_down = false
  @pointers.clear()
  @destination = none
}

pub fn reset() {
  let_go()
  @is_facing_locked = false
}

pub fn steering(wolf_place: Vec) -> Steering {
  Steering { heading: heading_from(wolf_place), is_sidling: @is_sidling }
}

fn heading_from(wolf_place: Vec) -> Vec {
  if @destination is some(place) {
    return if distance(wolf_place, place) < near_enough {
      Vec.zero()
    } else {
      (place - wolf_place) / 40.0
    }
  }

  var heading = Vec.zero()
  for code in @held_keys { heading += (way_of(code) else Vec.zero()) }
  stage.lens.way_on_field(heading)
}
