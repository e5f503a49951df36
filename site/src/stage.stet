// The field on the screen, as one canvas for its scenery with another over it for what moves.
import browser
import ./art/action { paint_action, paint_destination }
import ./art/brush { Brush }
import ./art/scenery { paint_scenery }
import ./controls
import ./game
import ./rules/field { height, width }
import ./rules/geometry { Vec, vec }

// More pixels than this across the field would only slow the painting down.
const most_pixels = 2000

var pixels_across = 960

live pixels_down = (F64(@pixels_across) * height / width).round().to_int_clamped()

fn watch_size(element: HTMLElement) {
  ResizeObserver(_ => {
    @pixels_across =
      (F64(element.client_width) * window.device_pixel_ratio).to_int_clamped(1, most_pixels)
  }).observe(element)
}

fn brush_for(canvas: HTMLCanvasElement) -> Brush? {
  brush = try canvas.get_context("2d")
  scale = F64(canvas.width) / width
  brush.set_transform(scale, 0, 0, scale, 0, 0)
  brush
}

fn paint_once(canvas: HTMLCanvasElement) {
  if brush_for(canvas) is some(brush) { paint_scenery(brush, game.pasture.field) }
}

fn keep_painted(canvas: HTMLCanvasElement) {
  brush = brush_for(canvas) else return
  loop {
    painted_ticks = game.pasture.ticks
    paint_action(brush, game.pasture)
    if controls.destination is some(place) {
      paint_destination(brush, place, game.pasture.wolf.pose.place)
    }

    await until game.pasture.ticks != painted_ticks
  }
}

fn place_of(event: PointerEvent) -> Vec { vec(event.x, event.y) * (width / event.width) }

pub view Stage() {
  // The canvases are replaced, and so painted again, whenever this changes.
  live version = "{game.day.name} {@pixels_across}"

  <div
    id="field"
    class="canvases"
    tabindex="-1"
    on.mount={watch_size(element)}
    on.pointerdown={if event.button == 0 { controls.press_pointer(event.id, place_of(event)) }}
    on.pointermove={controls.move_pointer(event.id, place_of(event))}
    on.pointerup={controls.release_pointer(event.id)}
    on.pointercancel={controls.forget_pointer()}
  >
    <canvas
      class="scenery"
      key={@version}
      width={@pixels_across}
      height={@pixels_down}
      aria-hidden="true"
      on.mount={paint_once(element)}
    ></canvas>
    <canvas
      class="action"
      key={@version}
      width={@pixels_across}
      height={@pixels_down}
      role="img"
      aria-label="The field"
      on.mount={await keep_painted(element)}
    ></canvas>
  </div>
}
