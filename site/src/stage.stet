// The field on the screen, as one canvas for its scenery with another over it for what moves.
import browser
import ./art/action { paint_action }
import ./art/brush { Brush }
import ./art/scenery { paint_scenery }
import ./controls
import ./game
import ./rules/field { width }
import ./rules/geometry { Vec, vec }

// How many of a canvas's pixels there are to each of the field's units.
const sharpness = 2

fn brush_for(canvas: HTMLCanvasElement) -> Brush? {
  brush = try canvas.get_context("2d")
  brush.set_transform(sharpness, 0, 0, sharpness, 0, 0)
  brush
}

fn paint_once(canvas: HTMLCanvasElement) {
  if brush_for(canvas) is some(brush) { paint_scenery(brush, game.pasture.field) }
}

fn paint_each_frame(canvas: HTMLCanvasElement) {
  brush = brush_for(canvas) else return
  loop {
    paint_action(brush, game.pasture)
    _ = await Window.next_frame()
  }
}

fn place_of(event: PointerEvent) -> Vec { vec(event.x, event.y) * (width / event.width) }

pub view Stage() {
  <div
    id="field"
    class="canvases"
    tabindex="-1"
    on.pointerdown={if event.button == 0 { controls.press_pointer(event.id, place_of(event)) }}
    on.pointermove={controls.move_pointer(event.id, place_of(event))}
    on.pointerup={controls.release_pointer(event.id)}
    on.pointercancel={controls.forget_pointer()}
  >
    <canvas
      class="scenery"
      key={game.day.name}
      width="1920"
      height="1200"
      aria-hidden="true"
      on.mount={paint_once(element)}
    ></canvas>
    <canvas
      class="action"
      width="1920"
      height="1200"
      role="img"
      aria-label="The field"
      on.mount={await paint_each_frame(element)}
    ></canvas>
  </div>
}
