// The field on the screen, as one canvas for its scenery with another over it for what moves.
import browser
import ./art/action { paint_action, paint_destination }
import ./art/brush { Brush }
import ./art/scenery { paint_scenery }
import ./controls
import ./game
import ./lens { Lens }
import ./rules/field { height, width }
import ./rules/geometry { Vec, vec }

pub var lens = Lens {}
var is_measured = false

// The picture changes with each tick, and between them if he starts or stops darning, or bleats.
live moment = (game.pasture.ticks, game.pasture.is_darning(), game.pasture.last_bleat?.made_at)

fn watch_size(element: HTMLElement) {
  ResizeObserver(_ => {
    size = vec(F64(element.client_width), F64(element.client_height))
    @lens = Lens.fitting(size * window.device_pixel_ratio)
    @is_measured = true
  }).observe(element)
}

fn brush_for(canvas: HTMLCanvasElement) -> Brush? {
  brush = try canvas.get_context("2d")
  brush.reset_transform()
  brush.translate(F64(canvas.width) / 2.0, F64(canvas.height) / 2.0)
  brush.rotate(@lens.turn())
  brush.scale(@lens.pixels_per_unit, @lens.pixels_per_unit)
  brush.translate(-width / 2.0, -height / 2.0)
  brush
}

fn paint_ground(canvas: HTMLCanvasElement) {
  if brush_for(canvas) is some(brush) { paint_scenery(brush, game.pasture.field) }
}

fn paint_moment(canvas: HTMLCanvasElement) {
  brush = brush_for(canvas) else return
  paint_action(brush, game.pasture, @lens.turn())
  if controls.destination is some(place) {
    paint_destination(brush, place, game.pasture.wolf.pose.place)
  }
}

// When the browser restarts its graphics, it restores each canvas blank and with its brush reset.
fn keep_ground_painted(canvas: HTMLCanvasElement) {
  canvas.on_contextrestored(_ => paint_ground(canvas))
  paint_ground(canvas)
}

fn keep_action_painted(canvas: HTMLCanvasElement) {
  canvas.on_contextrestored(_ => paint_moment(canvas))
  loop {
    painted = @moment
    paint_moment(canvas)
    await until @moment != painted
  }
}

fn place_of(event: PointerEvent) -> Vec {
  @lens.place_on_field(vec(event.x / event.width, event.y / event.height))
}

pub view Stage() {
  // The canvases are replaced, and so painted again, whenever this changes.
  live version = "{game.day.name} {@lens.is_upright} {@lens.pixels_per_unit}"

  <div
    id="field"
    class="canvases"
    tabindex="-1"
    on.mount={watch_size(element)}
    on.pointerdown={if event.button == 0 { controls.press_pointer(event, place_of(event)) }}
    on.pointermove={controls.move_pointer(event, place_of(event))}
    on.pointerup={controls.release_pointer(event.id)}
    on.pointercancel={controls.cancel_pointer(event.id)}
  >
    if @is_measured { <Canvases key={@version}/> }
  </div>
}

view Canvases() {
  live size = @lens.canvas_size().map(F64.round)

  <canvas
    class="scenery"
    width={@size.x}
    height={@size.y}
    aria-hidden="true"
    on.mount={keep_ground_painted(element)}
  ></canvas>
  <canvas
    class="action"
    width={@size.x}
    height={@size.y}
    role="img"
    aria-label="The field"
    on.mount={await keep_action_painted(element)}
  ></canvas>
}
