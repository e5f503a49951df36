// A portrait on the page.
import browser
import ./art/portrait { paint_portrait, portrait_height, portrait_width }
import ./rules/captions { portrait_title }
import ./rules/outcome { Outcome }

const sharpness = 2

fn paint(canvas: HTMLCanvasElement, outcome: Outcome) {
  brush = canvas.get_context("2d") else return
  brush.set_transform(sharpness, 0, 0, sharpness, 0, 0)
  paint_portrait(brush, outcome)
}

// When the browser restarts its graphics, it restores the canvas blank.
fn keep_painted(canvas: HTMLCanvasElement, outcome: Outcome) {
  canvas.on_contextrestored(_ => paint(canvas, outcome))
  paint(canvas, outcome)
}

// Saves the portrait that's on the card over the field.
pub action save_portrait(name: Text) {
  skip if running

  canvas = document.element("canvas#sitting")
  if await canvas.blob("image/png") is some(picture) {
    Files.download(File([picture], name, type: "image/png"))
  }
}

pub view Portrait(outcome: Outcome, ...canvas) {
  <canvas
    class="portrait"
    key={outcome}
    width={portrait_width * sharpness}
    height={portrait_height * sharpness}
    role="img"
    aria-label="Portrait: {portrait_title(outcome.suit)}"
    on.mount={keep_painted(element, outcome)}
    ...
  ></canvas>
}
