// A portrait on the page.
import browser
import ./art/portrait { paint_portrait, portrait_height, portrait_width }
import ./rules/captions { portrait_title }
import ./rules/outcome { Outcome }

const sharpness = 2

fn paint(canvas: HTMLCanvasElement, outcome: Outcome) {
  brush = canvas.get_context("2d") else return
  brush.scale(sharpness, sharpness)
  paint_portrait(brush, outcome)
}

// Saves the portrait that's on the card over the field.
pub action save_portrait(name: Text) {
  skip if running

  canvas = document.element("canvas#sitting")
  if await canvas.blob("image/png") is some(picture) {
    Files.download(File([picture], name, type: "image/png"))
  }
}

pub view Portrait(outcome: Outcome, ...canvas) {
  <canvas
    class="portrait"
    key={outcome}
    width={portrait_width * sharpness}
    height={portrait_height * sharpness}
    role="img"
    aria-label="Portrait: {portrait_title(outcome.suit)}"
    on.mount={paint(element, outcome)}
    ...
  ></canvas>
}
