#!/usr/bin/env python3
"""Every picture comes back when the browser restarts its graphics, which a page test can't do."""
import os
import sys

sys.dont_write_bytecode = True
from helpers.chromium import PROGRAM, Tab

# Each canvas, as its average colors in squares of 8 pixels. They're read from a copy, since reading
# a canvas itself would move it off the GPU.
PICTURES = """Promise.all([...document.querySelectorAll("canvas")].map(async canvas => {
    const [across, down] = [canvas.width >> 3, canvas.height >> 3]
    const pen = new OffscreenCanvas(across, down).getContext("2d", { willReadFrequently: true })
    pen.fillRect(0, 0, across, down)
    pen.imageSmoothingQuality = "high"
    pen.drawImage(await createImageBitmap(canvas), 0, 0, across, down)
    return [canvas.className, [...pen.getImageData(0, 0, across, down).data]]
}))"""


def expect_all_to_come_back(tab, canvases):
    before, words = tab.ask(PICTURES), tab.ask("document.body.innerText")
    assert [name for name, _ in before] == canvases
    tab.restart_graphics()
    assert tab.ask("document.body.innerText") == words, "the day has changed"
    after = tab.ask(PICTURES)
    assert len(after) == len(before)
    for (name, was), (_, now) in zip(before, after):
        assert len(set(was)) > 50, f"the {name} was blank to begin with"
        difference = max(abs(a - b) for a, b in zip(was, now))
        assert difference <= 8, f"the {name} hasn't come back, and is out by {difference} of 255"


def take_a_few_steps(tab):
    tab.click("Start work")
    tab.key("Down", "ArrowUp")
    tab.wait_until("document.querySelector('.time').textContent != '0:00'")
    tab.key("Up", "ArrowUp")


def during_a_pause(tab):
    take_a_few_steps(tab)
    tab.click("Pause")
    expect_all_to_come_back(tab, ["scenery", "action"])


if PROGRAM is None:
    with open(os.environ["SKIP_FILE"], "w") as file:
        file.write("There's no Chromium.")
    sys.exit()

for size, scene in [((1280, 800), during_a_pause)]:
    print(scene.__name__, size, flush=True)
    with Tab(*size) as tab:
        scene(tab)
