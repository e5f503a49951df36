#!/usr/bin/env python3
"""Every picture comes back when the browser restarts its graphics, which a page test can't do."""
import os
import sys

sys.dont_write_bytecode = True
from helpers.chromium import PROGRAM, Tab

# Each canvas, as its average colors in squares of 8 pixels. They're read from a copy, since reading
# a canvas itself would move it off the GPU.
PICTURES = """Promise.all([...document.querySelectorAll("canvas")].map(async canvas => {
    const [across, down] = [canvas.width >> 3, canvas.height >> 3]
    const pen = new OffscreenCanvas(across, down).getContext("2d", { willReadFrequently: true })
    pen.fillRect(0, 0, across, down)
    pen.imageSmoothingQuality = "high"
    pen.drawImage(await createImageBitmap(canvas), 0, 0, across, down)
    return [canvas.className, [...pen.getImageData(0, 0, across, down).data]]
}))"""


def expect_the_same(before, after):
    assert len(after) == len(before)
    for (name, was), (_, now) in zip(before, after):
        assert len(set(was)) > 50, f"the {name} was blank to begin with"
        difference = max(abs(a - b) for a, b in zip(was, now))
        assert difference <= 8, f"the {name} hasn't come back, and is out by {difference} of 255"


def expect_all_to_come_back(tab, portraits):
    before, words = tab.ask(PICTURES), tab.ask("document.body.innerText")
    assert [name for name, _ in before].count("portrait") == portraits
    tab.restart_graphics()
    assert tab.ask("document.body.innerText") == words, "the day has changed"
    expect_the_same(before, tab.ask(PICTURES))


def take_a_few_steps(tab):
    tab.key("Down", "ArrowUp")
    tab.wait_until("document.querySelector('.time').textContent != '0:00'")
    tab.key("Up", "ArrowUp")


def during_a_pause(tab):
    tab.click("Start work")
    take_a_few_steps(tab)
    tab.click("Pause")
    expect_all_to_come_back(tab, portraits=0)


def before_work_and_again_at_work(tab):
    expect_all_to_come_back(tab, portraits=1)
    tab.click("Start work")
    morning = tab.ask(PICTURES)
    expect_all_to_come_back(tab, portraits=0)

    # What's painted later is the right way round too.
    take_a_few_steps(tab)
    tab.click("Pause")
    tab.click("Start over")
    expect_the_same(morning, tab.ask(PICTURES))


def with_the_album_over_a_head_count(tab):
    tab.click("Start work")
    take_a_few_steps(tab)
    tab.click("Count heads")
    tab.click("Album")
    expect_all_to_come_back(tab, portraits=2)


if PROGRAM is None:
    with open(os.environ["SKIP_FILE"], "w") as file:
        file.write("There's no Chromium.")
    sys.exit()

for size, scene in [
    ((1280, 800), during_a_pause),
    ((390, 664), before_work_and_again_at_work),
    ((390, 664), with_the_album_over_a_head_count),
]:
    print(scene.__name__, size, flush=True)
    with Tab(*size) as tab:
        scene(tab)
