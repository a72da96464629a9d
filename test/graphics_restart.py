#!/usr/bin/env -S python3 -B
"""When the browser's graphics restart, it gives each canvas back blank."""
from chromium import expect, open_game

ON_A_GPU = ["--enable-gpu", "--ignore-gpu-blocklist", "--use-angle=swiftshader",
            "--enable-unsafe-swiftshader", "--enable-gpu-rasterization"]

# The mean red, green, blue and opacity in each cell of a grid over each canvas. It reads a copy,
# since the browser takes a canvas off the GPU if that's read often.
LOOK = """[...document.querySelectorAll('canvas')].flatMap(canvas => {
  const pen = new OffscreenCanvas(16, 8).getContext('2d', { willReadFrequently: true })
  pen.imageSmoothingQuality = 'high'
  pen.drawImage(canvas, 0, 0, 16, 8)
  const colors = pen.getImageData(0, 0, 16, 8).data
  return [...colors].map((value, i) => i % 4 == 3 ? value : value * colors[i | 3] / 255)
})"""

# The gusts, the glints and the mounds move a little between two looks.
MOST_CHANGE = 64


def expect_the_picture_to_come_back(tab):
    tab.wait_for_a_frame()
    before = tab.run(LOOK)
    assert max(before) == 255, "there was no picture to begin with"
    tab.run("""window.lost = new Set(document.querySelectorAll('canvas'))
      addEventListener('contextrestored', event => lost.delete(event.target), true)""")
    tab.browser.call("Browser.crashGpuProcess")
    tab.wait_until("lost.size == 0")
    tab.wait_for_a_frame()
    change = max(abs(now - was) for now, was in zip(tab.run(LOOK), before, strict=True))
    assert change < MOST_CHANGE, f"part of the picture has changed by {change} in 255"


# The camp.
with open_game(*ON_A_GPU) as tab:
    tab.toss()
    counts = tab.texts(".cards .count")
    expect_the_picture_to_come_back(tab)
    expect(tab.texts(".cards .count"), counts)
    expect(tab.texts(".tosses"), ["7 tosses left"])

# The store. Each scene has a new browser, since one gives up on a GPU that keeps crashing.
with open_game(*ON_A_GPU) as tab:
    tab.start_season()
    expect_the_picture_to_come_back(tab)

# The account.
with open_game(*ON_A_GPU) as tab:
    tab.start_season()
    for button in [".buy-broom", ".pay"]:
        tab.click(button)
    tab.bust_and_move_on()
    expect(tab.texts("h2"), ["Broke on day 2"])
    expect_the_picture_to_come_back(tab)
