#!/usr/bin/env -S python3 -B
"""When the browser's graphics restart, it gives each canvas back blank."""
from chromium import expect, open_game

ON_A_GPU = ["--enable-gpu", "--ignore-gpu-blocklist", "--use-angle=swiftshader",
            "--enable-unsafe-swiftshader", "--enable-gpu-rasterization"]

# The red, green, blue and opacity of each cell of a grid over each canvas. It reads a copy, since
# the browser takes a canvas off the GPU if that's read often.
LOOK = """Object.fromEntries([...document.querySelectorAll('canvas')].map(canvas => {
  const pen = new OffscreenCanvas(64, 32).getContext('2d', { willReadFrequently: true })
  pen.imageSmoothingQuality = 'high'
  pen.drawImage(canvas, 0, 0, 64, 32)
  return [canvas.id, [...pen.getImageData(0, 0, 64, 32).data]]
}))"""

# The GPU may round an edge differently the second time.
ROUNDING = 4


def paint_on(colors):
    return sum(colors[3::4])


def expect_the_picture_to_come_back(tab):
    tab.wait_for_a_frame()
    before = tab.run(LOOK)
    tab.run("""window.lost = new Set(document.querySelectorAll('canvas'))
      addEventListener('contextrestored', event => lost.delete(event.target), true)""")
    tab.browser.call("Browser.crashGpuProcess")
    tab.wait_until("lost.size == 0")
    tab.wait_for_a_frame()
    after = tab.run(LOOK)

    # The mounds move with the wind, so only the backdrop can be just as it was.
    for name, colors in before.items():
        assert paint_on(after[name]) > paint_on(colors) / 2, f"the canvas #{name} is blank"
    change = max(abs(now - was) for now, was in zip(after["backdrop"], before["backdrop"]))
    assert change <= ROUNDING, f"part of the backdrop has changed by {change} in 255"


# The camp.
with open_game(*ON_A_GPU) as tab:
    tab.toss()
    counts = tab.texts(".cards .count")
    expect_the_picture_to_come_back(tab)
    expect(tab.texts(".cards .count"), counts)
    expect(tab.texts(".tosses"), ["7 tosses left"])

# The store. Each scene has a new browser, since one gives up on a GPU that keeps crashing.
with open_game(*ON_A_GPU) as tab:
    tab.start_season()
    expect_the_picture_to_come_back(tab)

# The account.
with open_game(*ON_A_GPU) as tab:
    tab.start_season()
    for button in [".buy-broom", ".pay"]:
        tab.click(button)
    tab.bust_and_move_on()
    expect(tab.texts("h2"), ["Broke on day 2"])
    expect_the_picture_to_come_back(tab)
