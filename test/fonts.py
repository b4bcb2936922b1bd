#!/usr/bin/env python3
"""Sets the browser's default font, and expects everything in the bar to fit."""
import sys

from chromium import open_tab

SEVEN_MADE = "mAAPpAQAAAgruBQYKAwYCCQMKAAkDCgMJWwsBCXYLBQk_Bf8.2248965577"

# What leaves the bar or the window, is missing, or is on top of something else.
MISFITS = """(() => {
  const bar = document.querySelector(".bar").getBoundingClientRect()
  const parts = [...document.querySelectorAll(".bar :is(button, p, li, input, h3)")].map(part => {
    const words = document.createRange()
    words.selectNodeContents(part)
    const boxes = [part.getBoundingClientRect()]
    if (part.matches("p, li, h3")) boxes.push(words.getBoundingClientRect())
    const [left, top] = ["left", "top"].map(side => Math.min(...boxes.map(box => box[side])))
    const [right, bottom] = ["right", "bottom"].map(side => Math.max(...boxes.map(box => box[side])))
    return { name: part.ariaLabel ?? part.textContent, left, top, right, bottom }
  })
  const overlap = (a, b) => a.left < b.right && b.left < a.right && a.top < b.bottom && b.top < a.bottom
  const header = document.querySelector(".game > header").getBoundingClientRect()
  if (header.bottom > bar.top) return ["the header"]
  return parts
    .filter(it => it.left < 0 || it.right > innerWidth || it.right == it.left
      || it.top < bar.top || Math.round(it.bottom) > innerHeight
      || parts.some(other => other != it && overlap(it, other)))
    .map(it => it.name)
})()"""


def misfits(tab, scene, settings):
    for font, width, height in settings:
        tab.call("Page.setFontSizes", fontSizes={"standard": font})
        tab.resize(width, height)
        if names := tab.run(MISFITS):
            yield f"{scene}, with a font of {font} at {width} by {height}: {names}"


def last_cliff(tab):
    settings = [
        (24, 1366, 768), (24, 1280, 800), (24, 1100, 800), (24, 390, 844), (24, 390, 768), (20, 1100, 800),
    ]
    tab.visit("/?cliff=9")
    assert tab.text(".score") == "7 breaks in the trail0 slides, par 7"
    yield from misfits(tab, "cliff 9", settings)
    tab.mend([2, -4, -3, 3, -3, -3, 2])
    yield from misfits(tab, "cliff 9 once it's mended", settings)
    tab.click("Cliffs", "Break your own")
    yield from misfits(tab, "the workshop", settings)


def sweep():
    """Each font, in the shortest window, on both sides of every width at which the layout could change."""
    for font in [9, 12, 16, 17, 18, 19, 20, 21, 22, 23, 24]:
        scaled = [limit * font // 16 for limit in [320, 384, 560, 640, 672, 800, 1080]]
        limits = [390, 560, 640, 800, 1080, 1366, *scaled]
        for width in sorted({limit + past for limit in limits for past in [0, 1] if limit >= 390}):
            yield font, width, 768


def fullest_bars(tab):
    """Each bar has the most tools that it can have, and the most to say."""
    tab.visit("/?cliff=" + SEVEN_MADE)
    yield from misfits(tab, "a made cliff", sweep())
    tab.mend([3, -3, -3, -2, -2, 2, 3])
    tab.run("""const slider = document.querySelector("[type=range]")
      slider.value = 44
      slider.dispatchEvent(new Event("input", { bubbles: true }))""")
    assert tab.text(".bar p") == "The sea returns and buries the trail, and the mud turns to stone."
    yield from misfits(tab, "a made cliff once it's mended", sweep())
    tab.visit("/?cliff=2&workshop")
    tab.click(*["Move left"] * 11, *["Turn the line"] * 6, *["Slide down"] * 3, "Let go")
    tab.click("Move left", *["Move right"] * 35, *["Turn the line"] * 4, "Slide down", "Slide down")
    assert tab.text(".bar p").startswith("Unfair at 2 steps. The marked crack could be cut")
    yield from misfits(tab, "the workshop", sweep())


with open_tab() as tab:
    # With no frames, the cliff isn't painted again at each size.
    tab.run_on_each_page("requestAnimationFrame = () => 0")
    failures = []
    for has_touch in [False, True]:
        # A touch screen has larger buttons.
        tab.call("Emulation.setTouchEmulationEnabled", enabled=has_touch)
        for failure in [*last_cliff(tab), *fullest_bars(tab)]:
            failures.append(("On a touch screen, " if has_touch else "") + failure)

sys.exit("\n".join(failures) or 0)
