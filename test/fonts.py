#!/usr/bin/env python3
"""Sets the browser's default font, and expects everything in the bar to fit."""
import sys

from chromium import open_tab

# What leaves the bar or the window, is missing, or is on top of something else.
MISFITS = """(() => {
  const bar = document.querySelector(".bar").getBoundingClientRect()
  const parts = [...document.querySelectorAll(".bar :is(button, p, li, input, h3)")].map(part => {
    const words = document.createRange()
    words.selectNodeContents(part)
    const boxes = [part.getBoundingClientRect()]
    if (part.matches("p, li, h3")) boxes.push(words.getBoundingClientRect())
    const [left, top] = ["left", "top"].map(side => Math.min(...boxes.map(box => box[side])))
    const [right, bottom] = ["right", "bottom"].map(side => Math.max(...boxes.map(box => box[side])))
    return { name: part.ariaLabel ?? part.textContent, left, top, right, bottom }
  })
  const overlap = (a, b) => a.left < b.right && b.left < a.right && a.top < b.bottom && b.top < a.bottom
  return parts
    .filter(it => it.left < 0 || it.right > innerWidth || it.right == it.left
      || it.top < bar.top || it.bottom > Math.min(bar.bottom, innerHeight)
      || parts.some(other => other != it && overlap(it, other)))
    .map(it => it.name)
})()"""


def misfits(tab, scene, settings):
    for font, width, height in settings:
        tab.call("Page.setFontSizes", fontSizes={"standard": font})
        tab.resize(width, height)
        if names := tab.run(MISFITS):
            yield f"{scene}, with a font of {font} at {width} by {height}: {names}"


def last_cliff(tab):
    settings = [(24, 1366, 768), (24, 1280, 800), (24, 1100, 800), (24, 390, 844), (20, 1100, 800)]
    tab.visit("/?cliff=9")
    assert tab.text(".score") == "7 breaks in the trail0 slides, par 7"
    yield from misfits(tab, "cliff 9", settings)
    tab.mend([2, -4, -3, 3, -3, -3, 2])
    yield from misfits(tab, "cliff 9 once it's mended", settings)
    tab.click("Cliffs", "Break your own")
    yield from misfits(tab, "the workshop", settings)


with open_tab() as tab:
    tab.call("Page.enable")
    failures = list(last_cliff(tab))

sys.exit("\n".join(failures) or 0)
