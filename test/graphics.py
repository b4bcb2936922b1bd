#!/usr/bin/env python3
"""Restarts Chromium's graphics process, and expects the picture to come back by itself."""
import sys
import time

from chromium import open_tab

# This keeps track of the canvases. A browser keeps some off the graphics card, and "spared" in the
# address has it do so with the one that's in view.
WATCH = """
  window.losses = 0
  window.pens = []
  const getContext = HTMLCanvasElement.prototype.getContext
  HTMLCanvasElement.prototype.getContext = function (kind) {
    const willReadFrequently = location.search.includes("spared") && this.id == "cliff"
    const pen = getContext.call(this, kind, { willReadFrequently })
    this.addEventListener("contextlost", () => losses++)
    pens.push(pen)
    return pen
  }
"""


def pictures(tab):
    """What each canvas shows, three frames from now."""
    for _ in range(3):
        tab.run("new Promise(requestAnimationFrame)")
    return tab.run("[...document.querySelectorAll('canvas')].map(it => it.toDataURL())")


def still_pictures(tab):
    last = None
    for _ in range(60):
        now = pictures(tab)
        if now == last:
            return now
        last = now
        time.sleep(0.5)
    raise AssertionError("the picture never came to rest")


def restart_process(tab):
    tab.run("losses = 0")
    tab.call("Browser.crashGpuProcess")
    tab.wait_for("losses > 0 && !pens.some(pen => pen.isContextLost())")


def imitate_restart(tab):
    """Cards take most of a minute on an emulated graphics card, so this does without one."""
    tab.run("""for (const pen of [...pens]) {
      pen.reset()
      for (const name of ["contextlost", "contextrestored"]) pen.canvas.dispatchEvent(new Event(name))
    }""")
    tab.run("new Promise(done => setTimeout(done, 500))")


def expect_comes_back(tab, reset=restart_process):
    before = still_pictures(tab)
    reset(tab)
    assert pictures(tab) == before, "the picture didn't come back"


def check_game(tab, address="/?cliff=2"):
    tab.visit(address)
    tab.slide("A", 3)
    tab.slide("B", -1)
    after_both = still_pictures(tab)
    tab.visit(address)
    tab.slide("A", 3)
    expect_comes_back(tab)
    assert tab.text(".score li:last-child") == "1 slide, par 2"
    tab.slide("B", -1)
    assert still_pictures(tab) == after_both, "a later slide didn't draw all of the rock"


def check_loss_off_the_screen(tab):
    check_game(tab, "/?cliff=2&spared")


def check_paused_replay(tab):
    tab.visit("/?cliff=1")
    tab.slide("A", -3)
    tab.click("Pause")
    expect_comes_back(tab)


def check_workshop(tab):
    tab.visit("/?cliff=2&workshop")
    tab.click("Move left", "Slide down", "Let go", "Move left")
    assert tab.text(".score li") == "1 of 7 earthquakes"
    expect_comes_back(tab)
    expect_comes_back(tab)


def check_cards_of_cliffs(tab):
    tab.visit("/?cliff=2")
    tab.click("Cliffs")
    expect_comes_back(tab, imitate_restart)
    expect_comes_back(tab, imitate_restart)


def check_cards_of_mountains(tab):
    tab.visit("/?cliff=2&workshop")
    tab.click("Change mountain")
    expect_comes_back(tab, imitate_restart)


def failures_of(checks, flags):
    with open_tab(*flags) as tab:
        tab.run_on_each_page(WATCH)
        tab.resize(400, 600)
        for check in checks:
            try:
                check(tab)
            except AssertionError as failure:
                yield f"{check.__name__}: {failure}"


EMULATED_CARD = ["--use-angle=swiftshader", "--ignore-gpu-blocklist", "--disable-gpu-process-crash-limit"]
failures = [
    *failures_of([check_game, check_loss_off_the_screen, check_paused_replay, check_workshop], EMULATED_CARD),
    *failures_of([check_cards_of_cliffs, check_cards_of_mountains], []),
]
sys.exit("\n".join(failures) or 0)
