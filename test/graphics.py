#!/usr/bin/env python3
"""Restarts Chromium's graphics process, and expects the picture to come back by itself."""
import sys
import time

from chromium import open_tab

# This counts the canvases that are lost, and those that have come back. A browser keeps some canvases
# off the graphics card, and `spares_cliff` has it do so with the one that's in view.
WATCH = """
  window.lost = window.restored = 0
  const spares_cliff = location.search.includes("spared")
  const seen = new WeakSet(), getContext = HTMLCanvasElement.prototype.getContext
  HTMLCanvasElement.prototype.getContext = function (kind) {
    if (!seen.has(this)) {
      seen.add(this)
      this.addEventListener("contextlost", () => lost++)
      this.addEventListener("contextrestored", () => restored++)
    }
    return getContext.call(this, kind, { willReadFrequently: spares_cliff && this.id == "cliff" })
  }
"""


def pictures(tab):
    """What each canvas shows, three frames from now."""
    for _ in range(3):
        tab.run("new Promise(requestAnimationFrame)")
    return tab.run("[...document.querySelectorAll('canvas')].map(it => it.toDataURL())")


def still_pictures(tab):
    last = None
    for _ in range(60):
        now = pictures(tab)
        if now == last:
            return now
        last = now
        time.sleep(0.5)
    raise AssertionError("the picture never came to rest")


def reset_graphics(tab):
    tab.run("lost = restored = 0")
    tab.call("Browser.crashGpuProcess")
    tab.wait_for("lost > 0 && restored == lost")


def expect_comes_back(tab):
    before = still_pictures(tab)
    reset_graphics(tab)
    assert pictures(tab) == before, "the picture didn't come back"


def check_game(tab, address="/?cliff=2"):
    tab.visit(address)
    tab.slide("A", 3)
    tab.slide("B", -1)
    after_both = still_pictures(tab)
    tab.visit(address)
    tab.slide("A", 3)
    expect_comes_back(tab)
    assert tab.text(".score li:last-child") == "1 slide, par 2"
    tab.slide("B", -1)
    assert still_pictures(tab) == after_both, "a later slide didn't draw all of the rock"


def check_loss_off_the_screen(tab):
    check_game(tab, "/?cliff=2&spared")


def check_paused_replay(tab):
    tab.visit("/?cliff=1")
    tab.slide("A", -3)
    tab.click("Pause")
    expect_comes_back(tab)


def check_workshop(tab):
    tab.visit("/?cliff=2&workshop")
    tab.click("Move left", "Slide down", "Let go", "Move left")
    assert tab.text(".score li") == "1 of 7 earthquakes"
    expect_comes_back(tab)
    expect_comes_back(tab)


def check_cards_of_cliffs(tab):
    tab.visit("/?cliff=2")
    tab.click("Cliffs")
    expect_comes_back(tab)


def check_cards_of_mountains(tab):
    tab.visit("/?cliff=2&workshop")
    tab.click("Change mountain")
    expect_comes_back(tab)


CHECKS = [
    check_game, check_loss_off_the_screen, check_paused_replay, check_workshop,
    check_cards_of_cliffs, check_cards_of_mountains,
]
FLAGS = ["--use-angle=swiftshader", "--ignore-gpu-blocklist", "--disable-gpu-process-crash-limit"]
with open_tab(*FLAGS) as tab:
    tab.call("Page.enable")
    tab.call("Page.addScriptToEvaluateOnNewDocument", source=WATCH)
    tab.resize(640, 600)
    failures = []
    for check in CHECKS:
        try:
            check(tab)
        except AssertionError as failure:
            failures.append(f"{check.__name__}: {failure}")

sys.exit("\n".join(failures) or 0)
