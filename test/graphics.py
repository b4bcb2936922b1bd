#!/usr/bin/env python3
"""Restarts Chromium's graphics process, and expects the picture to come back by itself."""
import time

from chromium import open_tab

# This counts the canvases that are lost, and those that have come back.
WATCH = """
  window.lost = window.restored = 0
  const seen = new WeakSet(), getContext = HTMLCanvasElement.prototype.getContext
  HTMLCanvasElement.prototype.getContext = function (kind) {
    if (!seen.has(this)) {
      seen.add(this)
      this.addEventListener("contextlost", () => lost++)
      this.addEventListener("contextrestored", () => restored++)
    }
    return getContext.call(this, kind)
  }
"""


def pictures(tab):
    """What each canvas shows, three frames from now."""
    for _ in range(3):
        tab.run("new Promise(requestAnimationFrame)")
    return tab.run("[...document.querySelectorAll('canvas')].map(it => it.toDataURL())")


def still_pictures(tab):
    last = None
    for _ in range(60):
        now = pictures(tab)
        if now == last:
            return now
        last = now
        time.sleep(0.5)
    raise AssertionError("the picture never came to rest")


def reset_graphics(tab):
    tab.run("lost = restored = 0")
    tab.call("Browser.crashGpuProcess")
    tab.wait_for("lost > 0 && restored == lost")


def expect_comes_back(tab, scene):
    before = still_pictures(tab)
    reset_graphics(tab)
    assert pictures(tab) == before, f"{scene} didn't come back"


def check_game(tab):
    tab.visit("/?cliff=2")
    tab.slide("A", 3)
    tab.slide("B", -1)
    after_both = still_pictures(tab)
    tab.visit("/?cliff=2")
    tab.slide("A", 3)
    expect_comes_back(tab, "the game")
    assert tab.text(".score li:last-child") == "1 slide, par 2"
    tab.slide("B", -1)
    assert still_pictures(tab) == after_both, "a later slide didn't draw all of the rock"


FLAGS = ["--use-angle=swiftshader", "--ignore-gpu-blocklist", "--disable-gpu-process-crash-limit"]
with open_tab(*FLAGS) as tab:
    tab.call("Page.enable")
    tab.call("Page.addScriptToEvaluateOnNewDocument", source=WATCH)
    tab.resize(640, 600)
    check_game(tab)
