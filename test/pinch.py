#!/usr/bin/env python3
"""No gesture magnifies the page, which could leave Pause off the screen.

A page test undoes the browser's zoom when the last finger lifts, so this runs outside one.
"""
import sys

sys.dont_write_bytecode = True
from chromium import open_phone

WIDTH, HEIGHT = 390, 780
faults = []


def spread(tab, x, y):
    """Two fingers go from 100 pixels apart to 164."""
    tab.touch("touchStart", (x - 50, y))
    tab.touch("touchStart", (x - 50, y), (x + 50, y))
    for half in (58, 66, 74, 82):
        tab.touch("touchMove", (x - half, y), (x + half, y))
    tab.touch("touchEnd")


def expect_unmagnified(tab, what):
    scale = tab.read("new Promise(requestAnimationFrame).then(() => visualViewport.scale)")
    if scale != 1:
        faults.append(f"{what} magnified the page {scale:.2f} times.")
        tab.send("Emulation.setPageScaleFactor", pageScaleFactor=1)


def try_gestures(tab, screen):
    spread(tab, *tab.middle_of("dialog"))
    expect_unmagnified(tab, f"A pinch on {screen}")


with open_phone(WIDTH, HEIGHT) as tab:
    tab.tap(".hunt")
    tab.wait_until("document.querySelector('.gauge')")
    tab.key("keyDown", " ", 32)
    tab.wait_until("document.querySelector('.result')")
    tab.key("keyUp", " ", 32)
    tab.key("keyDown", "p", 80)
    try_gestures(tab, "the card")

    tab.key("keyDown", "Escape", 27)
    tab.wait_until("!document.querySelector('dialog')")
    tab.tap(".buttons > .ghost")
    tab.wait_until("document.querySelector('.tips')")
    try_gestures(tab, "the Guide")

sys.exit("\n".join(faults) or 0)
