#!/usr/bin/env python3
"""Wherever a pinch begins, it doesn't magnify the page, which could leave Pause off the screen.

A page test undoes the browser's zoom when the last finger lifts, so this runs outside one.
"""
import sys
import time

sys.dont_write_bytecode = True
from chromium import open_phone

WIDTH, HEIGHT = 390, 780
faults = []

# One place on each thing that a finger can land on, from a fine grid. The backdrop of a dialog
# counts apart from the dialog.
PLACES = """(() => {
  const places = new Map();
  for (let y = 3; y < innerHeight; y += 6) for (let x = 3; x < innerWidth; x += 6) {
    const part = document.elementFromPoint(x, y), box = part.getBoundingClientRect();
    const name = [part.parentElement?.className, part.localName, part.className].join(" ");
    const is_inside = box.left <= x && x <= box.right && box.top <= y && y <= box.bottom;
    if (part instanceof HTMLElement) places.set(is_inside ? name : "backdrop", [x, y]);
  }
  return [...places.values()];
})()"""


def lift(tab):
    """The fingers rest first. Otherwise they'd begin a fling, and the next tap would only stop it."""
    time.sleep(0.1)
    tab.touch("touchEnd")


def spread(tab, x, y):
    """Both fingers land by one place, and one of them slides toward the farther side."""
    way = 1 if x < WIDTH / 2 else -1
    tab.touch("touchStart", (x, y))
    tab.touch("touchStart", (x, y), (x + way * 2, y))
    for gap in (60, 120, 180):
        tab.touch("touchMove", (x, y), (x + way * gap, y))
    lift(tab)


def spread_on_trackpad(tab, x, y):
    pinch = {"scaleFactor": 1.5, "relativeSpeed": 8000, "gestureSourceType": "mouse"}
    tab.send("Input.synthesizePinchGesture", x=x, y=y, **pinch)


def spread_about(tab, x, y):
    """Two fingers go from 100 pixels apart to 164."""
    tab.touch("touchStart", (x - 50, y))
    tab.touch("touchStart", (x - 50, y), (x + 50, y))
    for half in (58, 66, 74, 82):
        tab.touch("touchMove", (x - half, y), (x + half, y))
    lift(tab)


def drag_up(tab, x, y):
    tab.touch("touchStart", (x, y))
    for rise in (30, 60, 90):
        tab.touch("touchMove", (x, y - rise))
    lift(tab)


def expect_unmagnified(tab, screen, gesture, place):
    gesture(tab, *place)
    scale = tab.read("new Promise(requestAnimationFrame).then(() => visualViewport.scale)")
    if scale != 1:
        faults.append(f"On {screen}, {gesture.__name__} at {place} magnified it {scale:.2f} times.")
        tab.send("Emulation.setPageScaleFactor", pageScaleFactor=1)


def try_everywhere(tab, screen, middle):
    expect_unmagnified(tab, screen, spread_about, tab.middle_of(middle))
    places = tab.read(PLACES)
    assert len(places) > 3, places
    for place in places:
        for gesture in (spread, spread_on_trackpad):
            expect_unmagnified(tab, screen, gesture, place)


with open_phone(WIDTH, HEIGHT) as tab:
    tab.tap(".hunt")
    tab.wait_until("document.querySelector('.gauge')")
    tab.key("keyDown", " ", 32)
    tab.wait_until("document.querySelector('.result')")
    tab.key("keyUp", " ", 32)
    tab.key("keyDown", "p", 80)
    try_everywhere(tab, "the card", "dialog")

    tab.key("keyDown", "Escape", 27)
    tab.wait_until("!document.querySelector('dialog')")
    try_everywhere(tab, "the nest", ".buttons")

    tab.tap(".buttons > .ghost")
    tab.wait_until("document.querySelector('.tips')")
    try_everywhere(tab, "the Guide", "dialog")

    # The browser still has to take one finger for scrolling.
    tab.read("document.querySelector('dialog').scrollTop = 0")
    drag_up(tab, *tab.middle_of("dialog"))
    tab.wait_until("document.querySelector('dialog').scrollTop > 30")

sys.exit("\n".join(faults) or 0)
