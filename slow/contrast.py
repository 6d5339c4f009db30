#!/usr/bin/env python3
"""The full check of contrast, which measures as test/contrast.py does, in more pictures."""
import sys

sys.dont_write_bytecode = True
sys.path.insert(0, "test")
from contrast import check

# The steps before each picture. There's one for each layout of the panel.
SHOTS = [
    "wait(0s)",
    "wait(100ms)",
    'tab.click("Pause"); tab.resize(780, 390); tab.hover("Revive")',
    'tab.resize(320, 568); tab.click("Energy"); wait(500ms)',
    # A hunt, with its gauge full and then low.
    'tab.resize(960, 600); tab.click("Curtain"); tab.click("Hunt"); tab.press("p")'
    '; tab.point_at(css("canvas"), 480.0, 300.0); wait(100ms)'
    '; for _ in 0..3 { tab.click("Zoom in") }; tab.key_down("space"); wait(2s)',
    'wait(9s); tab.resize(320, 568); _ = tab.bounding_box(css(".low"))',
]

check(SHOTS)
