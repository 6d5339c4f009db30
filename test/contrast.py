#!/usr/bin/env python3
"""Zoomed in on passing waves, the panel's words keep a contrast of 4.5 to 1.

A page test can only read the canvas's own colors, so this measures screenshots. It takes two, so
as to be quick enough to run always, and slow/contrast.py takes one of each layout.
"""
import re
import struct
import subprocess
import sys
import zlib

LEAST_CONTRAST = 4.5
WORDS = (
    "h1, p:not(:empty), dt, dd, .buttons button, .key span, .gauge > span,"
    " .hunt:not(.primary) span, .revive span"
)

# This button's word is dark on light, unlike the others.
DARK_WORDS = ".hunt.primary span"

OPENING = (
    'tab = open_world(); tab.resize(960, 600); for _ in 0..3 { tab.click("Zoom in") }; wait(8s)'
)

HUNTING = (
    'tab.click("Hunt"); tab.point_at(css("canvas"), 480.0, 300.0); wait(100ms)'
    '; for _ in 0..3 { tab.click("Zoom in") }; tab.key_down("space"); wait(2s)'
)

# The steps before each picture.
SHOTS = ["wait(0s)", HUNTING]

SHOOT = 'look(tab); tab.screenshot("contrast-%d"); look_away(tab)'

# Lists each word's box, how green the canvas is behind it, and whether it's dark.
MEASURE = """for box in tab.bounding_boxes(css("%s")) {
behind = tab.color_at(css("canvas"), box.x + box.width / 2.0, box.y + box.height / 2.0)
out.add("<%d {box.x} {box.y} {box.width} {box.height} {behind.g} %d>") }"""


def find_words(shots):
    steps = [OPENING, 'var out = ""']
    for shot, before in enumerate(shots):
        steps += [before, SHOOT % shot]
        for is_dark, words in enumerate([WORDS, DARK_WORDS] if shot == 0 else [WORDS]):
            steps += (MEASURE % (words, shot, is_dark)).replace("{\n", "{ ").splitlines()
    line = "; ".join(steps + ["out"])
    command = ["stet", "eval", "site/src/app.stet", "-v", "--for", "10m", line]
    printed = subprocess.run(command, stdout=subprocess.PIPE, text=True, check=True).stdout
    found = re.findall(r"<(\d[\d. -]+)>", printed)
    if not found:
        sys.exit(printed)
    return [[round(float(number)) for number in word.split()] for word in found]


def read_rows(path):
    """The rows of an RGB PNG file, three bytes to a pixel."""
    data = open(path, "rb").read()
    width, height, depth, kind = struct.unpack(">IIBB", data[16:26])
    assert (depth, kind) == (8, 2)
    packed, at = b"", 8
    while at < len(data):
        size, name = struct.unpack(">I4s", data[at : at + 8])
        if name == b"IDAT":
            packed += data[at + 8 : at + 8 + size]
        at += size + 12

    raw, stride = zlib.decompress(packed), width * 3 + 1
    rows = [bytes(stride + 2)]
    for start in range(0, height * stride, stride):
        method, row, above = raw[start], bytearray(3) + raw[start + 1 : start + stride], rows[-1]
        for k in range(3, len(row)):
            row[k] = (row[k] + predicted(method, row[k - 3], above[k], above[k - 3])) % 256
        rows.append(row)
    return [row[3:] for row in rows[1:]]


def predicted(method, left, up, corner):
    if method == 4:
        return min((left, up, corner), key=lambda near: abs(left + up - corner - near))
    return (0, left, up, (left + up) // 2)[method]


def luminance(pixel):
    r, g, b = (c / 3294.6 if c <= 10 else ((c / 255 + 0.055) / 1.055) ** 2.4 for c in pixel)
    return 0.2126 * r + 0.7152 * g + 0.0722 * b


def contrast(rows, x, y, width, height, is_dark):
    """A word's ink is its box's brightest pixel, and the box's top row is clear of the letters.

    A dark word's ink is the darkest. The outermost pixels are left out, since a box's edge may
    cross them.
    """
    most = min if is_dark else max
    inkiest = [
        most(luminance(row[k * 3 : k * 3 + 3]) for k in range(x + 1, x + width - 1))
        for row in rows[y + 1 : y + height - 1]
    ]
    dark, light = sorted([most(inkiest), inkiest[0]])
    return (light + 0.05) / (dark + 0.05)


def check(shots):
    words = find_words(shots)
    pictures = [read_rows(f"tmp/screenshots/contrast-{shot}.png") for shot in range(len(shots))]
    least, shot, box = min(
        (contrast(pictures[shot], *box, is_dark), shot, box) for shot, *box, _, is_dark in words
    )
    on_waves = sum(green > 170 for *_, green, _ in words)
    print(f"{len(words)} words, {on_waves} of them on a wave.")
    print(f"The least contrast is {least:.2f}, at {box} in tmp/screenshots/contrast-{shot}.png.")
    sys.exit(0 if least >= LEAST_CONTRAST and on_waves > 0 else 1)


if __name__ == "__main__":
    check(SHOTS)
