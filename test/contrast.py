#!/usr/bin/env python3
"""Zoomed in on passing waves, the panel's words keep a contrast of 4.5 to 1.

A page test can only read the canvas's own colors, so this measures screenshots. It takes two, so
as to be quick enough to run always, and slow/contrast.py takes one of each layout.
"""
import re
import struct
import subprocess
import sys
import zlib
from collections import namedtuple

LEAST_CONTRAST = 4.5

# The canvas is greener than this where a wave is passing.
WAVE_GREEN = 170

Word = namedtuple("Word", "picture box is_dark is_on_wave")


def find_words(shoot):
    """Runs that function of site/src/contrast.tests, which saves the pictures."""
    command = ["stet", "eval", "site/src/contrast.tests", "-v", "--for", "10m", f"{shoot}()"]
    printed = subprocess.run(command, stdout=subprocess.PIPE, text=True, check=True).stdout
    found = re.findall(r"<([a-z-]+) ([\d. -]+) (light|dark) (\d+)>", printed)
    if not found:
        sys.exit(printed)
    return [
        Word(
            picture=f"tmp/screenshots/contrast-{name}.png",
            box=[round(float(number)) for number in box.split()],
            is_dark=ink == "dark",
            is_on_wave=int(green) > WAVE_GREEN,
        )
        for name, box, ink, green in found
    ]


def read_rows(path):
    """The rows of an RGB PNG file, three bytes to a pixel."""
    data = open(path, "rb").read()
    width, height, depth, kind = struct.unpack(">IIBB", data[16:26])
    assert (depth, kind) == (8, 2)
    packed, at = b"", 8
    while at < len(data):
        size, name = struct.unpack(">I4s", data[at : at + 8])
        if name == b"IDAT":
            packed += data[at + 8 : at + 8 + size]
        at += size + 12

    raw, stride = zlib.decompress(packed), width * 3 + 1
    rows = [bytes(stride + 2)]
    for start in range(0, height * stride, stride):
        method, row, above = raw[start], bytearray(3) + raw[start + 1 : start + stride], rows[-1]
        for k in range(3, len(row)):
            row[k] = (row[k] + predicted(method, row[k - 3], above[k], above[k - 3])) % 256
        rows.append(row)
    return [row[3:] for row in rows[1:]]


def predicted(method, left, up, corner):
    if method == 4:
        return min((left, up, corner), key=lambda near: abs(left + up - corner - near))
    return (0, left, up, (left + up) // 2)[method]


def luminance(pixel):
    r, g, b = (c / 3294.6 if c <= 10 else ((c / 255 + 0.055) / 1.055) ** 2.4 for c in pixel)
    return 0.2126 * r + 0.7152 * g + 0.0722 * b


def contrast(rows, x, y, width, height, is_dark):
    """A word's ink is its box's brightest pixel, and the box's top row is clear of the letters.

    A dark word's ink is the darkest. The outermost pixels are left out, since a box's edge may
    cross them.
    """
    most = min if is_dark else max
    inkiest = [
        most(luminance(row[k * 3 : k * 3 + 3]) for k in range(x + 1, x + width - 1))
        for row in rows[y + 1 : y + height - 1]
    ]
    dark, light = sorted([most(inkiest), inkiest[0]])
    return (light + 0.05) / (dark + 0.05)


def check(shoot):
    words = find_words(shoot)
    rows = {picture: read_rows(picture) for picture in {word.picture for word in words}}
    least, worst = min(
        (contrast(rows[word.picture], *word.box, word.is_dark), word) for word in words
    )
    on_waves = sum(word.is_on_wave for word in words)
    print(f"{len(words)} words, {on_waves} of them on a wave.")
    print(f"The least contrast is {least:.2f}, at {worst.box} in {worst.picture}.")
    sys.exit(0 if least >= LEAST_CONTRAST and on_waves > 0 else 1)


if __name__ == "__main__":
    check("shoot_watching_and_hunting")
