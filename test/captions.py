#!/usr/bin/env python3
"""Checks that a stall's caption can be read, whether or not it's chosen or under the pointer.

A page test can't see a color outside the canvas, so this measures screenshots.
"""
import re
import struct
import subprocess
import sys
import zlib

LEAST_CONTRAST = 4.5  # WCAG's minimum for text

# The steps that put the Fox stall in each state.
STATES = {
    "plain": 'tab.hover("Pass")',
    "hovered": 'tab.hover("Fox stall")',
    "clicked": 'tab.click("Fox stall")',
    "tapped": 'tab.tap("Fox stall")',
    "chosen-by-keys": 'tab.hover("Pass"); tab.press("left"); tab.press("left")',
}


def photograph(name, steps):
    """Returns the screenshot's path, and the caption's left, top, width and height in it."""
    line = (
        f'tab = open_tab("/"); tab.set_frame_rate(4); tab.click("Enter the market"); {steps}; '
        f'wait(500ms); tab.screenshot("caption-{name}"); tab.bounding_box(css("#caption-0 strong"))'
    )
    run = subprocess.run(["stet", "eval", "site/src/app.stet"], input=line, text=True, capture_output=True)
    box = re.search(r"BoundingBox \{ x: (.+?), y: (.+?), width: (.+?), height: (.+?) \}", run.stdout)
    if not box:
        sys.exit(f"no picture was taken:\n{run.stdout}{run.stderr}")
    return f"tmp/screenshots/caption-{name}.png", [round(float(side)) for side in box.groups()]


def paeth(left, up, corner):
    return min((left, up, corner), key=lambda byte: abs(left + up - corner - byte))


def pixels_in(path, left, top, width, height):
    with open(path, "rb") as file:
        png = file.read()
    assert png[24:29] == bytes([8, 2, 0, 0, 0]), "expected plain RGB"
    packed, at = b"", 8
    while at < len(png):
        size, kind = struct.unpack_from(">I4s", png, at)
        if kind == b"IDAT":
            packed += png[at + 8 : at + 8 + size]
        at += size + 12

    # Each byte is stored as its difference from a guess, which is made from those to its left and
    # above. So nothing to the right of the box or below it is needed. Each row starts with a black
    # pixel, to stand to the left of the first.
    raw, stride = zlib.decompress(packed), 1 + 3 * int.from_bytes(png[16:20], "big")
    above = [0] * (3 + 3 * (left + width))
    for y in range(top + height):
        method, row = raw[y * stride], [0, 0, 0]
        for x in range(3 * (left + width)):
            a, b, c = row[x], above[x + 3], above[x]
            guess = paeth(a, b, c) if method == 4 else (0, a, b, (a + b) // 2)[method]
            row.append((raw[y * stride + 1 + x] + guess) % 256)
        above = row
        if y >= top:
            yield from (row[3 * x + 3 : 3 * x + 6] for x in range(left, left + width))


def luminance(pixel):
    linear = [c / 3294.6 if c <= 10 else ((c / 255 + 0.055) / 1.055) ** 2.4 for c in pixel]
    return 0.2126 * linear[0] + 0.7152 * linear[1] + 0.0722 * linear[2]


def contrast(name, steps):
    """Most of the box is background, and the text is what differs most from that."""
    path, box = photograph(name, steps)
    lights = sorted(luminance(pixel) + 0.05 for pixel in pixels_in(path, *box))
    background = lights[len(lights) // 2]
    return max(background / lights[0], lights[-1] / background)


contrasts = {name: contrast(name, steps) for name, steps in STATES.items()}
for name, ratio in contrasts.items():
    print(f"{name}: the caption's contrast is {ratio:.1f} to 1")
if min(contrasts.values()) < LEAST_CONTRAST:
    sys.exit(f"a caption can't be read: each needs {LEAST_CONTRAST} to 1")
