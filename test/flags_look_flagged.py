#!/usr/bin/env python3
"""A flagged phrase has to look flagged, and words to reread have to look different again.

A page test can't see styles, so this reads pictures.
"""
import collections
import colorsys
import json
import re
import struct
import subprocess
import sys
import zlib

# Day 4 gets a phrase that has never been true, and a sight that it no longer visits. The later
# departure rewrites a phrase on day 1.
STEPS = [
    'tab = open_tab("/")',
    "tab.resize(1300, 1400)",
    'tab.click("Depart a day later")',
    'tab.click("Edit day 4")',
    'tab.type("Day’s text", "")',
    'tab.paste("Day’s text", "We begin a two-day tour of Snowdonia. See Tintern Abbey.")',
    'tab.click("Remove: Tintern Abbey")',
]
LOOKS = {
    "light": ['tab.click("Done")'],
    "dark": ['tab.click("Done")', "tab.set_dark_mode(true)"],
    "print": ['tab.click("Done")', "tab.set_printing(true)"],
    "editor": [],
}
MARKS = ["red wash", "red wavy line", "blue wash"]
# Each phrase's day and words, and the marks that it should have.
PHRASES = [
    (4, "a two-day tour", ["red wash", "red wavy line"]),
    (4, "Tintern Abbey", ["blue wash"]),
    (1, "three nights", []),
    (1, "Tuesday", []),
]


def photograph(look):
    """Returns the picture's path, and the box that each phrase has in it."""
    boxes = [f'tab.bounding_box(css("#day-{day} .prose span", text: "{words}"))' for day, words, _ in PHRASES]
    shot = ['tab.hover(css("h1"))', "wait(1s)", f'tab.screenshot("flags-{look}")']
    line = "; ".join(STEPS + LOOKS[look] + shot + ["[" + ", ".join(boxes) + "]"])
    run = subprocess.run(["stet", "eval", "site/src/app.stet", "--json", line], capture_output=True, text=True)
    if run.returncode != 0:
        sys.exit(f"{look}: the page couldn't be photographed\n{run.stdout}{run.stderr}")
    result = json.loads(run.stdout)["lines"][0]["cases"][0]["results"][-1]
    found = re.findall(r"x: ([\d.]+), y: ([\d.]+), width: ([\d.]+), height: ([\d.]+)", result)
    if len(found) != len(PHRASES):
        sys.exit(f"{look}: the phrases weren't found: {result}")
    return f"tmp/screenshots/flags-{look}.png", [[round(float(n)) for n in box] for box in found]


def read_rows(path):
    """Decodes the 8-bit RGB PNG that Chromium writes."""
    with open(path, "rb") as file:
        png = file.read()
    width, height, depth, kind = struct.unpack(">IIBB", png[16:26])
    assert (depth, kind) == (8, 2), "it isn't 8-bit RGB"
    packed, at = b"", 8
    while at < len(png):
        size, name = struct.unpack(">I4s", png[at : at + 8])
        if name == b"IDAT":
            packed += png[at + 8 : at + 8 + size]
        at += size + 12

    raw, stride = zlib.decompress(packed), width * 3
    rows = [bytearray(stride)]
    for start in range(0, height * (stride + 1), stride + 1):
        method, row, above = raw[start], bytearray(raw[start + 1 : start + 1 + stride]), rows[-1]
        for i in range(stride):
            left, corner = (row[i - 3], above[i - 3]) if i >= 3 else (0, 0)
            if method == 4:
                aim = left + above[i] - corner
                guess = min((left, above[i], corner), key=lambda near: abs(aim - near))
            else:
                guess = (0, left, above[i], (left + above[i]) // 2)[method]
            row[i] = (row[i] + guess) & 255
        rows.append(row)
    return rows[1:]


def colors_in(rows, x, y, width, height):
    return [tuple(row[3 * at : 3 * at + 3]) for row in rows[y : y + height] for at in range(x, x + width)]


def is_red(color, strength):
    hue = colorsys.rgb_to_hsv(*color)[0] * 360
    return (hue < 20 or hue > 345) and max(color) - min(color) >= strength


def marks_of(rows, box):
    """Whether a phrase has a red wash behind it, a red line that waves beneath it, and a blue wash."""
    x, y, width, height = box
    wash = collections.Counter(colors_in(rows, x, y, width, height)).most_common(1)[0][0]
    lines = [colors_in(rows, x, y + height + down, width, 1) for down in range(-3, 8)]
    inked = [line for line in lines if sum(is_red(color, 90) for color in line) > width / 10]
    return is_red(wash, 25), len(inked) >= 3, wash[2] >= wash[0] + 25


mistakes = []
for look in LOOKS:
    path, boxes = photograph(look)
    rows = read_rows(path)
    for (_, words, wanted), box in zip(PHRASES, boxes):
        for mark, is_there in zip(MARKS, marks_of(rows, box)):
            if is_there != (mark in wanted):
                mistakes.append(f"{path}: “{words}” {'has a' if is_there else 'has no'} {mark}")

sys.exit("\n".join(mistakes) or 0)
