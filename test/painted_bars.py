#!/usr/bin/env python3
"""Takes pictures of the chart, and checks that each bar shows its color from end to end.

A page test can measure a bar's box, but can't see what's painted in it.
"""
import random
import re
import struct
import subprocess
import sys
import zlib
from multiprocessing import Pool
from pathlib import Path

WIDTHS = [1400, 390]
BARS = ["promised", "smaller_rooms", "surveyed"]
EXAMPLE_BLOCKS = {"promised": 23, "smaller_rooms": 3, "surveyed": 18}


def mixed(count):
    draw = random.Random(count)
    promises = [round(40 * 50 ** draw.random()) for _ in range(count)]
    return [(promise, draw.randrange(1, promise)) for promise in promises]


# What each building promises, and what it holds. Their blocks run from wide to far under a pixel.
COUNTIES = {f"even-{count}": [(500, 200)] * count for count in [30, 60, 110, 170, 400]}
COUNTIES |= {f"mixed-{count}": mixed(count) for count in [25, 120, 900]}
COUNTIES["one-giant"] = [(9000, 4000)] + [(70, 30)] * 40


def steps_to_decide(buildings):
    steps = ['tab.click("Paste your lists")']
    for side, field in enumerate(["The county plan", "The site survey"]):
        rows = [f"Shelter {n},{n} Main St,{sizes[side]}" for n, sizes in enumerate(buildings, 1)]
        text = "\\n".join(["Name,Address,Capacity"] + rows)
        steps.append(f'tab.paste("{field}", "{text}")')
    count = len(buildings)
    buttons = ["Use these lists", f"To do ({count})", f"Accept the {count} clear"]
    return steps + [f'tab.click("{button}")' for button in buttons]


def photograph(name, steps):
    """Saves a picture at each width, and returns each bar's box in it."""
    steps = ['tab = open_tab("/")', "tab.set_reduced_motion(true)", 'var boxes = ""'] + steps
    for width in WIDTHS:
        steps += [f"tab.resize({width}, 2400)", f'tab.screenshot("{name}-{width}")']
        for bar in BARS:
            boxes = f'tab.bounding_boxes(css(".tone-{bar} .bar"))'
            steps.append(f'for b in {boxes} {{ boxes.add("<{width} {bar} {{b.x}} {{b.y}} {{b.width}}>") }}')
    command = ["stet", "eval", "site/src/app.stet"]
    run = subprocess.run(command, input="; ".join(steps + ["boxes"]), capture_output=True, text=True)
    found = re.findall(r"<(\d+) (\w+) ([\d.]+) ([\d.]+) ([\d.]+)>", run.stdout)
    assert len(found) == len(WIDTHS) * len(BARS), run.stdout + run.stderr
    return [(width, bar, *map(float, box)) for width, bar, *box in found]


def read_png(path, row_count):
    """Returns the first rows of a picture, each as a list of pixels."""
    data = Path(path).read_bytes()
    width, _, depth, kind = struct.unpack(">IIBB", data[16:26])
    size = {(8, 2): 3, (8, 6): 4}[depth, kind]
    packed, at = b"", 8
    while at < len(data):
        length, chunk = struct.unpack(">I4s", data[at:at + 8])
        if chunk == b"IDAT":
            packed += data[at + 8:at + 8 + length]
        at += length + 12

    raw, stride = zlib.decompress(packed), width * size + 1
    rows, above = [], bytes((width + 1) * size)
    for start in range(0, row_count * stride, stride):
        row = bytearray(size) + raw[start + 1:start + stride]
        for i in range(size, len(row)):
            row[i] = (row[i] + predict(raw[start], row[i - size], above[i], above[i - size])) % 256
        rows.append([row[i:i + 3] for i in range(size, len(row), size)])
        above = row
    return rows


def predict(method, left, up, corner):
    if method < 4:
        return (0, left, up, (left + up) // 2)[method]
    return min((left, up, corner), key=lambda near: abs(left + up - corner - near))


def painted_bars(name, steps):
    """Gives a line along each bar, with "#" for a pixel of color and "." for one of bare paper."""
    boxes = photograph(name, steps)
    below_top = 4  # This misses the arrowhead.
    lowest = {width: round(y) + below_top for width, _, _, y, _ in boxes}
    pictures = {width: read_png(f"tmp/screenshots/{name}-{width}.png", y + 1) for width, y in lowest.items()}
    for width, bar, x, y, length in boxes:
        row = pictures[width][round(y) + below_top]
        contrasts = [max(abs(a - b) for a, b in zip(pixel, row[0])) for pixel in row]
        span = contrasts[int(x + 0.5):int(x + length + 0.5)]
        yield width, bar, "".join("#" if contrast > 40 else "." for contrast in span)


def is_whole(line):
    """A bar may have hairlines between its blocks, but not enough to wash out any stretch of it."""
    is_washed_out = any(line[at:at + 40].count(".") > 10 for at in range(len(line)))
    return line[0] == line[-1] == "#" and ".." not in line and not is_washed_out


def faults_in(name):
    return [
        f"{name} at {width}: {bar} is blank for {line.count('.')} of {len(line)} pixels"
        for width, bar, line in painted_bars(name, steps_to_decide(COUNTIES[name]))
        if not is_whole(line)
    ]


def faults_in_example():
    return [
        f"the example at {width}: {bar} doesn't show each block: {line}"
        for width, bar, line in painted_bars("example", [])
        if len(re.findall("#+", line)) != EXAMPLE_BLOCKS[bar]
    ]


if __name__ == "__main__":
    with Pool(3) as pool:
        faults = sum(pool.map(faults_in, COUNTIES), faults_in_example())
    sys.exit("\n".join(faults) or None)
