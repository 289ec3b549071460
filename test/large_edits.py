#!/usr/bin/env python3
# Fills and trims large rollers in the built program, to check how much it finds and how fast.
import json
import math
import os
import re
import subprocess
import time

from driver import edit, write_layout


# Fills a roller with one shape, 200 mm each way, at the largest clearance. `is_cut` is given a
# square's place from the shape's middle. Returns the number of pieces.
def fill(is_cut):
    squares = range(-100, 100)
    picture = ["".join("#" if is_cut(x, y) else "." for x in squares) for y in squares]
    write_layout(picture, width=1000, circumference=1000, gap=20)
    edit(b"fq")
    with open("layout.json") as file:
        return len(json.load(file)["pieces"])


# A pizza base with docking holes.
def docked(x, y):
    distance = math.hypot(x + 0.5, y + 0.5)
    return distance <= 100 and not (distance < 92 and x % 10 < 2 and y % 10 < 2)


def star(x, y):
    return math.hypot(x, y) < 65 + 35 * math.cos(5 * math.atan2(y, x))


# Outlines that are hollow, slanting or in many parts to a row. Any of them fits four by four.
for is_cut in [
    docked,
    star,
    lambda x, y: 80 < math.hypot(x + 0.5, y + 0.5) <= 100,
    lambda x, y: abs(x - y) <= 5,
    lambda x, y: x % 2 == 0 or y < -95,
]:
    assert fill(is_cut) >= 16


# Sets up an empty roller with the starting shapes and the assortment, and presses F. Returns how
# long that took, from the start of the program to its end, and the packs that the report finds.
def fill_with_packs(width, circumference, lanes, lane_limit):
    down, erase = "\x1b[B", "\x15"
    roller = down.join(f"{erase}{number}" for number in [width, circumference, 3, 4, lanes, lane_limit])
    os.remove("layout.json")
    edit(f"o{roller}\rP2{down}{down}1{down}1\rq".encode())
    start = time.monotonic()
    edit(b"Fq", seconds=60)
    seconds = time.monotonic() - start
    command = [os.environ["PROGRAM"], "layout.json", "--report"]
    report = subprocess.run(command, capture_output=True, encoding="utf-8", timeout=60, check=True)
    return seconds, int(re.search(r"Packs per turn: (\d+), with 0 spare", report.stdout)[1])


seconds, packs = fill_with_packs(1000, 800, lanes=18, lane_limit=0)
assert packs >= 100 and seconds < 3, (packs, seconds)

# On the largest roller, this limit lets a lane take 15 or more biscuits, and a pack has 4.
_, packs = fill_with_packs(2000, 2000, lanes=100, lane_limit=200)
assert packs >= 375, packs

# A quarter of a million dots on the largest roller, of two shapes in turn. Half of one are spare.
places = [(x, y) for x in range(3, 1997, 4) for y in range(0, 2000, 4)]
dots = [("AB"[index % 2], x, y) for index, (x, y) in enumerate(places)]
layout = {
    "roller": {"width": 2000, "circumference": 2000, "gap": 3, "strand": 3},
    "shapes": [{"name": name, "picture": ["#"], "per_pack": count} for name, count in [("A", 2), ("B", 1)]],
    "pieces": [{"shape": shape, "x": x, "y": y} for shape, x, y in dots],
}
with open("layout.json", "w") as file:
    json.dump(layout, file)
edit(b"Tq", seconds=60)
with open("layout.json") as file:
    left = [(piece["shape"], piece["x"], piece["y"]) for piece in json.load(file)["pieces"]]
half = len(dots) // 2
assert left == dots[:half] + [dot for dot in dots[half:] if dot[0] == "A"], len(left)
