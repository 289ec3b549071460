#!/usr/bin/env python3
# Runs the largest roller through the built program, with the smallest shape and a large one, and
# checks the figures against plain arithmetic.
import json
import os
import subprocess

SIDE = 2000


def report(picture, centres, gap, strand):
    layout = {
        "roller": {"width": SIDE, "circumference": SIDE, "gap": gap, "strand": strand, "lanes": 100},
        "shapes": [{"name": "Only", "picture": picture}],
        "pieces": [{"shape": "Only", "x": x, "y": y} for x, y in centres],
    }
    with open("layout.json", "w") as file:
        json.dump(layout, file)
    command = [os.environ["PROGRAM"], "layout.json", "--report"]
    run = subprocess.run(command, capture_output=True, encoding="utf-8", timeout=60)
    return run.returncode, [" ".join(line.split()) for line in run.stdout.splitlines()]


# A quarter of a million dots, each exactly the gap from the next, across the wraparound too.
dots = [(x, y) for x in range(3, SIDE - 3, 4) for y in range(0, SIDE, 4)]
code, lines = report(["#"], dots, gap=3, strand=3)
assert code == 0, lines[-3:]
assert f"Mix per turn: {len(dots):,} biscuits" in lines, lines[:12]
assert f"Product {len(dots):,} mm²" in lines and "Web lifts off whole" in lines, lines[:12]

# Frames 10 mm apart, with the widest strand setting. The first row is on the wraparound.
frame = ["#" * 190] * 20 + ["#" * 20 + "." * 150 + "#" * 20] * 150 + ["#" * 190] * 20
frames = [(x, y) for x in range(100, SIDE, 200) for y in range(0, SIDE, 200)]
code, lines = report(frame, frames, gap=5, strand=20)
assert code == 3 and "Web may tear right across" in lines, lines[-3:]
assert sum(line.startswith("22,500 mm² of scrap stays behind") for line in lines) == 100
for figure in ["Product 1,360,000", "Scrap in the web 390,000", "Scrap left behind 2,250,000"]:
    assert f"{figure} mm²" in lines, lines[:12]

# Slotted squares 20 mm apart, with the widest strand setting, so that only the slots are thin.
slotted = ["#" * 19 + ".." + "#" * 19] * 5 + ["#" * 40] * 35
squares = [(x, y) for x in range(40, SIDE - 39, 60) for y in range(18, SIDE - 41, 60)]
code, lines = report(slotted, squares, gap=3, strand=20)
assert code == 3 and "Web may tear in places" in lines, lines[-3:]
assert sum(line.startswith("A strand 2.0 mm wide") for line in lines) == len(squares)

# Lines 1 mm wide that go all the way around, which leave as many ribbons as there can be.
strips = [(x, y) for x in range(1, SIDE, 2) for y in range(100, SIDE, 200)]
code, lines = report(["#"] * 200, strips, gap=0, strand=0)
assert code == 3 and lines[-1000] == "Web is in 1000 ribbons", lines[-3:]
assert lines[-999:] == [
    f"2,000 mm² of web runs as a separate ribbon, at {x}, 0" for x in range(2, SIDE, 2)
]
