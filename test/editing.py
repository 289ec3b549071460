#!/usr/bin/env python3
# Types into the built program on a terminal, for what only real files and real time can show.
import json
import math
import os
import pty
import select
import subprocess
import termios
import time


def write_layout(picture, **roller):
    layout = {"roller": roller, "shapes": [{"name": "Only", "picture": picture}], "pieces": []}
    with open("layout.json", "w") as file:
        json.dump(layout, file)


# Starts the program, lets it run for `pause` seconds, and types the keys, which have to end it.
def edit(keys, pause=0.0, seconds=20):
    terminal, inside = pty.openpty()
    termios.tcsetwinsize(terminal, (24, 80))
    command = [os.environ["PROGRAM"], "layout.json"]
    program = subprocess.Popen(command, stdin=inside, stdout=inside, stderr=inside)
    deadline, shown, typing_time = time.monotonic() + seconds, b"", None
    try:
        while program.poll() is None:
            assert time.monotonic() < deadline, f"it took over {seconds} s"
            if select.select([terminal], [], [], 0.02)[0]:
                shown += os.read(terminal, 1 << 16)
            if typing_time is None and b"Roller" in shown:
                typing_time = time.monotonic() + pause
            if keys and typing_time is not None and time.monotonic() >= typing_time:
                keys = keys[os.write(terminal, keys):]
        assert program.returncode == 0, shown[-300:]
    finally:
        program.kill()
        os.close(terminal)
        os.close(inside)


# A layout that comes from a pipe can be looked at, though it can't be read again.
write_layout(["#"])
os.rename("layout.json", "piped.json")
os.mkfifo("layout.json")
writer = subprocess.Popen(["cp", "piped.json", "layout.json"])
try:
    edit(b"q", pause=1.5)
finally:
    writer.kill()
os.remove("layout.json")


# Fills a roller with one shape, 200 mm each way, at the largest clearance. `is_cut` is given a
# square's place from the shape's middle. Returns the number of pieces.
def fill(is_cut):
    squares = range(-100, 100)
    picture = ["".join("#" if is_cut(x, y) else "." for x in squares) for y in squares]
    write_layout(picture, width=1000, circumference=1000, gap=20)
    edit(b"fq")
    with open("layout.json") as file:
        return len(json.load(file)["pieces"])


# A pizza base with docking holes.
def docked(x, y):
    distance = math.hypot(x + 0.5, y + 0.5)
    return distance <= 100 and not (distance < 92 and x % 10 < 2 and y % 10 < 2)


def star(x, y):
    return math.hypot(x, y) < 65 + 35 * math.cos(5 * math.atan2(y, x))


# Outlines that are hollow, slanting or in many parts to a row. Any of them fits four by four.
for is_cut in [
    docked,
    star,
    lambda x, y: 80 < math.hypot(x + 0.5, y + 0.5) <= 100,
    lambda x, y: abs(x - y) <= 5,
    lambda x, y: x % 2 == 0 or y < -95,
]:
    assert fill(is_cut) >= 16
