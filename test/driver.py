# Types into the built program on a terminal, for the scripts beside this file.
import json
import os
import pty
import select
import subprocess
import termios
import time


def write_layout(picture, **roller):
    layout = {"roller": roller, "shapes": [{"name": "Only", "picture": picture}], "pieces": []}
    with open("layout.json", "w") as file:
        json.dump(layout, file)


# Starts the program, lets it run for `pause` seconds, and types the keys, which have to end it.
def edit(keys, pause=0.0, seconds=20):
    terminal, inside = pty.openpty()
    termios.tcsetwinsize(terminal, (24, 80))
    command = [os.environ["PROGRAM"], "layout.json"]
    program = subprocess.Popen(command, stdin=inside, stdout=inside, stderr=inside)
    deadline, shown, typing_time = time.monotonic() + seconds, b"", None
    try:
        while program.poll() is None:
            assert time.monotonic() < deadline, f"it took over {seconds} s"
            if select.select([terminal], [], [], 0.02)[0]:
                shown += os.read(terminal, 1 << 16)
            if typing_time is None and b"Roller" in shown:
                typing_time = time.monotonic() + pause
            if keys and typing_time is not None and time.monotonic() >= typing_time:
                keys = keys[os.write(terminal, keys):]
        assert program.returncode == 0, shown[-300:]
    finally:
        program.kill()
        os.close(terminal)
        os.close(inside)
