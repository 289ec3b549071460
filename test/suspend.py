#!/usr/bin/env python3
# Runs the built program from a shell with job control, and stops it with Ctrl-Z.
import os
import pty
import select
import signal
import subprocess
import termios
import time

shell, terminal = pty.fork()
if shell == 0:
    os.execvpe("sh", ["sh", "-i"], {**os.environ, "PS1": "ready> ", "ENV": ""})


# Types the keys, and waits until the text is shown.
def press(keys, text):
    os.write(terminal, keys.encode())
    deadline, shown = time.monotonic() + 20, b""
    while text.encode() not in shown:
        assert time.monotonic() < deadline, (keys, shown[-300:])
        if select.select([terminal], [], [], 0.02)[0]:
            shown += os.read(terminal, 1 << 16)


def check_report(file, code, mix):
    command = [os.environ["PROGRAM"], file, "--report"]
    run = subprocess.run(command, capture_output=True, encoding="utf-8", timeout=20)
    assert run.returncode == code and f"Mix per turn: {mix}" in run.stdout, run


try:
    termios.tcsetwinsize(terminal, (24, 80))
    press("", "ready> ")
    press('"$PROGRAM" two.json\n', "Roller")
    press("\r ", "on Round")
    time.sleep(2)
    press("\r \x1a", "ready> ")
    check_report("two.json", 3, "2 biscuits")
    press("fg\n", "Roller")
    press("uq", "ready> ")
    check_report("two.json", 0, "1 biscuit")

    press('"$PROGRAM" full.json\n', "Roller")
    press("f\x1a", "ready> ")
    check_report("full.json", 0, "36 biscuits")
    press("fg\n", "Roller")
    press("q", "ready> ")

    # It suspends at "Discard this drawing?" and in the Name dialog, and they're still open after fg.
    press('"$PROGRAM" asking.json\n', "Roller")
    press("em\x1b", "Discard this drawing?")
    press("\x1a", "ready> ")
    press("fg\n", "Discard this drawing?")
    press("nn", "Name")
    press("\x1a", "ready> ")
    press("fg\n", "Name")
    press("\r\x1b", "Discard this drawing?")
    press("y", "Yield")

    # It doesn't at the other questions, so the y that follows is their answer.
    press("\r X", "Remove the 1 piece?")
    press("\x1ay", "next piece")
    press("np L \x1b", "Discard this polygon?")
    press("\x1ay", "starts the polygon")
    press("\x03", "ready> ")
finally:
    os.close(terminal)
    os.kill(shell, signal.SIGHUP)
    os.waitpid(shell, 0)
