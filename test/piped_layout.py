#!/usr/bin/env python3
# A layout that comes from a pipe can be looked at, though it can't be read again.
import os
import subprocess

from driver import edit, write_layout

write_layout(["#"])
os.rename("layout.json", "piped.json")
os.mkfifo("layout.json")
writer = subprocess.Popen(["cp", "piped.json", "layout.json"])
try:
    edit(b"q", pause=1.5)
finally:
    writer.kill()
