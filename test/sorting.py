#!/usr/bin/env python3
"""Has the built program, $PROGRAM, sort a table of 30 cousins and 2,000 keepsakes on a
pseudo-terminal, and checks the file that it saves against Python's own sort, which is stable."""
import fcntl
import json
import os
import pty
import random
import select
import struct
import subprocess
import termios
import time

COUSINS = 30
KEEPSAKES = 2000

# The aim is well under a second. This leaves room for a slow machine that's running other tests.
SECONDS_ALLOWED = 5


def make_lots():
    """The points are scattered, so many lots have equal totals. Every tenth is tied to the last."""
    rng = random.Random(1)
    marks = [[{"points": 0} for _ in range(COUSINS)] for _ in range(KEEPSAKES)]
    for cousin in range(COUSINS):
        for _ in range(100):
            marks[rng.randrange(KEEPSAKES)][cousin]["points"] += 1
            marks[rng.randrange(KEEPSAKES)][cousin]["wants_copy"] = rng.random() < 0.5

    lots = []
    for number in range(KEEPSAKES):
        if number % 10 != 9:
            lots.append({"keepsakes": [], "holder": rng.randrange(COUSINS)})
        lots[-1]["keepsakes"].append({"name": f"Photo {number}", "marks": marks[number]})

    return lots


def total(lot):
    return sum(mark["points"] for keepsake in lot["keepsakes"] for mark in keepsake["marks"])


def saved_lots():
    with open("large.json") as file:
        return json.load(file)["lots"]


def press(keys, expected):
    """Types the keys on a cleared screen, waits for the text, and says how long that took."""
    start = time.monotonic()
    os.write(keyboard, keys.encode() + b"\x0c")
    screen = b""
    while expected.encode() not in screen:
        left = SECONDS_ALLOWED - (time.monotonic() - start)
        assert select.select([keyboard], [], [], max(left, 0))[0], f"no {expected} in {screen}"
        screen += os.read(keyboard, 65536)
    print(f"{expected}: {time.monotonic() - start:.2f} s")


lots = make_lots()
with open("large.json", "w") as file:
    json.dump({"cousins": [f"Cousin {number}" for number in range(COUSINS)], "lots": lots}, file)

keyboard, terminal = pty.openpty()
fcntl.ioctl(terminal, termios.TIOCSWINSZ, struct.pack("4H", 24, 200, 0, 0))
program = subprocess.Popen([os.environ["PROGRAM"], "large.json"], stdin=terminal, stdout=terminal)
os.close(terminal)
try:
    while b"Family" not in os.read(keyboard, 65536):
        pass

    press("m", "first.")
    assert saved_lots() == sorted(lots, key=lambda lot: -total(lot))
    press("m", "already")
    press("u", "Undone.")
    assert saved_lots() == lots
finally:
    program.kill()
    program.wait()
