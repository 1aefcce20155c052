#!/usr/bin/env python3
"""Has the built program, $PROGRAM, sort a table of 30 cousins and 2,000 keepsakes on a
pseudo-terminal, and checks the file that it saves against Python's own sort, which is stable."""
import json
import random

from terminal import Terminal

COUSINS = 30
KEEPSAKES = 2000

# The aim is well under a second. This leaves room for a slow machine that's running other tests.
SECONDS_ALLOWED = 5


def make_lots():
    """The points are scattered, so many lots have equal totals. Every tenth is tied to the last."""
    rng = random.Random(1)
    marks = [[{"points": 0} for _ in range(COUSINS)] for _ in range(KEEPSAKES)]
    for cousin in range(COUSINS):
        for _ in range(100):
            marks[rng.randrange(KEEPSAKES)][cousin]["points"] += 1
            marks[rng.randrange(KEEPSAKES)][cousin]["wants_copy"] = rng.random() < 0.5

    lots = []
    for number in range(KEEPSAKES):
        if number % 10 != 9:
            lots.append({"keepsakes": [], "holder": rng.randrange(COUSINS)})
        lots[-1]["keepsakes"].append({"name": f"Photo {number}", "marks": marks[number]})

    return lots


def total(lot):
    return sum(mark["points"] for keepsake in lot["keepsakes"] for mark in keepsake["marks"])


def saved_lots():
    with open("large.json") as file:
        return json.load(file)["lots"]


lots = make_lots()
with open("large.json", "w") as file:
    json.dump({"cousins": [f"Cousin {number}" for number in range(COUSINS)], "lots": lots}, file)

with Terminal("large.json", columns=200) as terminal:
    terminal.press("m", "first.", SECONDS_ALLOWED)
    assert saved_lots() == sorted(lots, key=lambda lot: -total(lot))
    terminal.press("m", "already", SECONDS_ALLOWED)
    terminal.press("u", "Undone.", SECONDS_ALLOWED)
    assert saved_lots() == lots
