#!/usr/bin/env python3
"""Has the built program, $PROGRAM, divide a large table on a pseudo-terminal, and checks the file
that it saves and the lists that it prints against the spec's rules."""
import json
import os
import random
import subprocess
import time

from terminal import Terminal

COUSINS = 30
KEEPSAKES = 2000


def make_table(contested):
    """Everyone's points go to the first `contested` keepsakes. Every tenth is tied to the last."""
    rng = random.Random(1)
    marks = [[{"points": 0} for _ in range(COUSINS)] for _ in range(KEEPSAKES)]
    for cousin in range(COUSINS):
        for _ in range(100):
            marks[rng.randrange(contested)][cousin]["points"] += 1

    lots = []
    for number in range(KEEPSAKES):
        if number % 10 != 9:
            lots.append({"keepsakes": []})
        lots[-1]["keepsakes"].append({"name": f"Photo {number}", "marks": marks[number]})

    return {"cousins": [f"Cousin {number}" for number in range(COUSINS)], "lots": lots}


def check_promise(lots):
    for judge in range(COUSINS):
        shares = [[] for _ in range(COUSINS)]
        for lot in lots:
            points = sum(keepsake["marks"][judge]["points"] for keepsake in lot["keepsakes"])
            shares[lot["holder"]].append(points)
        assert all(sum(share) - max(share, default=0) <= sum(shares[judge]) for share in shares)


def check_lists(lots):
    printed = subprocess.check_output([os.environ["PROGRAM"], "large.json", "--print"], text=True)
    pages = printed.split("\f")
    assert len(pages) == COUSINS + 1
    for cousin in range(COUSINS):
        lines = pages[cousin].split("\nCopies\n")[0].splitlines()
        packed = [line.split("[ ] ")[1] for line in lines if "[ ] " in line]
        owned = [each["name"] for lot in lots if lot["holder"] == cousin for each in lot["keepsakes"]]
        assert packed == owned


for contested in [KEEPSAKES, 100, 20]:
    table = make_table(contested)
    with open("large.json", "w") as file:
        json.dump(table, file)

    start = time.monotonic()
    terminal = Terminal("large.json")
    terminal.type("plqq")
    terminal.read_to_end()
    assert terminal.close() == 0
    print(f"{contested} contested: divided in {time.monotonic() - start:.1f} s")

    with open("large.json") as file:
        lots = json.load(file)["lots"]
    assert [lot["keepsakes"] for lot in lots] == [lot["keepsakes"] for lot in table["lots"]]
    check_promise(lots)
    check_lists(lots)
