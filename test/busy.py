#!/usr/bin/env python3
"""Ends the built program, $PROGRAM, while it has far more work to do than a signal leaves time
for. A simulated machine can't show this, since computing takes no time there."""
import json
import os
import random
import signal
import time

from terminal import with_unsaved_letters

KEEPSAKES = 2000
ENDINGS = [signal.SIGHUP, signal.SIGTERM, signal.SIGUSR1, signal.SIGINT, signal.SIGQUIT]


def slow_table(cousins, holder=None):
    """Each cousin gives 5 to the first keepsake, and 1 each to a random 95 of the next 100."""
    rng = random.Random(1)
    marks = [[{"points": 0} for _ in range(cousins)] for _ in range(KEEPSAKES)]
    for cousin in range(cousins):
        marks[0][cousin]["points"] = 5
        for row in rng.sample(range(1, 101), 95):
            marks[row][cousin]["points"] = 1

    keepsakes = [{"name": f"Photo {row}", "marks": marks[row]} for row in range(KEEPSAKES)]
    lots = [{"keepsakes": [keepsake], "holder": holder} for keepsake in keepsakes]
    return json.dumps({"cousins": [f"Cousin {number}" for number in range(cousins)], "lots": lots})


def at_the_table(table):
    """Leaves Letters unsaved, and closes the dialog that added it."""
    terminal = with_unsaved_letters(table)
    terminal.type("\r")
    return terminal


def end_run(terminal, ending):
    """Sends the signal, or for SIGHUP closes the window. Returns what was printed after that."""
    printed = b""
    if ending != signal.SIGHUP:
        terminal.send_signal(ending)
        printed = terminal.read_to_end()

    assert terminal.close() == -ending
    return printed


def take_table_with_letters(path):
    with open(path) as file:
        table = json.load(file)

    os.remove(path)
    assert [lot["keepsakes"][0]["name"] for lot in table["lots"][KEEPSAKES:]] == ["Letters"]
    return table


terminal = at_the_table(slow_table(30))
for _ in range(60):
    terminal.type("p")
    time.sleep(2 / 60)

time.sleep(1)
end_run(terminal, signal.SIGHUP)
take_table_with_letters("rescued-tables/1.json")

# Just one proposal for this table outlasts the time that a signal leaves. Each u undoes the p
# before it, so one that was acted on without its p would take Letters away.
table = slow_table(80)
for ending in ENDINGS:
    for keys, is_deleted in [("p", False), ("pu" * 30, False), ("pu" * 30, True)]:
        terminal = at_the_table(table)
        terminal.type(keys)
        time.sleep(0.2)
        if is_deleted:
            os.remove("family.json")

        printed = end_run(terminal, ending)
        kept = take_table_with_letters("family.json" if is_deleted else "rescued-tables/1.json")
        assert os.listdir("rescued-tables") == []
        if ending != signal.SIGHUP and not is_deleted:
            assert json.loads(printed[printed.index(b'{"cousins"'):].splitlines()[0]) == kept

# Any key is slow on a divided table of this size, so one that's held down builds up a queue. These
# change points, choose copies, give a lot and undo that, and show the lists.
table = slow_table(80, holder=0)
for keys, ending in zip(["-+", "cc", "gu", "lq"], ENDINGS):
    terminal = at_the_table(table)
    terminal.type("\x1b[H\x1b[C" + keys * 500)
    time.sleep(0.2)
    end_run(terminal, ending)
    take_table_with_letters("rescued-tables/1.json")

# The signal comes before the i is reached, and stops it from reading the sheet. So the u behind it
# has nothing of its own to undo.
os.mkdir("returned-sheets")
with open("returned-sheets/reply.txt", "w") as file:
    file.write("Score sheet for Cousin 0\n[5] Photo 3\n")

terminal = at_the_table(table)
terminal.type("lq" * 20 + "iu")
time.sleep(0.1)
end_run(terminal, signal.SIGTERM)
take_table_with_letters("rescued-tables/1.json")
