#!/usr/bin/env python3
"""Ends the built program, $PROGRAM, while it has far more work to do than a signal leaves time
for. A simulated machine can't show this, since computing takes no time there."""
import fcntl
import json
import os
import pty
import random
import resource
import select
import signal
import struct
import termios
import time

KEEPSAKES = 2000
ENDINGS = [signal.SIGHUP, signal.SIGTERM, signal.SIGUSR1, signal.SIGINT, signal.SIGQUIT]


def slow_table(cousins, holder=None):
    """Each cousin gives 5 to the first keepsake, and 1 each to a random 95 of the next 100."""
    rng = random.Random(1)
    marks = [[{"points": 0} for _ in range(cousins)] for _ in range(KEEPSAKES)]
    for cousin in range(cousins):
        marks[0][cousin]["points"] = 5
        for row in rng.sample(range(1, 101), 95):
            marks[row][cousin]["points"] = 1

    keepsakes = [{"name": f"Photo {row}", "marks": marks[row]} for row in range(KEEPSAKES)]
    lots = [{"keepsakes": [keepsake], "holder": holder} for keepsake in keepsakes]
    return json.dumps({"cousins": [f"Cousin {number}" for number in range(cousins)], "lots": lots})


def wait_for(keyboard, text):
    screen = b""
    while text not in screen:
        assert select.select([keyboard], [], [], 30)[0], f"it didn't show {text}, but {screen}"
        screen += os.read(keyboard, 4096)


def with_unsaved_letters(table):
    """Opens the table, has something else add a blank line to the file, and adds Letters."""
    with open("family.json", "w") as file:
        file.write(table)

    program, keyboard = pty.fork()
    if program == 0:
        fcntl.ioctl(0, termios.TIOCSWINSZ, struct.pack("4H", 24, 80, 0, 0))
        signal.signal(signal.SIGHUP, signal.SIG_DFL)  # The tests may be running under nohup.
        resource.setrlimit(resource.RLIMIT_CORE, (0, 0))  # SIGQUIT would leave a core file.
        os.execv(os.environ["PROGRAM"], ["albums", "family.json"])

    wait_for(keyboard, b"Family")
    with open("family.json", "a") as file:
        file.write("\n")

    os.write(keyboard, b"aLetters\r\r")
    wait_for(keyboard, b"saved")
    return program, keyboard


def end_run(program, keyboard, ending):
    """Sends the signal, or for SIGHUP closes the window. Returns what was printed after that."""
    printed = []
    if ending != signal.SIGHUP:
        os.kill(program, ending)
        try:
            while chunk := os.read(keyboard, 65536):
                printed.append(chunk)
        except OSError:
            pass  # On Linux, this is how a read says that the program has closed the terminal.

    os.close(keyboard)
    assert os.waitstatus_to_exitcode(os.waitpid(program, 0)[1]) == -ending
    return b"".join(printed)


def take_table_with_letters(path):
    with open(path) as file:
        table = json.load(file)

    os.remove(path)
    assert [lot["keepsakes"][0]["name"] for lot in table["lots"][KEEPSAKES:]] == ["Letters"]
    return table


program, keyboard = with_unsaved_letters(slow_table(30))
for _ in range(60):
    os.write(keyboard, b"p")
    time.sleep(2 / 60)

time.sleep(1)
end_run(program, keyboard, signal.SIGHUP)
take_table_with_letters("rescued-tables/1.json")

# Just one proposal for this table outlasts the time that a signal leaves. Each u undoes the p
# before it, so one that was acted on without its p would take Letters away.
table = slow_table(80)
for ending in ENDINGS:
    for keys, is_deleted in [(b"p", False), (b"pu" * 30, False), (b"pu" * 30, True)]:
        program, keyboard = with_unsaved_letters(table)
        os.write(keyboard, keys)
        time.sleep(0.2)
        if is_deleted:
            os.remove("family.json")

        printed = end_run(program, keyboard, ending)
        kept = take_table_with_letters("family.json" if is_deleted else "rescued-tables/1.json")
        assert os.listdir("rescued-tables") == []
        if ending != signal.SIGHUP and not is_deleted:
            assert json.loads(printed[printed.index(b'{"cousins"'):].splitlines()[0]) == kept

# Any key is slow on a divided table of this size, so one that's held down builds up a queue. These
# change points, choose copies, give a lot and undo that, and show the lists.
table = slow_table(80, holder=0)
for keys, ending in zip([b"-+", b"cc", b"gu", b"lq"], ENDINGS):
    program, keyboard = with_unsaved_letters(table)
    os.write(keyboard, b"\x1b[H\x1b[C" + keys * 500)
    time.sleep(0.2)
    end_run(program, keyboard, ending)
    take_table_with_letters("rescued-tables/1.json")

# The signal comes before the i is reached, and stops it from reading the sheet. So the u behind it
# has nothing of its own to undo.
os.mkdir("returned-sheets")
with open("returned-sheets/reply.txt", "w") as file:
    file.write("Score sheet for Cousin 0\n[5] Photo 3\n")

program, keyboard = with_unsaved_letters(table)
os.write(keyboard, b"lq" * 20 + b"iu")
time.sleep(0.1)
end_run(program, keyboard, signal.SIGTERM)
take_table_with_letters("rescued-tables/1.json")
