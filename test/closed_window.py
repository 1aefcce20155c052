#!/usr/bin/env python3
"""Closes the window on the built program, $PROGRAM, while it has changes that it can't save. A fake
terminal can't show this, since a real one also refuses all that's written to it afterwards."""
import fcntl
import json
import os
import pty
import select
import signal
import struct
import termios

ALBUM = {"keepsakes": [{"name": "Album", "marks": [{"points": 100}]}]}
TABLE = json.dumps({"cousins": ["Ada"], "lots": [ALBUM]})


def wait_for(keyboard, text):
    screen = b""
    while text not in screen:
        assert select.select([keyboard], [], [], 30)[0], f"it didn't show {text}, but {screen}"
        screen += os.read(keyboard, 4096)


with open("family.json", "w") as file:
    file.write(TABLE)

program, keyboard = pty.fork()
if program == 0:
    fcntl.ioctl(0, termios.TIOCSWINSZ, struct.pack("4H", 24, 80, 0, 0))
    signal.signal(signal.SIGHUP, signal.SIG_DFL)  # The tests may be running under nohup.
    os.execv(os.environ["PROGRAM"], ["albums", "family.json"])

wait_for(keyboard, b"Family")
with open("family.json", "a") as file:
    file.write("\n")

os.write(keyboard, b"aLetters\r")
wait_for(keyboard, b"saved")
os.close(keyboard)
assert os.waitstatus_to_exitcode(os.waitpid(program, 0)[1]) == -signal.SIGHUP

with open("family.json") as file:
    assert file.read() == TABLE + "\n"

with open("rescued-tables/1.json") as file:
    keepsakes = [lot["keepsakes"][0] for lot in json.load(file)["lots"]]
assert [(each["name"], each["marks"][0]["points"]) for each in keepsakes] == [
    ("Album", 100),
    ("Letters", 0),
]
