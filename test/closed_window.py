#!/usr/bin/env python3
"""Closes the window on the built program, $PROGRAM, while it has changes that it can't save. A fake
terminal can't show this, since a real one also refuses all that's written to it afterwards."""
import json
import signal

from terminal import with_unsaved_letters

ALBUM = {"keepsakes": [{"name": "Album", "marks": [{"points": 100}]}]}
TABLE = json.dumps({"cousins": ["Ada"], "lots": [ALBUM]})

assert with_unsaved_letters(TABLE).close() == -signal.SIGHUP

with open("family.json") as file:
    assert file.read() == TABLE + "\n"

with open("rescued-tables/1.json") as file:
    keepsakes = [lot["keepsakes"][0] for lot in json.load(file)["lots"]]
assert [(each["name"], each["marks"][0]["points"]) for each in keepsakes] == [
    ("Album", 100),
    ("Letters", 0),
]
