#!/usr/bin/env python3
"""Has the built program, $PROGRAM, send and read the sheets of 30 cousins and 2,000 keepsakes on a
pseudo-terminal, among the sorts of file that only a real disk has."""
import json
import os
import shutil

from terminal import Terminal

COUSINS = 30
KEEPSAKES = 2000

# The aim is a second. This leaves room for a slow machine that's running other tests.
SECONDS_ALLOWED = 10


def keepsake(row):
    marks = [{"points": int(row // 100 == cousin % 20)} for cousin in range(COUSINS)]
    return {"name": f"Photograph number {row}, Zoë's", "marks": marks}


def saved_column(cousin):
    with open("large.json") as file:
        marks = [lot["keepsakes"][0]["marks"][cousin] for lot in json.load(file)["lots"]]
    return [(mark["points"], mark.get("wants_copy")) for mark in marks]


cousins = [f"Cousin{number}" for number in range(COUSINS - 2)] + ["../" + "ë" * 300, "../" + "ë" * 301]
lots = [{"keepsakes": [keepsake(row)], "holder": row % COUSINS} for row in range(KEEPSAKES)]
with open("large.json", "w") as file:
    json.dump({"cousins": cousins, "lots": lots}, file)

with Terminal("large.json", columns=200) as terminal:
    terminal.press("i", "returned-sheets.", SECONDS_ALLOWED)
    assert os.listdir() == ["large.json"]
    terminal.press("o", "score-sheets/1.", SECONDS_ALLOWED)
    assert len(os.listdir("score-sheets/1")) == COUSINS

    # None of these may hold the program up, or count as a second sheet.
    shutil.copytree("score-sheets/1", "returned-sheets")
    os.mkfifo("returned-sheets/pipe")
    os.symlink("../score-sheets/1/1-Cousin0.txt", "returned-sheets/link")
    with open("returned-sheets/film.mov", "wb") as file:
        file.truncate(1 << 30)
    terminal.press("i", "nothing.", SECONDS_ALLOWED)

    # A file's name needn't be UTF-8.
    os.remove("returned-sheets/1-Cousin0.txt")
    terminal.press("i", "film.mov;", SECONDS_ALLOWED)
    with open(b"returned-sheets/r\xe9ponse", "w", encoding="utf-8") as file:
        file.write("Score sheet for Cousin0\n")
        file.writelines(f"[1] {lot['keepsakes'][0]['name']}\n" for lot in lots)

    terminal.press("i", "2000,", SECONDS_ALLOWED)
    first = sorted(range(KEEPSAKES), key=lambda row: keepsake(row)["name"].lower())[:100]
    assert saved_column(0) == [(1, None) if row in first else (0, True) for row in range(KEEPSAKES)]
    terminal.press("u", "Undone.", SECONDS_ALLOWED)
    assert saved_column(0) == [(1, None)] * 100 + [(0, None)] * 1900

    # Each line that's skipped is searched for each keepsake that's left out.
    with open(b"returned-sheets/r\xe9ponse", "w", encoding="utf-8") as file:
        file.write("Score sheet for Cousin0\n")
        file.writelines(f"[ ] Photograph number {row}, Chloë's\n" for row in range(KEEPSAKES))
        file.write(f"[ ] 40 {keepsake(KEEPSAKES - 1)['name']}\n")

    terminal.press("i", f"{KEEPSAKES + 2}:", SECONDS_ALLOWED)
