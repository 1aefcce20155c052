# Reviews

## 2027-01-09, at 9a08a10
Two bugs. I found no fault in the promise, the envy figures or the lists, or in the sorting itself.

### Bugs
**1. After `m`, a score sheet gives away how the other cousins scored.**
- Input: in a new table, add the cousins Ada and Ben, and the keepsakes Letters, Slides, Portrait
  and Tintype. Give Ada 10, 0, 60 and 30, and leave Ben's column empty. Press `m`, and then `o`.
- Right answer: Ben's sheet tells him nothing of Ada's points. That's rule 10 in NOTES.md, and the
  ticket for score sheets said that it must hold.
- What it did: score-sheets/1/2-Ben.txt lists Portrait, Tintype, Letters, Slides, which is Ada's
  exact ranking, before Ben has scored. If she gives 60, 30, 0 and 10, it lists Letters, Slides,
  Tintype, Portrait. The screen gives no warning. Without `m`, his sheet is the same both times.
  With more cousins, the order shows how they rank the lots together.
- For the owner: two of your rules meet here. The sorting ticket wants the new order "wherever
  that's used", and NOTES.md and a test take that to include the sheets. It doesn't mention
  privacy, and rule 10 still stands. Both can't hold.

**2. A proposal can take two or three times as long as NOTES.md allows.** This one is minor.
- Input: 30 cousins and 2,000 keepsakes, with no ties. Each cousin gives 5 points to the first
  keepsake, and 1 each to a random 95 of the next 100. Press `p`.
- Right answer: "no more than about a second". README.md says about half a second.
- What it did: 2.3 to 2.4 s, in three runs. The slowest similar table took 3.1 s. Most kinds of
  table took about 0.3 s, and this one with only 150 keepsakes took 0.2 s.

### For the owner to decide
I saw each of these. They look deliberate, or are named as limits, but could hurt someone.
- **An old sheet wins over a new one that can't be read.** With Ada's old.txt and her new.txt, in
  UTF-16, both in returned-sheets, `i` reads old.txt and says so. It doesn't mention new.txt.
- **A number beside the brackets is dropped.** A sheet with `[5] Wedding portrait`,
  `[ ] 40 Farm photographs` and `[ ] Christmas slides 30` is accepted, and the portrait gets all
  100. The other two are only named among those that were "left out".
- **The proposal can have envy when none is needed.** Over four keepsakes, Ada gives 20, 15, 25, 40,
  Ben 30, 30, 5, 35, and Cleo 20, 35, 10, 35. `p` gives Ben the first and third and Ada the fourth,
  and she envies him. If those two trade shares, nobody envies anybody or is worse off. It missed
  such a division in 26 of the 298 random tables that had one (3 cousins, 4 to 7 keepsakes).
- **Undo ends with the run, though every change is saved at once.** Press `x` by mistake and quit,
  and that keepsake and its points are gone for good.
- **Undo takes a lot of memory on a large table.** With 30 cousins and 2,000 keepsakes, 3,000
  changes in one run took 2.5 GB.
- **`+` and `-` are commands even in a number.** `10+5` and `-5` each leave 5 in the cell, and
  `10-15` leaves 15, with no warning. A paste is ignored, so typing 1 and pasting 0 enters 1.
- **Unsaved changes are lost if the terminal hangs.** With "Not saved" showing and the terminal's
  output stopped, SIGTERM ended the run with no rescue file.

### What I tried
All of it was on the built program, in a terminal.
- 600 random runs of up to 120 keys, which mixed points, ties, sorting, swaps, gifts, copies,
  removals, returned sheets and undo, with awkward names. Each saved file matched a separate model.
- Proposals for about 400 tables of 30 cousins and 2,000 keepsakes, some of them sorted first.
- Sheets that were cut short, joined together, read twice or a megabyte long, or that had a byte
  order mark, bare carriage returns, a greeting first, a curly apostrophe or escape codes. A pipe, a
  link and a file name that isn't UTF-8 in returned-sheets, and that folder as a link.
- The table's file cut short or replaced during a run, or reached through a link, and
  packing-lists.txt as a link to it.
- Screens down to 40 by 12 and 80 by 10, Ctrl-Z in the middle of a number, and pasted names.
