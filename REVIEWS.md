# Reviews

## 2027-01-09, at 9a08a10
Two bugs. I found no fault in the promise, the envy figures or the lists, or in the sorting itself.

### Bugs
**1. After `m`, a score sheet gives away how the other cousins scored.**
- Input: in a new table, add the cousins Ada and Ben, and the keepsakes Letters, Slides, Portrait
  and Tintype. Give Ada 10, 0, 60 and 30, and leave Ben's column empty. Press `m`, and then `o`.
- Right answer: Ben's sheet tells him nothing of Ada's points. That's rule 10 in NOTES.md, and the
  ticket for score sheets said that it must hold.
- What it did: score-sheets/1/2-Ben.txt lists Portrait, Tintype, Letters, Slides, which is Ada's
  exact ranking, before Ben has scored. If she gives 60, 30, 0 and 10, it lists Letters, Slides,
  Tintype, Portrait. The screen gives no warning. Without `m`, his sheet is the same both times.
  With more cousins, the order shows how they rank the lots together.
- For the owner: two of your rules meet here. The sorting ticket wants the new order "wherever
  that's used", and NOTES.md and a test take that to include the sheets. It doesn't mention
  privacy, and rule 10 still stands. Both can't hold.

**2. A proposal can take two or three times as long as NOTES.md allows.** This one is minor.
- Input: 30 cousins and 2,000 keepsakes, with no ties. Each cousin gives 5 points to the first
  keepsake, and 1 each to a random 95 of the next 100. Press `p`.
- Right answer: "no more than about a second". README.md says about half a second.
- What it did: 2.3 to 2.4 s, in three runs. The slowest similar table took 3.1 s. Most kinds of
  table took about 0.3 s, and this one with only 150 keepsakes took 0.2 s.

### For the owner to decide
I saw each of these. They look deliberate, or are named as limits, but could hurt someone.
- **An old sheet wins over a new one that can't be read.** With Ada's old.txt and her new.txt, in
  UTF-16, both in returned-sheets, `i` reads old.txt and says so. It doesn't mention new.txt.
- **A number beside the brackets is dropped.** A sheet with `[5] Wedding portrait`,
  `[ ] 40 Farm photographs` and `[ ] Christmas slides 30` is accepted, and the portrait gets all
  100. The other two are only named among those that were "left out".
- **The proposal can have envy when none is needed.** Over four keepsakes, Ada gives 20, 15, 25, 40,
  Ben 30, 30, 5, 35, and Cleo 20, 35, 10, 35. `p` gives Ben the first and third and Ada the fourth,
  and she envies him. If those two trade shares, nobody envies anybody or is worse off. It missed
  such a division in 26 of the 298 random tables that had one (3 cousins, 4 to 7 keepsakes).
- **Undo ends with the run, though every change is saved at once.** Press `x` by mistake and quit,
  and that keepsake and its points are gone for good.
- **Undo takes a lot of memory on a large table.** With 30 cousins and 2,000 keepsakes, 3,000
  changes in one run took 2.5 GB.
- **`+` and `-` are commands even in a number.** `10+5` and `-5` each leave 5 in the cell, and
  `10-15` leaves 15, with no warning. A paste is ignored, so typing 1 and pasting 0 enters 1.
- **Unsaved changes are lost if the terminal hangs.** With "Not saved" showing and the terminal's
  output stopped, SIGTERM ended the run with no rescue file.

### What I tried
All of it was on the built program, in a terminal.
- 600 random runs of up to 120 keys, which mixed points, ties, sorting, swaps, gifts, copies,
  removals, returned sheets and undo, with awkward names. Each saved file matched a separate model.
- Proposals for about 400 tables of 30 cousins and 2,000 keepsakes, some of them sorted first.
- Sheets that were cut short, joined together, read twice or a megabyte long, or that had a byte
  order mark, bare carriage returns, a greeting first, a curly apostrophe or escape codes. A pipe, a
  link and a file name that isn't UTF-8 in returned-sheets, and that folder as a link.
- The table's file cut short or replaced during a run, or reached through a link, and
  packing-lists.txt as a link to it.
- Screens down to 40 by 12 and 80 by 10, Ctrl-Z in the middle of a number, and pasted names.

## 2027-01-09, at e77f59f
A second look, at what the review above didn't try. One new bug. The code hasn't changed since that
review, so its findings stand.

### Bugs
**1. Unsaved changes are lost if the window is closed while the program is busy proposing.** It
takes a large table, a save that has failed, and `p` held down or pressed several times.
- Input: 30 cousins and 2,000 keepsakes, where everyone gives 1 point to each of the first hundred.
  Open it, have something else add a blank line to the file, and add the keepsake Letters. The
  screen says "If you leave now, the table is rescued". Hold `p` for two seconds (60 presses), wait
  a second, and close the window.
- Right answer: rescued-tables/1.json has Letters, by rule 7 in NOTES.md. README.md excuses only an
  outright kill, or a disk or terminal that has hung, and there was none of those.
- What it did: it ended five seconds later with no rescue file, and Letters was nowhere. That
  happened every time, on three different tables. With SIGTERM it was the same, and the table
  wasn't printed either. After just one `p`, each of those tables was rescued.
- Six presses were enough on a table whose proposal takes a second. One was enough with 100 cousins
  and 2,000 keepsakes, where a proposal took 18 s.

### For the owner to decide
I saw each of these. No rule clearly forbids them, but they could hurt someone.
- **A second window prints an old division with no warning.** Press `p` on the example, and open
  the same file in another window. There, give Ada the navy album, write the lists and quit. `l` and
  `w` in the first window then replace packing-lists.txt with lists that send the album to Ben.
- **Quitting doesn't notice that the file has lost our work.** Add Letters, which is saved. Have
  something else put an older copy back, empty the file or delete it, and then press `q`. There's no
  warning and no rescue, and the exit code is 0, though the screen had the only good table.
- **Pressing `c` twice doesn't put a cell back as it was.** On an empty cell, it ends by turning the
  copy down. If Ada later gives that keepsake 40 points and Ben gets it, she's sent no copy. Before
  the division, her cell looks like any other.
- **A corrected sheet keeps a copy that nobody asked for.** Read a sheet with 100, 100 and 1, so
  that the 1 shrinks to 0, and then one with those last brackets empty. The copy is still wanted.
- **Some keys are skipped in a number.** On a terminal whose Backspace sends Ctrl-H, it works in a
  name but not in a cell, so 1, Backspace, 5 enters 15. So does 1, Shift-Tab, 5.
- **A sheet that's saved as rich text isn't mentioned.** With only Ada.rtf in returned-sheets, `i`
  says that there's no sheet for Ada, and doesn't name the file.
- **Larger families get needless envy more often** than the three cousins above. Of the random
  tables that had a division with no envy, the proposal missed it in 45 of 132 with 6 cousins and 9
  keepsakes, and in 46 of 104 with 8 and 12.

### What I tried
All of it was on the built program, and it went right except as above.
- Ctrl-Z with changes unsaved, and then `fg`, `bg`, `kill`, `exit` or a closed window. A closed
  window with SIGHUP ignored, and with hundreds of other keys still waiting.
- About 600 proposals for 30 cousins and 2,000 keepsakes, made to be slow, of which the worst took
  1.3 s. Families of up to 100. About 1,300 small tables against a full search for no envy.
- Hand-edited files with repeated, unknown or ill-typed fields, odd paths and a missing folder, a
  table on a pipe, `--print` into itself or onto a full disk, and a run with no terminal.
- Sheets sent and read straight back for 2,688 keepsakes and 29 cousins with odd names, many of
  which begin or end with a space, a combining accent or an invisible character. Thousands of odd
  first lines, and another family's sheet.
- Screens from 0 by 0 to 1,000 by 500, and names that are very long, Chinese, Arabic or emoji.
