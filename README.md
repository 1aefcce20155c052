# Dividing the Family Albums
This program helps cousins share out the albums, portraits and photographs that they've inherited.
Everyone can have a copy, but only one of them can have each original.

Each cousin spreads a hundred points over the keepsakes, giving more to what matters more. Keepsakes
that belong together can be tied into a set, and a *lot* is either one keepsake or one set. The
program proposes who gets each lot, shows who would envy whom, and lets you try swaps. It then
writes a packing list for each cousin, and a list of the copies to make.

A cousin *envies* another if, by their own points, the other's share is worth more than theirs. Envy
can't always be avoided, but in the program's proposal, **any envy disappears if one lot is removed
from the envied share.** That's the *promise*. If a change of yours breaks it, the program says so.

## From an empty table to the printed lists
The program runs in a terminal. Build it, and start it on a file that doesn't exist yet.

    stet build
    tmp/main tmp/ours.json

1. Press `A` to add the cousins. Type `Ada` and `Ben`, with Enter after each, and then press Enter
   once more to finish.
2. Press `a` to add the keepsakes, and in the same way type `Wedding album`, `Wedding portrait`,
   `Navy album` and `Farm photographs`.
3. The first two belong together. To tie them, press Home, `t`, Down and `t`.
4. Press Home and Left to reach the top of Ada's column. Type her points, which are `40`, `20`, `10`
   and `30`, with Enter after each.
5. Press Home and Right, and type Ben's points, which are `20`, `0`, `60` and `20`.
6. Now that everyone has spent all hundred, press `p` for a proposal. The screen shows this.

```
 Keepsakes                    Ada    Ben   Goes to
 ┌ Wedding album              [40]    20c  Ada
 └ Wedding portrait           [20]     ·   Ada
   Navy album                  10c   [60]  Ben
   Farm photographs           [30]    20c  Ada
 Points left to spend           0      0

 Each share's worth           Ada    Ben
   to Ada                     [90]    10   no envy
   to Ben                      40    [60]  no envy
```

Brackets mark who gets the original, and a `c` marks who gets a copy. Cousins get a copy of whatever
they gave points to and didn't get, and they can ask for other copies or turn one down.

The lower table says what each share is worth to each cousin. Ada values hers at 90, and Ben's at
10. An envied share would be marked `*` if the promise holds, or `!` if it's broken.

7. Press `l` to see the lists, and `w` to write them to packing-lists.txt in the current folder.
8. Press Esc to go back, and `q` to quit. The table has been saved after every change.

Send packing-lists.txt to a printer, where each list gets a page of its own. This command prints the
same lists without opening the table.

    tmp/main tmp/ours.json --print

```
Packing list for Ada
====================

Originals
  A set of 2, to be kept together:
    [ ] Wedding album
    [ ] Wedding portrait
  [ ] Farm photographs

Copies
  [ ] Navy album

Packing list for Ben
====================

Originals
  [ ] Navy album

Copies
  [ ] Wedding album
  [ ] Farm photographs

Copies to make
==============

3 copies in all, to make before packing
  [ ] 1 x Wedding album
        for Ben; original to Ada
  [ ] 1 x Navy album
        for Ada; original to Ben
  [ ] 1 x Farm photographs
        for Ben; original to Ada
```

If the promise is broken or anyone has points left, the lists begin with a warning for whoever
packs. To see a larger table with some envy in it, open a copy of example/family.json and press `p`.

## The keys
| Key | What it does |
|-|-|
| Arrows, Tab, Page Up, Page Down, Home, End | Move about the table |
| `A`, `R`, `X` | Add, rename or remove cousins |
| `a`, `r`, `x` | Add, rename or remove keepsakes |
| `0`-`9`, `+`, `-`, Delete | Change the points in a cell |
| `t`, `T` | Tie two lots, by pressing `t` on each, or take a keepsake out of its set |
| `m` | Put the most wanted first: sort the lots by everyone's points together, highest first |
| `p` | Propose a division |
| `s`, `g` | Swap two lots, by pressing `s` on each, or give this lot to this cousin |
| `e` | Say who envies whom, and why |
| `c` | Ask for a copy, or turn one down |
| `l` | Show the lists. There, `w` writes or replaces packing-lists.txt in the current folder |
| `o`, `i` | Write a score sheet for each cousin, or read this cousin's back |
| `u`, `?`, `q` | Undo, show the keys, quit |

`m` brings the lots that you most need to talk about to the top. A set moves as one, and lots with
equal totals stay in their order. The new order is saved, and the lists follow it. Rows don't move
by themselves as points change, so press `m` again when you want them to.

## Score sheets
Cousins who live apart can each fill in a private sheet. `o` writes them to score-sheets/1 in the
current folder, or score-sheets/2 if that's taken, and so on. Each says how to fill it in, and
lists the lots alphabetically, since the table's own order could show what the others want. A sheet
that's been filled in looks like this.

    Score sheet for Ada
    [5 no copy] Christmas slides
    [ ] Farm photographs
    [copy] School photographs
    [30] Wedding album, 1952

Put what comes back into a folder named returned-sheets, under any file names, and press `i` in each
cousin's column. The sheet replaces that cousin's points, scaled to come to a hundred, and one `u`
undoes that. NOTES.md has the exact rules.

## If the table can't be saved
The program won't save over a file that something else has changed. If that happens, or a save fails
for another reason, the screen says so and you can carry on working. If it still can't be saved when
you leave, the whole table is *rescued*: it goes to rescued-tables/1.json in the current folder, or
to 2.json if that's taken, and so on. That file opens like any other table.

A run that has changed the table also looks at its file once more as it ends. It writes the file
again if it's missing, and rescues the table if the file has been changed. All of this happens even
if you close the window, or a signal ends the run.

## Limits
**The proposal**
- It can have envy when some other division has none, and that's more likely in a larger family. On
  random tables that had such a division, it missed about one in fifteen with three cousins, and one
  in three with six.
- For 30 cousins and 2,000 keepsakes, it usually takes under a second. If they all spread their
  points thinly over the same hundred or so, it can take 2.7 seconds, or a little over 3 on a slower
  machine. With 80 such cousins it has taken about ten.

**Typing**
- `+`, `-` and the other commands act even in the middle of a number. So `10+5` and `-5` each leave
  5 in the cell, and `10-15` leaves 15, with no warning.
- `o` and `i` are the exceptions, since they look like 0 and 1. `4o` is refused, so press Enter or
  an arrow before either of them.
- Some keys are skipped in a number, such as Shift-Tab, and Backspace on a terminal that sends it as
  Ctrl-H. There, 1, Backspace, 5 enters 15. Pasting into a cell does nothing.
- Pressing `c` twice doesn't put a cell back as it was. On an empty cell it ends by turning the copy
  down, so that cousin gets none even if they give it points later. Use `u` instead.

**Undo**
- Undo ends with the run. If you remove a keepsake by mistake and then quit, it's gone for good.
- Undo keeps a whole table for each change, which takes a lot of memory if the table is large. With
  30 cousins and 2,000 keepsakes, 3,000 changes in one run took 2.5 GB.

**Score sheets**
- Numbers go inside the brackets. A line such as `[ ] 40 Farm photographs` gets the sheet refused,
  but only if it has the whole name of a keepsake that the sheet otherwise leaves out. If the name
  is misspelled, or has a line of its own too, the line is skipped and its number is lost.
- A sheet has to be plain text in UTF-8. One that was saved as rich text, as UTF-16 or in an old
  Windows encoding has to be saved again.
- `i` doesn't name every sheet that it passes over. It never mentions one that's in rich text, or
  whose first line is wrong. If a cousin has an old sheet that can be read and a new one that can't,
  it reads the old one, and says nothing of the new.
- A number that's scaled down to 0 asks for a copy, and that request stays if a corrected sheet
  leaves those brackets empty. Write `no copy` there, or press `c`.

**Files and endings**
- A window doesn't see changes that are made in another. If one table is open in two, the older
  window can show its old division and write it over packing-lists.txt, with no warning.
- There's no rescue if the program is killed outright, as by `kill -9` or a power cut, or if a disk
  or a terminal that has hung holds it up for five seconds after a signal.
- A signal or a closed window drops an unfinished proposal or an unread sheet, with the keys behind
  it, and any other keys that the program hasn't reached within two seconds.

## What's proved
A rule that's *proved* has been shown by the compiler to hold for every table. The proofs are about
what the program works out. **What a key does and to which cell, and the figures, names and warnings
that reach the screen or the paper, are only tested.** The proofs also don't rule out a crash or a
hang. Indexes, arithmetic and that each name is one printable line are checked as the program runs.

**The table**
- Once there's a division, every lot goes to exactly one cousin. Nobody ever has more than a hundred
  points spent. A saved file is checked for both as it's read.
- Proposing, swapping and giving move only whole lots, so they never separate a tied set.
- A change leaves the rest of the table as it was, except that removing a cousin who holds a lot
  sets the division aside. A change that's refused changes nothing.
- Points are refused just when they'd take the cousin over a hundred, and a printable name just when
  it's taken. Reading the number from the keys, and which spellings count as one name, are only
  tested.
- Until you quit, every change can be undone, which brings back exactly the table from before it.

**Sorting**
- Sorting loses nothing and repeats nothing. Every keepsake keeps its name, points, choices of copy,
  set and holder, and each share is worth what it was to every cousin.
- Straight after sorting, no lot stands above one with a higher total, and equal lots are in the
  order that they had.
- A table that's already in order is left as it is, with nothing to undo. Otherwise the cursor goes
  to the top row, and a half-made tie or swap is cancelled.

**The proposal and envy**
- Every proposal keeps the promise, and never hands a lot to a cousin who gave it no points while
  another wants it. A proposal is refused only if there are no cousins, or someone has points left.
- As many cousins as possible get a lot that they gave points to.
- A proposal leaves no free trade. No two cousins can swap one lot each, or their whole shares, so
  that one gains and neither loses, unless that would raise the total envy or break a rule above.
- After every change, these are worked out correctly: what each share is worth to each cousin,
  whether they envy it, whether that breaks the promise, and which of its lots they value most.
- Every pair of cousins between whom the promise is broken is found, and no other pair.

**The lists**
- Each lot is picked for its holder's packing list once, and for nobody else's.
- A cousin is picked for a copy just when they asked for one, or gave it points and didn't turn it
  down. Nobody is picked for a copy of their own original.
- The lists get an extra page, for the warning, just when the promise is broken or someone has
  points left.

**Saving**
- Every change, even an undo, marks the table as needing a save. A save clears that mark only if it
  succeeded for that table. That the save is started, that nothing else clears the mark, and what
  ends up in the file, are only tested.
- Once the screen has closed, even because the terminal failed, a table that needs a save gets a
  last try. If that fails, a rescue is tried, which never replaces a file. What it writes and where,
  and that a signal closes the screen, are only tested.
- If the table has changed, it then counts as saved only if it has just been written, or the file
  has just been read and has the bytes that the run remembers. That those are the bytes of the last
  save is only tested.
- Only a save, a rescue, `w` and `o` write to the disk, and `o` never replaces a file.

**Score sheets**
- A sheet shows only the keepsakes' names and ties, and that cousin's own name, points and choices.
  It's the same whatever order the lots are in, given that no two keepsakes have one name. That it
  goes into the right cousin's file is only tested.
- Reading a sheet changes only that cousin's points and choices, and leaves them with exactly a
  hundred spent. A sheet that's refused changes nothing.
- A sheet's numbers are scaled to a hundred by the rules in NOTES.md. What's left out gets 0, and
  what shrinks to 0 gets a copy unless that was turned down. Only this working is proved. Finding
  the file, reading its lines, finding each keepsake's place on the sheet to settle a tie, and
  putting the results in the right rows are only tested.
- If a cousin has spent all hundred, the same points and choices come out of that working unchanged.
  That a real sheet can be sent and read straight back with no change is only tested.

## What's only tested
A rule that's *tested* has been tried on examples, and often on random tables too. Some tests
compare the program with a *plain model*, which is a slow and obvious version of the same rule.

- **The screen.** Tests check each figure against the names beside and above it, wherever the table
  is scrolled to, and each sentence about envy against a plain model. They also check that the cell
  under the cursor is named in full, and that the example above runs as shown.
- **The keys.** Tests check that a cell gets just the number that was typed, and that no key with
  Alt changes the table.
- **The printed pages.** Tests read them back, and check the packing lists against the table, the
  copies to make against those lists, and the warning against the plain model and the points left.
- **Saving.** Tests check that each kind of change and its undoing reach the file at once, that a
  table reads back whole, and that a file which can't be read, or which something else has changed,
  is left alone. They try a full or failing disk, a kill or a power cut during a save, each way of
  ending a run, and two runs at once. A table that's printed because it can't be saved is copied
  back from a terminal and opened.
- **The rescue.** Tests end a run by `q`, by Ctrl-C, by each kind of signal that can be caught, and
  by closing a real terminal. They try a second signal on the way, three runs at once and a failing
  disk, and they put back, edit, empty or delete the file after the last save. They also close the
  window and send signals in the middle of long proposals and of long queues of other keys.
- **Score sheets.** Tests check untidy sheets against a plain model, each kind of refusal, and what
  the screen says. They check that sheets are alphabetical, and that a reply is scaled the same way
  however the table is ordered. Sheets with awkward and random names are sent and read straight
  back. Sending is tried with a failing disk, a signal and three runs at once. With 30 cousins and
  2,000 keepsakes, `o` and `i` each take under a tenth of a second on a fast disk.
- **Sorting.** Tests check what the screen says, that typed digits are entered first, that the
  cursor keeps its column, and that the file and the lists have the new order. With 30 cousins and
  2,000 keepsakes, `m` takes under a tenth of a second on a fast disk.
- **The search for a proposal.** Tests check that it ends, that the same table always gives the same
  proposal, and that lots with no points go to whoever has the fewest lots.

## The code
`stet test --thorough --scripts` runs the tests, and `stet prove --thorough` checks the proofs.
NOTES.md lists the rules that a change has to keep.

| In src/ | What it has |
|-|-|
| family.stet, family/ | The table, and every change to it, by subject |
| envy.stet | The promise, and who envies whom |
| proposal.stet, proposal/ | The rules for a proposal, its four steps, and why each keeps them |
| serving.stet | Giving as many cousins as possible something that they want, and why that's the most |
| packing.stet, wording.stet | The printed lists, and the sentences about envy and sheets |
| sheet.stet, sheet/, scaling.stet | Writing a score sheet, why it's private, and reading and scaling one |
| sheet_files.stet | The folders that sheets go out from and come back to |
| app.stet, view.stet, grid.stet | The interface's state and its drawing |
| commands.stet, file_commands.stet | What each key does, and the work of `o`, `i` and `w` |
| table_file.stet, saving.stet | The table's file, and when it's saved or rescued |
| main.stet, session.stet, signals.stet | The command line, one run on the screen, and what a signal does to it |

The tests share these helpers.

| File | What it has |
|-|-|
| src/samples.tests | Sample and random tables, and a plain model of envy |
| src/keyboard.tests | The keys that aren't characters |
| src/fake_screen.tests | The view with no terminal |
| src/machine.tests | The whole program on a simulated machine |
| test/terminal.py | The built program on a real terminal |
