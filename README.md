# Dividing the Family Albums
Several cousins have inherited albums, portraits and photographs. Each spreads a hundred points
across them, and sets that belong together are tied into one lot. This terminal program proposes who
gets each original, shows who would envy whom, lets you try swaps, and writes the packing lists and
a list of copies to make.

Its promise is that **any envy disappears if one lot is removed from the envied share.** If a change
of yours breaks that, it says so. The lists also warn whoever packs if anyone has points left.

## Running it
    stet build
    cp example/family.json tmp/family.json
    tmp/main tmp/family.json            # press p for a proposal, and q to quit
    tmp/main tmp/family.json --print    # prints the lists

Name a file that doesn't exist yet to start your own table. It's saved after every change. A run
that has changed the table looks at the file again as it ends, and writes it again if it's missing.
If something else has changed the file, or the table can't be saved for another reason, the whole
table goes to rescued-tables/1.json in the current folder, or 2.json if that's taken, and so on.
That file opens like any table. There's no rescue if the program is killed outright, as by `kill -9`
or a power cut, or if a disk or a terminal that has hung holds it up for five seconds after a
signal. A signal or a closed window drops an unfinished proposal or an unread sheet, with the keys
behind it, and any other keys that the program hasn't reached within two seconds.

```
 Keepsakes                             Ada    Ben   Cleo    Dev   Goes to
 ┌ Wedding album, 1952                 [30]    10c    30c    20c  Ada
 └ Wedding portrait                    [15]     5c    20c    10c  Ada
   Grandpa's navy album                  5c   [45]     ·     20c  Ben
   …
 Each share's worth                    Ada    Ben   Cleo    Dev
   to Ada                              [45]     5     25     25   no envy
   to Ben                               15    [60]     0     25   no envy
   to Cleo                              50*    10    [30]    10   envious
   to Dev                               30     25     15    [30]  no envy
```

`[30]` gets the original and `10c` a copy. `50*` is envy that one lot accounts for, and `50!` would
be envy that breaks the promise.

| Key | What it does |
|-|-|
| Arrows, Tab | Move about the table |
| `A`, `R`, `X` | Add, rename or remove cousins |
| `a`, `r`, `x` | Add, rename or remove keepsakes |
| `0`-`9`, `+`, `-`, Delete | Change the points in a cell |
| `t`, `T` | Tie two lots, by pressing `t` on each, or take a keepsake out of its set |
| `m` | Put the most wanted first: sort the lots by everyone's points together, highest first |
| `p` | Propose a division |
| `s`, `g` | Swap two lots, by pressing `s` on each, or give this lot to this cousin |
| `e` | Say who envies whom, and why |
| `c` | Ask for a copy, or turn one down |
| `l` | Show the lists. There, `w` writes or replaces packing-lists.txt in the current folder |
| `o`, `i` | Write a score sheet for each cousin, or read this cousin's back |
| `u`, `?`, `q` | Undo, show the keys, quit |

`m` brings the lots that you most need to talk about to the top. A set moves as one, and lots with
equal totals stay in their order. The new order is saved, and the lists follow it. Rows don't move
by themselves as points change, so press `m` again when you want them to.

## Score sheets
Cousins who live apart can each fill in a private sheet. `o` writes them to score-sheets/1 in the
current folder, or score-sheets/2 if that's taken, and so on. Each says how to fill it in, and
lists the lots alphabetically, since the table's own order could show what the others want.

    Score sheet for Ada
    [5 no copy] Christmas slides
    [ ] Farm photographs
    [copy] School photographs
    [30] Wedding album, 1952

Put what comes back into a folder returned-sheets, under any file names, and press `i` in each
cousin's column. The sheet replaces that cousin's points, scaled to come to a hundred, and one `u`
undoes that. NOTES.md has the exact rules.

There are three limits:
- Numbers go inside the brackets. A line such as `[ ] 40 Farm photographs` gets the sheet refused,
  but only if it has the whole name of a keepsake that the sheet otherwise leaves out. If the name
  is misspelled, or has a line of its own too, the line is skipped and its number is lost.
- `o` and `i` aren't commands in the middle of a number, since they look like 0 and 1. Press Enter
  or an arrow first.
- Only UTF-8 counts as text. A sheet that was saved as UTF-16, or in an old Windows encoding, has to
  be saved again as UTF-8.

## What's proved
The proofs are about what the program works out. **What a key does and to which cell, and the
figures, names and warnings that reach the screen or the paper, are only tested.** The proofs also
don't rule out a crash or a hang. Indexes, arithmetic and that each name is one printable line are
checked as the program runs.

**The table**
- Once there's a division, every lot goes to exactly one cousin. Nobody ever has more than a hundred
  points spent. A saved file is checked for both as it's read.
- Proposing, swapping and giving move only whole lots, so they never separate a tied set.
- A change leaves the rest of the table as it was, except that removing a cousin who holds a lot
  sets the division aside. A change that's refused changes nothing.
- Points are refused just when they'd take the cousin over a hundred, and a printable name just when
  it's taken. Reading the number from the keys, and which spellings count as one name, are only
  tested.
- Until you quit, every change can be undone, which brings back exactly the table from before it.

**Sorting**
- Sorting loses nothing and repeats nothing. Every keepsake keeps its name, points, choices of copy,
  set and holder, and each share is worth what it was to every cousin.
- Straight after sorting, no lot stands above one with a higher total, and equal lots are in the
  order that they had.
- A table that's already in order is left as it is, with nothing to undo. Otherwise the cursor goes
  to the top row, and a half-made tie or swap is cancelled.

**The proposal and envy**
- Every proposal keeps the promise, and never hands a lot to a cousin who gave it no points while
  another wants it. A proposal is refused only if there are no cousins, or someone has points left.
- As many cousins as possible get a lot that they gave points to.
- A proposal leaves no free trade. No two cousins can swap one lot each, or their whole shares, so
  that one gains and neither loses, unless that would raise the total envy or break a rule above.
- After every change, these are worked out correctly: what each share is worth to each cousin,
  whether they envy it, whether that breaks the promise, and which of its lots they value most.
- Every pair of cousins between whom the promise is broken is found, and no other pair.

**The lists**
- Each lot is picked for its holder's packing list once, and for nobody else's.
- A cousin is picked for a copy just when they asked for one, or gave it points and didn't turn it
  down. Nobody is picked for a copy of their own original.
- The lists get an extra page, for the warning, just when the promise is broken or someone has
  points left.

**Saving**
- Every change, even an undo, marks the table as needing a save. A save clears that mark only if it
  succeeded for that table. That the save is started, that nothing else clears the mark, and what
  ends up in the file, are only tested.
- Once the screen has closed, even because the terminal failed, the save gets a last try. If that
  fails, a rescue is tried, which never replaces a file. What it writes and where, and that a signal
  closes the screen, are only tested.
- If the table has changed, it then counts as saved only if it has just been written, or the file
  has just been read and has the bytes that the run remembers. That those are the bytes of the last
  save is only tested.
- Only a save, a rescue, `w` and `o` write to the disk, and `o` never replaces a file.

**Score sheets**
- A sheet shows only the keepsakes' names and ties, and that cousin's own name, points and choices.
  It's the same whatever order the lots are in, given that no two keepsakes have one name. That it
  goes into the right cousin's file is only tested.
- Reading a sheet changes only that cousin's points and choices, and leaves them with exactly a
  hundred spent. A sheet that's refused changes nothing.
- A sheet's numbers are scaled to a hundred by the rules in NOTES.md. What's left out gets 0, and
  what shrinks to 0 gets a copy unless that was turned down. Only this working is proved. Finding
  the file, reading its lines, finding each keepsake's place on the sheet to settle a tie, and
  putting the results in the right rows are only tested.
- If a cousin has spent all hundred, the same points and choices come out of that working unchanged.
  That a real sheet can be sent and read straight back with no change is only tested.

## What's only tested
- **The screen,** by examples and on random tables: each figure against the names beside and above
  it, wherever the table is scrolled to, each sentence about envy against a plain model, and that
  the cell under the cursor is named in full.
- **The keys:** that a cell gets just the number that was typed, and that no key with Alt changes
  the table.
- **The printed pages,** which are read back on random tables: the boxes against the table, the
  copies to make against the boxes, and the warning sheet against that model and the points left.
- **Saving:** that each kind of change and its undoing reach the file at once, that a table reads
  back whole, and that a file which can't be read, or which something else has changed, is left
  alone. It's tried with a full or failing disk, a kill or a power cut during a save, each way of
  ending a run, and two runs at once. A table that's printed because it can't be saved is copied
  back from a terminal and opened.
- **The rescue:** after `q`, Ctrl-C, each kind of signal that can be caught and a real terminal
  that's closed, with a second signal on the way, with three runs at once, and with a failing disk.
  After the last save, the file is also put back, edited, emptied or deleted. The window is closed,
  and signals are sent, in the middle of long proposals and of long queues of other keys.
- **Score sheets:** untidy ones on random tables against a plain model, each kind of refusal, and
  what the screen says. That they're alphabetical, and that a reply is scaled the same way however
  the table is ordered. Sheets with awkward and random names are sent and read straight back.
  Sending is tried with a failing disk, a signal and three runs at once. With 30 cousins and 2,000
  keepsakes, `o` and `i` each take under a tenth of a second on a fast disk.
- **Sorting:** what the screen says, that typed digits are entered first, that the cursor keeps its
  column, and that the file and the lists have the new order. With 30 cousins and 2,000 keepsakes,
  `m` takes under a tenth of a second on a fast disk.
- **The search for a proposal:** that it ends, that it always gives the same answer, and that lots
  with no points go to whoever has the fewest. It usually finds a division with no envy at all if
  there is one, but it can miss it. For 30 cousins and 2,000 keepsakes it usually takes under a
  second. If they all spread their points thinly over the same hundred or so, it can take 2.7
  seconds, or a little over 3 on a slower machine. With 80 such cousins it has taken about ten.

## The code
| In src/ | What it has |
|-|-|
| envy.stet | The promise, and who envies whom |
| proposal.stet | The search for a division, and why it keeps the promise and the other rules |
| serving.stet | Giving as many cousins as possible something that they want, and why that's the most |
| family.stet | The table and every change to it |
| packing.stet, wording.stet | The printed lists, and the sentences about envy and sheets |
| sheet.stet, scaling.stet | Writing and reading a score sheet, and scaling its numbers to a hundred |
| sheet_files.stet | The folders that sheets go out from and come back to |
| app.stet, view.stet, grid.stet | The interface's state, its keys and its drawing |
| table_file.stet, main.stet | Saving and rescuing, and the command line |
| samples.tests | Random tables and a plain model of envy, for the tests |
