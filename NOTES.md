# Notes

## Open questions about the spec
None.

## Rules that must always hold
1. Once the keepsakes are divided, every lot goes to exactly one cousin, and a tied set is never
   separated.
2. Nobody spends more than a hundred points.
3. The program's own proposal keeps the promise: any envy disappears if one lot is removed from the
   envied share.
4. Whenever a division breaks that promise we're told, on paper as on the screen, and we're never
   told so when it doesn't.
5. No division gives more cousins a lot that they gave points to than the proposal does.
6. A proposal leaves no free trade. That's two cousins swapping one lot each, or their whole shares,
   so that one gains, neither loses, the total envy doesn't rise, and the other rules for proposals
   still hold.
7. Every original is on exactly one packing list, and nobody is sent a copy of their own original.
8. What we've entered isn't lost, however the run ends, so long as the table or a rescue file can be
   written.
9. A file that the program can't read is never overwritten. A rescue or the sending of sheets never
   replaces any file, and nothing is ever written to returned-sheets.
10. Nothing on a cousin's score sheet, its order included, depends on anyone else's points or
    choices, or on who holds what, even after sorting.
11. Reading a sheet changes only that cousin's points and choices, and leaves them with exactly a
    hundred spent. A refused one changes nothing.
12. If a cousin has spent all hundred, sending their sheet and reading it straight back changes
    nothing, whatever the names.
13. Sorting loses nothing and repeats nothing: every keepsake keeps its name, its points, its
    choices about copies, its set and its holder. Straight afterward, no lot stands above one with a
    higher total, and equal lots are in the order that they had.

## Other rules
### The table
- A name is one line, and no two cousins or two keepsakes have the same one, whatever its case.
  Names that only look alike, as with a doubled space or an invisible character, are different.
- An entry that isn't a whole number, such as 2.5, or that would take a cousin over a hundred, is
  refused. The cell stays as it was, and the key that ended the entry does nothing more.
- A key that's pressed with Alt is never a command, and never counts as Esc.
- A choice about a copy stays through swaps and changes of points. Only `c` or a score sheet changes
  it.
- `m` works before or after a division, and while cousins have points left. It's one change, and
  typed digits are entered first as another. A later `p` may propose differently, and a new keepsake
  still goes at the end. If the table is already in order, or has no keepsakes, the screen says so,
  and the cursor and any half-made tie or swap stay as they are.

### The division
- The lot that's removed from an envied share is the one that the envious cousin values most.
- Rule 5 holds even where it adds envy. Among the divisions that it finds which keep that rule, the
  program prefers the one with the least total envy, and then the one with the highest product of
  the shares' values. The total envy adds up, for each cousin and each other share, how much more
  that share is worth to them than their own.
- A division stays when points, names or lots change, and is judged afresh. Only `p` replaces it,
  and only removing a cousin who holds a lot, even one with no points, sets it aside.
- A keepsake that's added after the division goes to whoever has the fewest lots. If two lots with
  different holders are tied, the set goes to the holder of the one chosen first. A keepsake that's
  untied stays with its holder.
- The warning at the start of the lists is one "Before you pack" page, on the screen and on paper.
  It names each breach of the promise, and each cousin who has points left, with how many.

### Saving and rescue
- A save that has failed is tried again, and until it works the screen names the folder
  rescued-tables.
- A run that has changed the table, even by a change that it then undid, counts as unsaved at its
  end if the file can't be read or no longer holds just what was last saved. Only an unsaved run
  writes anything as it ends, whatever has become of the file.
- If that last save fails, the table is rescued, and is also printed on standard output as one line,
  which opens again if it's copied into a file. The closing message names the rescue file, or says
  that none could be written. The exit code is then 1, unless a signal ended the run.
- Ctrl-C or a signal drops digits or a name that haven't been entered, since the 4 of a 45 would
  replace good points. A signal that comes during the last save or the rescue takes effect once
  that's done.

### Sending score sheets
- A sheet's alphabetical order ignores case. A set stays together, in its own order, where its first
  keepsake's name puts it. Beyond plain letters the order is Unicode's, so a space comes before a
  letter, 10 before 2, and é after z.
- A sheet's file is named by the cousin's column and name, as in 2-Ben.txt. A character that some
  disks don't allow becomes `_`, and a very long name is cut short.
- If sending fails partway, the sheets that were written stay, and the next `o` takes a new folder.
  With no cousins or no keepsakes, it's refused.

### Reading score sheets
- A sheet belongs to the cousin named on its first line that isn't blank or a comment. If a cousin
  has no sheet, the screen names whatever in the folder couldn't be read as text, which includes
  links and folders. If they have several, it names those. Either way, nothing changes.
- Blank lines, comments, order, case, spaces around a line or its parts, Windows line ends and a
  byte order mark make no difference.
- Brackets hold a whole number from 0 to 100, `copy` or `no copy`, a number and then one of those,
  or nothing. No number means 0, and so does leaving a keepsake out. With neither phrase, the choice
  about that copy stays.
- In scaling, each number gets its proportion of a hundred, rounded down. The points left over go
  one each to the largest remainders, or on a tie to the keepsake that's earlier in the order that
  sheets are sent in, however the returned one is arranged. A number above 0 that shrinks to 0 asks
  for a copy, unless the cousin has turned that copy down, either on the sheet or earlier.
- A name that isn't in the table is skipped if it has no number above 0 and neither phrase.
- A sheet is refused for the first of these that applies. The refusal gives the file, what's wrong,
  and the first line with that fault, by a number that counts every line.
  1. A line has an unknown name that can't be skipped, lists a keepsake again, or doesn't fit in
     some other way, such as brackets with no name.
  2. A line that would be skipped contains, ignoring case, the name of a keepsake that the sheet
     leaves out. The refusal gives the longest such name, and says that numbers go inside the
     brackets.
  3. The sheet has no number above 0, and so isn't filled in.
- After a sheet is read, the screen names the file, what its numbers came to if they were scaled,
  and every keepsake that was left out or shrank to 0. A long report gets a page that scrolls. If
  the table already agrees with the sheet, the screen says so, and there's nothing to undo.
