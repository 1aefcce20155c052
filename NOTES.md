# Notes

## Open questions about the spec
None.

## Rules that must always hold
1. Once the keepsakes are divided, every lot goes to exactly one cousin.
2. A tied set is never separated.
3. In the program's own proposal, any envy disappears if one lot is removed from the envied share.
4. Whenever a division breaks that promise we're told, on paper as on the screen, and we're never
   told so when it doesn't.
5. Nobody spends more than a hundred points.
6. Every original is on exactly one packing list, and nobody is sent a copy of their own original.
7. What we've entered isn't lost, however the run ends, so long as the table or a rescue file can be
   written.
8. A file that the program can't read is never overwritten, and a rescue never replaces any file.
9. No division gives more cousins a lot that they gave points to than the proposal does.
10. Nothing on a cousin's score sheet, its order included, depends on anyone else's points or
    choices, or on who holds what, even after sorting.
11. Reading a sheet changes only that cousin's points and choices, and leaves them with exactly a
    hundred spent. A refused one changes nothing.
12. If a cousin has spent all hundred, sending their sheet and reading it straight back changes
    nothing, whatever the names.
13. Sending sheets never replaces a file, and nothing is ever written to returned-sheets.
14. Sorting loses nothing and repeats nothing. Every keepsake keeps its name, its points, its
    choices about copies, its set and its holder.
15. Straight after sorting, no lot stands above one with a higher total, and equal lots are in the
    order that they had.
16. A proposal leaves no free trade. That's two cousins swapping one lot each, or their whole
    shares, so that one gains, neither loses, the total envy doesn't rise, and the other rules for
    proposals still hold.

## Other rules
- Nothing is proposed until everyone has spent all hundred points.
- The lot that's removed from an envied share is the one that the envious cousin values most.
- Rule 9 holds even where it adds envy. Among the divisions that it finds which keep that rule, the
  program prefers the one with the least envy, and then the one with the highest product of the
  shares' values. The same table always gives the same proposal.
- The total envy adds up, for each cousin and each other share, how much more that share is worth to
  them than their own. A swap isn't a free trade if it hands someone a lot that they gave no points
  to while another wants it.
- A proposal for 30 cousins and 2,000 keepsakes usually takes under a second. If they all spread
  their points thinly over the same hundred or so, it can take 2.7 seconds, or a little over 3 on a
  slower machine.
- A lot that has no points goes to whoever has the fewest lots, and so does a keepsake that's added
  after the division.
- A division stays when points, names or lots change, and is judged afresh. Only `p` replaces it,
  and only removing a cousin who holds a lot, even one with no points, sets it aside. If they hold
  nothing, every lot stays with the same person.
- If two lots with different holders are tied, the set goes to the holder of the one chosen first.
  A keepsake that's untied stays with its holder.
- Points that would take a cousin over a hundred are refused, and the cell stays as it was. So is an
  entry that isn't a whole number, such as 2.5.
- Digits or a name that haven't been entered are dropped by Ctrl-C or a signal, since the 4 of a 45
  would replace good points.
- A cousin gets a copy of each keepsake that they gave points to and didn't get, and can ask for any
  other copy or turn one down.
- A choice about a copy stays through swaps and changes of points. Only `c` or a score sheet changes
  it.
- Printing is plain text, with a page for each list, for the family to send to a printer.
- If the promise is broken or anyone has points left, the lists begin with one "Before you pack"
  sheet, on the screen and on paper. It names each breach, and each such cousin with the points that
  they have left. With neither there's no such sheet, and printing is never refused for either.
- No two cousins, and no two keepsakes, have the same name, whatever its case. A name is one line.
  Names that only look alike, as with a doubled space or an invisible character, are different
  names.
- A key that's pressed with Alt is never a command, and never counts as Esc.
- Undo goes back as far as the start of this run.
- `m` sorts the lots by their total, which is every cousin's points on all of a lot's keepsakes. It
  works before or after a division, and while cousins have points left.
- The sorted order is the table's order from then on, on the screen, in the file and in the lists,
  so a later `p` may propose differently. Rows never move by themselves as points change, and a new
  keepsake goes at the end.
- Sorting is one change, which one `u` undoes. Typed digits are entered first, as a change of their
  own, and if they're refused nothing is sorted. The cursor goes to the top of its column, and a
  half-made tie or swap is cancelled.
- If the table is already in that order, or has no keepsakes, the screen says so, and there's
  nothing to undo. The cursor stays where it is, and so does a half-made tie or swap.
- If something else has changed the file, the program doesn't save over it. Whenever a save fails,
  the screen says so and names the folder rescued-tables, and the save is tried again.
- If a run has changed the table, even by a change that it then undid, then however it ends, a file
  that no longer holds just what was last saved, or can't be read, counts as unsaved. A missing file
  is written again. A run that has changed nothing writes nothing, whatever has become of the file.
- If the save still fails at the end, the whole table is written to rescued-tables in the current
  folder, under the first of 1.json, 2.json and so on that's free. A run that has saved everything
  makes no such folder or file.
- That table is also printed on standard output as one line, which opens again if it's copied into a
  file. The closing message names the rescue file, or says that none could be written. The exit code
  is then 1, unless a signal ended the run.
- A signal or a closed window doesn't wait for a proposal. One that's unfinished is dropped, along
  with the keys behind it, and the table from before it is saved or rescued. The same goes for a
  sheet that's not yet read. Other keys that are still waiting get two seconds, and any that are
  left then are dropped.
- A signal that comes during the last save or the rescue takes effect once that's done.
- `o` and `i` aren't commands in the middle of a number, so `4o` is refused and not entered as 4.
- Only UTF-8 counts as text, so a sheet in UTF-16 or an old Windows encoding can't be read.
- Every sheet lists the lots alphabetically by name, ignoring case, whatever the table's order. A
  set stays together, in its own order, where its first keepsake's name puts it. Beyond plain
  letters the order is Unicode's, so a space comes before a letter, 10 before 2, and é after z.
- A sheet's file is named by the cousin's column and name, as in 2-Ben.txt. A character that some
  disks don't allow becomes `_`, and a very long name is cut short.
- If sending fails partway, the sheets that were written stay, and the next `o` takes a new folder.
  With no cousins or no keepsakes, it's refused.
- A sheet's first line is the first that isn't blank or a comment. Line numbers count every line.
- If a cousin has no returned sheet, the screen names whatever in the folder couldn't be read as
  text, which includes links and folders. If they have several, it names those. Nothing changes.
- In a sheet, blank lines, comments, order, case, spaces around a line or its parts, Windows line
  ends and a byte order mark make no difference.
- Brackets hold a whole number from 0 to 100, `copy` or `no copy`, a number and then one of those,
  or nothing. No number means 0, and so does leaving a keepsake out. With neither phrase, the choice
  about that copy stays.
- A sheet's numbers are scaled to a hundred. Each gets its proportion, rounded down, and the points
  left over go one each to the largest remainders, or on a tie to the keepsake that's earlier in
  the order that sheets are sent in, however the returned one is arranged.
- A number above 0 that shrinks to 0 asks for a copy, unless the cousin has turned that copy down,
  either on the sheet or earlier.
- A name that isn't in the table is skipped if it has no number above 0 and neither phrase.
  Otherwise the sheet is refused, as is one that lists a keepsake twice or has any other line that
  doesn't fit, such as brackets with no name. The refusal gives the file, the first such line and
  what's wrong.
- Failing that, a sheet is refused if a line that would be skipped contains, ignoring case, the name
  of a keepsake that the sheet leaves out. The refusal gives the file, the first such line and the
  longest such name in it, and says that numbers go inside the brackets. Failing that too, a sheet
  with no number above 0 is refused as not filled in.
- After a sheet is read, the screen names the file, what its numbers came to if they were scaled,
  and every keepsake that was left out or shrank to 0. A long report gets a page that scrolls.
- Reading a sheet is one change, which one `u` undoes. If the table already agrees with the sheet,
  the screen says so, and there's nothing to undo.
