# Notes

## Open questions about the spec
None.

## Rules that must always hold
1. Once the keepsakes are divided, every lot goes to exactly one cousin.
2. A tied set is never separated.
3. In the program's own proposal, any envy disappears if one lot is removed from the envied share.
4. Whenever a division breaks that promise we're told, on paper as on the screen, and we're never
   told so when it doesn't.
5. Nobody spends more than a hundred points.
6. Every original is on exactly one packing list, and nobody is sent a copy of their own original.
7. What we've entered isn't lost, however the run ends, so long as the table or a rescue file can be
   written.
8. A file that the program can't read is never overwritten, and a rescue never replaces any file.
9. No division gives more cousins a lot that they gave points to than the proposal does.

## Other rules
- Nothing is proposed until everyone has spent all hundred points.
- The lot that's removed from an envied share is the one that the envious cousin values most.
- Rule 9 holds even where it adds envy. Among the divisions that it finds which keep that rule, the
  program prefers the one with the least envy, and then the one with the highest product of the
  shares' values. The same table always gives the same proposal.
- A proposal for 30 cousins and 2,000 keepsakes takes no more than about a second.
- A lot that has no points goes to whoever has the fewest lots, and so does a keepsake that's added
  after the division.
- A division stays when points, names or lots change, and is judged afresh. Only `p` replaces it,
  and only removing a cousin who holds a lot, even one with no points, sets it aside. If they hold
  nothing, every lot stays with the same person.
- If two lots with different holders are tied, the set goes to the holder of the one chosen first.
  A keepsake that's untied stays with its holder.
- Points that would take a cousin over a hundred are refused, and the cell stays as it was. So is an
  entry that isn't a whole number, such as 2.5.
- Digits or a name that haven't been entered are dropped by Ctrl-C or a signal, since the 4 of a 45
  would replace good points.
- A cousin gets a copy of each keepsake that they gave points to and didn't get, and can ask for any
  other copy or turn one down.
- A choice about a copy stays through swaps and changes of points.
- Printing is plain text, with a page for each list, for the family to send to a printer.
- If the promise is broken or anyone has points left, the lists begin with one "Before you pack"
  sheet, on the screen and on paper. It names each breach, and each such cousin with the points that
  they have left. With neither there's no such sheet, and printing is never refused for either.
- No two cousins, and no two keepsakes, have the same name, whatever its case. A name is one line.
  Names that only look alike, as with a doubled space or an invisible character, are different
  names.
- A key that's pressed with Alt is never a command, and never counts as Esc.
- Undo goes back as far as the start of this run.
- If something else has changed the file, the program doesn't save over it. Whenever a save fails,
  the screen says so and names the folder rescued-tables, and the save is tried again.
- If the save still fails at the end, the whole table is written to rescued-tables in the current
  folder, under the first of 1.json, 2.json and so on that's free. A run that has saved everything
  makes no such folder or file.
- That table is also printed on standard output as one line, which opens again if it's copied into a
  file. The closing message names the rescue file, or says that none could be written. The exit code
  is then 1, unless a signal ended the run.
- A signal that comes during the last save or the rescue takes effect once that's done.
