# Notes

## Open questions about the spec
- **Who gets a copy?** The spec says that everyone can have copies, but not who does. For now a
  cousin gets a copy of each keepsake that they gave points to and didn't get, and can ask for any
  other copy or turn one down.
- **Must all hundred points be spent?** For now, yes: nothing is proposed until they are, so that
  nobody loses out by being halfway through.
- **What is printing?** For now it's plain text, with a page for each list, for the family to send
  to a printer. The program doesn't talk to a printer itself.

## Rules that must always hold
1. Once the keepsakes are divided, every lot goes to exactly one cousin.
2. A tied set is never separated.
3. In the program's own proposal, any envy disappears if one lot is removed from the envied share.
4. Whenever a division breaks that promise we're told, and we're never told so when it doesn't.
5. Nobody spends more than a hundred points.
6. Every original is on exactly one packing list, and nobody is sent a copy of their own original.
7. What we've typed isn't lost, and a file that the program can't read is never overwritten.
